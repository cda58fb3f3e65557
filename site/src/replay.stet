// The part of the report that goes back over one day.
import fields
import extra/data_table
import widgets/tabs
import ./board { Flight, gate_name }
import ./cast { Traveler }
import ./day { Answer, Day }
import ./figure { Portrait }
import ./marks { Mark }
import ./routes { Routes }
import ./verdict { Verdict }
import ./week { weekdays }

pub view Replay(days: List<Day>, groups: List<List<Traveler>>) {
  // It opens at the day that has the most to learn from.
  var weekday = worst_weekday(days)

  <section class="panel">
    <h2>"What really happened"</h2>
    <tabs.Tabs
      id="replay"
      aria-label="Days"
      items={List.filled_by(days.size, at => at)}
      selected={@weekday}
      on.select={@weekday = value}
    >
      view label(at) { {weekdays[at].first_bytes(3)} }
    </tabs.Tabs>
    <tabs.Panel id="replay">
      <DayReplay key={@weekday} day={days[@weekday]} group={groups[@weekday]}/>
    </tabs.Panel>
  </section>
}

fn worst_weekday(days: [Day]) -> Int {
  slips = days.map(day => day.answers.size - day.count(:right))
  slips.find(slips.max() else 0) else 0
}

view DayReplay(day: Day, group: List<Traveler>) {
  var followed: Flight? = none

  <div class="stack">
    <div class="follow" role="group" aria-label="Follow a flight">
      <span class="note">"Follow"</span>
      for flight, traveler in group key flight {
        <button
          aria-pressed={@followed == flight}
          on.click={@followed = if @followed == flight { none } else { flight }}
        >
          <Portrait person={traveler.person}/>{traveler.city}
        </button>
      }
    </div>
    <div class="chart" tabindex="0"><Routes day={day} group={group} followed={@followed}/></div>
    <p class="note">
      "Each line is a flight moving between gates. At each question, the ring is the right gate and "
      "the dot is the one that you chose."
      <span class="narrow-only">" Scroll sideways for the rest of the day."</span>
    </p>
    <div class="answers"><Answers day={day} group={group}/></div>
  </div>
}

data Row { question: Text, city: Text, history: Text, chosen: Text, verdict: Verdict }
Row is fields.Fields

fn row_for(day: Day, group: [Traveler], number: Int, answer: Answer) -> Row {
  board = day.board_at(answer)
  track = board.tracks[answer.flight]
  owner = match board.flight_at(answer.chosen) {
    some(flight) if flight != answer.flight => " ({group[flight].city}'s)"
    else => ""
  }

  Row {
    question: "Q{number}",
    city: group[answer.flight].city,
    history: (track.former + [track.gate]).map(gate => gate_name(gate)).join(" → "),
    chosen: "{gate_name(answer.chosen)}{owner}",
    verdict: answer.verdict,
  }
}

view Answers(day: Day, group: List<Traveler>) {
  live rows = List.filled_by(day.answers.size, at => row_for(day, group, at + 1, day.answers[at]))
  live columns = [
    data_table.column("question", "Question"),
    data_table.column("city", "Flight"),
    data_table.column("history", "Its gates so far", sortable: false),
    data_table.column("chosen", "You said", sortable: false),
    data_table.column("verdict", "Verdict"),
  ]
  live table = data_table.table(@rows, row => row.question, @columns)

  <data_table.Table table={@table} label="Your answers">
    view cell(row, field) {
      match field {
        "verdict" => <span class="judged"><Mark verdict={row.verdict}/>{row.verdict.label}</span>
        else => "{@table.cell_text(row, field)}"
      }
    }
  </data_table.Table>
}
