// The first screen, which explains the game and starts it.
import icons { Icon }
import ./board { Announcement }
import ./cast { Traveler, group_for }
import ./figure { Figure }
import ./flaps { Flaps }
import ./notice { Notice }
import ./planner { GroupSize, largest_group, smallest_group }
import ./records
import ./scenery { Airfield }
import ./session
import ./settings { Pace }
import ./wording

pub view Welcome() {
  <div class="welcome">
    <h1 aria-label="Now Boarding Somewhere Else">
      <Words words={["Now", "Boarding"]} color="#f4f1e8"/>
      <Words words={["Somewhere", "Else"]} color="#ffc933"/>
    </h1>
    <p class="pitch">
      "You're minding a tour group, and their flights keep being moved. Keep everyone's latest gate "
      "in your head for five days, and find out whether old answers are what trip you."
    </p>
    <div class="check-in">
      <div class="window"><Airfield/><Lineup/></div>
      if records.best_at(settings.pace) is some(best) {
        <p class="record">"Your record at this pace: {wording.flights(best)}"</p>
      }
      <Choices/>
    </div>
    <div class="elsewhere">
      <button on.click={session.show_logbook()}><Icon name={icons.book_open}/>"Logbook"</button>
      if not session.week.finished_days().is_empty() {
        <button class="link" on.click={session.show_report()}>"Back to your last report"</button>
      }
    </div>
    <Examples/>
  </div>
}

view Words(words: List<Text>, color: Literal) {
  <span class="words">
    for word in words { <Flaps text={word} color={color}/> }
  </span>
}

view Lineup() {
  <ul class="lineup" aria-label="Monday's group">
    for traveler in group_for(session.next_seed, 0, settings.first_size) key traveler.city {
      <li><Figure person={traveler.person}/>{traveler.person.called}</li>
    }
  </ul>
}

view Choices() {
  <div class="choices">
    <div>
      <span id="size-label">"Travelers on Monday"</span>
      <div class="segmented" role="group" aria-labelledby="size-label">
        for size in smallest_group..=largest_group {
          <button
            aria-pressed={size == settings.first_size}
            on.click={settings.set_first_size(GroupSize(size))}
          >
            "{size}"
          </button>
        }
      </div>
    </div>
    <div>
      <span id="pace-label">"Pace: {settings.pace.time} for each change"</span>
      <div class="segmented" role="group" aria-labelledby="pace-label">
        for pace in Pace.all {
          <button aria-pressed={pace == settings.pace} on.click={settings.set_pace(pace)}>
            {pace.label}
          </button>
        }
      </div>
    </div>
    <button class="primary start" on.click={session.start_week()}>
      <Icon name={icons.plane_takeoff}/>"Start the week"
    </button>
  </div>
}

const example_group: List<Traveler> = [
  Traveler { person: :ada, city: "Bern" },
  Traveler { person: :fen, city: "Nice" },
]

// The three examples tell one story, in which Bern starts at A1 and Nice at A5.
view Examples() {
  <section class="examples" aria-label="How it works">
    <p>
      "Say Bern starts at " <b>"A1"</b> " and Nice at " <b>"A5"</b> ". Three things can happen:"
    </p>
    <ol>
      <Example announcement={:move(0, 9)}>
        "Bern goes to " <b>"B4"</b> ", and leaves A1 empty."
      </Example>
      <Example announcement={:takeover(1, 0)}>"So Nice is now at " <b>"A1"</b> "."</Example>
      <Example announcement={:swap(0, 1)}>
        "Now Bern is at " <b>"A1"</b> ", and Nice at " <b>"B4"</b> "."
      </Example>
    </ol>
    <p>"When a traveler asks the way, pick their gate. The group grows after each good day."</p>
  </section>
}

view Example(announcement: Announcement, children: view()) {
  <li>
    <h2>{wording.kind_of(announcement)}</h2>
    <Notice announcement={announcement} group={example_group}/>
    <span class="sr-only">{wording.announced(announcement, example_group)}</span>
    <p>children()</p>
  </li>
}
