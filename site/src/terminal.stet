// The pier from above, with a row of gates along each side and the group waiting between them.
import icons { Icon }
import ./board { Flight, Gate, gate_count, gate_name, gates_per_side }
import ./cast { Traveler }
import ./day { Answer }
import ./figure { Figure, Mood }
import ./game { walking_time }
import ./keys
import ./scenery { Plane, Seating }
import ./session

pub view Terminal() {
  <div class="terminal" class.asking={session.scene is :question(_)}>
    <div class="hall"><Seating/><Seating/></div>
    <div class="gates" role="group" aria-label="Gates">
      for gate in 0..gate_count { <GateButton gate={Gate(gate)}/> }
    </div>
    <ul
      key={session.week.weekday()}
      aria-label="Your group"
      style.--count={session.group.size}
      style.--letters={session.group.map(traveler => traveler.city.size).max()}
    >
      for flight, traveler in session.group key traveler.city {
        <Walker flight={flight} traveler={traveler}/>
      }
    </ul>
  </div>
}

// The map never says more than the sign does, so a swap or a takeover lights no gate.
fn flight_shown_at(gate: Gate) -> Flight? {
  board = session.week.today.board()
  match session.scene {
    :opening => board.flight_at(gate)
    :announcement(:move(flight, named)) if named == gate and not session.is_paused => flight
    :outcome(answer) if session.has_settled and board.gate_of(answer.flight) == gate =>
      answer.flight
    else => none
  }
}

// It isn't `disabled` between questions, since it would then lose the focus.
view GateButton(gate: Gate) {
  live traveler = flight_shown_at(gate).map(flight => session.group[flight])
  live answer: Answer? = if session.answer is some(given) and given.chosen == gate {
    given
  } else {
    none
  }

  <button
    class="gate plain"
    class.far={gate < gates_per_side}
    class.passed-over={keys.typed_side is some(side) and side != gate / gates_per_side}
    class.lit={@traveler is not none}
    class.chosen={@answer is not none}
    aria-label="Gate {gate_name(gate)}"
    aria-disabled={session.scene is not :question(_)}
    on.click={session.direct_to(gate)}
  >
    <span class="stand">
      <Plane color={@traveler?.person.color else "#8792b0"}/>
      if @traveler is some(traveler) {
        <span class="city" style.background-color={traveler.person.color}>{traveler.city}</span>
      }
    </span>
    <span class="number">
      {gate_name(gate)}
      if @answer is some(answer) and session.has_settled {
        if answer.verdict == :right {
          <span class="mark right"><Icon name={icons.check}/></span>
        } else {
          <span class="mark wrong"><Icon name={icons.x}/></span>
        }
      }
    </span>
  </button>
}

fn mood_of(flight: Flight) -> Mood {
  match session.scene {
    :question(asker) if asker == flight => :puzzled
    :outcome(answer) if answer.flight == flight and session.has_settled => {
      if answer.verdict == :right { :happy } else { :glum }
    }
    else => :calm
  }
}

// The style sheet turns a place in the line, or a gate's column, into a position.
view Walker(flight: Flight, traveler: Traveler) {
  live goal: Gate? = if session.answer is some(given) and given.flight == flight {
    given.chosen
  } else {
    none
  }

  live is_asking = session.scene == :question(flight)

  <li
    class="walker"
    class.asker={@is_asking}
    class.away={@goal is not none}
    class.far={@goal is some(gate) and gate < gates_per_side}
    style.--place={flight}
    style.--column={(@goal else 0) % gates_per_side}
    style.transition-duration="{walking_time.ms()}ms"
  >
    if @is_asking { <span class="bubble" aria-hidden="true">"Which gate?"</span> }
    <Figure
      person={traveler.person}
      mood={mood_of(flight)}
      is_walking={@goal is not none and not session.has_settled}
    />
    <span class="tag" style.background-color={traveler.person.color}>{traveler.city}</span>
  </li>
}
