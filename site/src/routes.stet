// A day as a chart. Time runs to the right, each gate has a row, and each flight is a line.
import ./board { Flight, Gate, gate_count, gate_name }
import ./cast { Traveler }
import ./day { Answer, Day }

const width = 960.0
const left = 104.0
const right = width - 76.0
const top = 40.0
const row_height = 26.0
const height = top + row_height * F64(gate_count) - 8.0

fn y_of(gate: Gate) -> F64 { top + row_height * F64(gate) }

// Each beat has a column, and one more is left for the lines to run out in.
fn column_width(day: Day) -> F64 { (right - left) / F64(day.script.beats.size) }

fn x_of(day: Day, at: Size) -> F64 { (left + column_width(day) * F64(at)).round_to(1) }

fn route_of(day: Day, flight: Flight) -> Text {
  beats = day.script.beats
  bend = (column_width(day) * 0.45).round_to(1)
  var path = "M{left} {y_of(beats[0].board.gate_of(flight))}"
  for at in 1..beats.size {
    (from, to) = (beats[at - 1].board.gate_of(flight), beats[at].board.gate_of(flight))
    if from == to { continue }
    x = x_of(day, at)
    path.add(" H{x - bend} C{x} {y_of(from)} {x} {y_of(to)} {x + bend} {y_of(to)}")
  }

  "{path} H{right}"
}

// If a flight is `followed`, the others fade.
pub view Routes(day: Day, group: List<Traveler>, followed: Flight?) {
  <svg
    class="routes"
    viewBox="0 0 {width} {height}"
    role="img"
    aria-label="Each flight's gate through the day. The table below lists your answers."
  >
    for gate in 0..gate_count {
      <g class="gate-row" transform="translate(0 {y_of(gate)})">
        <text x="4">{gate_name(gate)}</text>
        <line x1={left} x2={right}/>
      </g>
    }
    for flight, traveler in group key flight {
      <g
        class="route"
        class.faded={followed is some(other) and other != flight}
        fill={traveler.person.color}
      >
        <path d={route_of(day, flight)} stroke={traveler.person.color}/>
        <text x={left - 8.0} y={y_of(day.script.beats[0].board.gate_of(flight))} text-anchor="end">
          {traveler.city}
        </text>
        <text x={right + 8.0} y={y_of(day.board().gate_of(flight))}>{traveler.city}</text>
      </g>
    }
    for index, answer in day.answers key answer.at {
      <g
        class="question verdict-{answer.verdict.name}"
        class.faded={followed is some(other) and other != answer.flight}
        transform="translate({x_of(day, answer.at)} 0)"
      >
        <Question
          number={index + 1}
          answer={answer}
          right_gate={day.board_at(answer).gate_of(answer.flight)}
        />
      </g>
    }
  </svg>
}

view Question(number: Int, answer: Answer, right_gate: Gate) {
  <line class="moment" y1="22" y2={height}/>
  <text y="12" text-anchor="middle">"Q{number}"</text>
  <line class="miss" y1={y_of(right_gate)} y2={y_of(answer.chosen)}/>
  <circle class="truth" cy={y_of(right_gate)} r="8"/>
  <circle
    class="choice"
    cy={y_of(answer.chosen)}
    r={if answer.verdict == :right { 4.5 } else { 7.0 }}
  />
}
