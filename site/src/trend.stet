// A chart of each week's number, oldest first. The paces differ by shape as well as by color.
import locale
import ./entry { Entry }
import ./findings
import ./planner { largest_group }
import ./settings { Pace }
import ./wording

const margin = 14
const row_height = 22
const height = 2 * margin + row_height * largest_group

// With less room than this for each week, the chart scrolls sideways.
const narrowest_column = 16
const weeks_on_a_phone = 14

data Point { key id: Text, date: Text, pace: Pace, flights: Size }

fn point_for(entry: Entry) -> Point {
  flights = findings.capacity(entry.days) else 0
  Point { id: entry.id, date: locale.moment_date(entry.began), pace: entry.pace, flights }
}

// In percent of the chart's width, so that the marks keep their size on any screen.
fn x_of(at: Int, count: Int) -> F64 { (100.0 * (F64(at) + 0.5) / F64(count)).round_to(3) }

fn y_of(flights: Int) -> Int { margin + row_height * (largest_group - flights) }

pub view Trend(newest_first: List<Entry>) {
  live points = newest_first.map(point_for).reversed()

  <section class="panel">
    <header>
      <h2>"Flights kept current"</h2>
      <ul class="legend">
        for pace in Pace.all if @points.any(point => point.pace == pace) key pace.name {
          <li>
            <svg viewBox="-8 -8 16 16" aria-hidden="true"><Shape pace={pace}/></svg>{pace.label}
          </li>
        }
      </ul>
    </header>
    <div class="trend">
      <svg class="scale" height={height} aria-hidden="true">
        for flights in 0..=largest_group { <text x="4" y={y_of(flights)}>"{flights}"</text> }
      </svg>
      <div class="scroller" tabindex="0" role="group" aria-label="Chart of your weeks">
        <Plot points={@points}/>
      </div>
    </div>
    <p class="note">
      "Each mark is a week, with the oldest on the left. One with no kept day is at 0."
      if @points.size > weeks_on_a_phone { " If they don't all fit, scroll sideways." }
    </p>
  </section>
}

view Plot(points: List<Point>) {
  <svg
    class="plot"
    height={height}
    style.min-width="{points.size * narrowest_column}px"
    role="img"
    aria-label="Each week's number, oldest first. The table below lists them."
  >
    for flights in 0..=largest_group {
      <line class="rule" x2="100%" y1={y_of(flights)} y2={y_of(flights)}/>
    }
    for at in 1..points.size {
      <line
        class="step"
        x1="{x_of(at - 1, points.size)}%"
        y1={y_of(points[at - 1].flights)}
        x2="{x_of(at, points.size)}%"
        y2={y_of(points[at].flights)}
      />
    }
    for at, point in points {
      <svg class="point" x="{x_of(at, points.size)}%" y={y_of(point.flights)}>
        <title>"{point.date}, {point.pace.label}: {wording.flights(point.flights)}"</title>
        <Shape pace={point.pace}/>
      </svg>
    }
  </svg>
}

view Shape(pace: Pace) {
  match pace {
    :stroll => <circle class="stroll" r="6.5"/>
    :brisk => <rect class="brisk" x="-6" y="-6" width="12" height="12" rx="2"/>
    :sprint => <path class="sprint" d="M0 -8 L7.5 6 H-7.5 Z"/>
  }
}
