// A small badge for each answer. The kinds differ by icon as well as by color.
import icons { Icon }
import ./day { Day }
import ./verdict { Verdict }

pub view Mark(verdict: Verdict) {
  <span class="mark verdict-{verdict.name}" role="img" aria-label={verdict.label}>
    match verdict {
      :right => <Icon name={icons.check}/>
      :outdated => <Icon name={icons.history}/>
      :borrowed => <Icon name={icons.users}/>
      :invented => <Icon name={icons.sparkles}/>
    }
  </span>
}

pub view Marks(day: Day) {
  <span class="marks">
    for answer in day.answers key answer.at { <Mark verdict={answer.verdict}/> }
  </span>
}
