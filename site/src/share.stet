// Copies the week's result, as a few lines to send to a friend.
import icons { Icon }
import ./day { Day }
import ./findings
import ./settings { Pace }
import ./verdict { Verdict, mistakes }
import ./week { weekdays }
import ./wording

table square(verdict: Verdict) -> Str {
  :right    => "🟩"
  :outdated => "🟧"
  :borrowed => "🟦"
  :invented => "🟥"
}

fn summary(days: [Day], pace: Pace) -> Text {
  kept = if findings.capacity(days) is some(best) { wording.flights(best) } else { "no group" }
  var lines: List<Text> = ["Now Boarding Somewhere Else", "I kept {kept} current ({pace.label})."]
  for weekday, day in days {
    squares = day.answers.map(answer => "{square(answer.verdict)}").join("")
    lines.push("{weekdays[weekday].first_bytes(3)} {day.group_size()}✈ {squares}")
  }

  for kind in mistakes {
    lines.push("{square(kind)} {kind.plural}: {findings.count(days, kind)}")
  }

  lines.join("\n")
}

pub view ShareButton(days: List<Day>, pace: Pace) {
  var label = "Copy my result"

  action copy_result() {
    restart if running

    @label = if await Clipboard.write(summary(days, pace)) { "Copied" } else { "Couldn't copy" }
    await sleep(2s)
    @label = "Copy my result"
  }

  <button aria-live="polite" on.click={copy_result()}>
    <Icon name={icons.clipboard}/>{@label}
  </button>
}
