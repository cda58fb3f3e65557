// The screen that lists the saved weeks, and judges them together.
import icons { Icon }
import locale
import widgets/dialog
import ./archive
import ./entry { Entry }
import ./habits { Causes, Mistakes }
import ./listing { at_pace, days_in, read_weeks }
import ./session
import ./settings { Pace }
import ./trend { Trend }
import ./week_list { WeekList }
import ./wording

const what_stays = "This can't be undone. Your records and settings stay."

pub view Logbook() {
  var pace: Pace? = none

  // What to say about the last deletion, if it didn't happen.
  var refusal: Text? = none

  live entries = read_weeks(archive.weeks)
  live listed = at_pace(@entries, @pace)
  live days = days_in(@listed)

  action ask_to_delete(entry: Entry) {
    skip if running

    detail = "It began {locale.date_time(entry.began)}, at {entry.pace.label}. {what_stays}"
    if await dialog.confirm("Delete this week?", detail, accept: "Delete", is_destructive: true) {
      @refusal = none
      if await archive.delete(entry.id) {
        Window.focus(if @listed.is_empty() { "logbook" } else { "weeks" })
      } else {
        @refusal = "That week wasn't deleted. You can try again."
      }
    }
  }

  action ask_to_delete_all() {
    skip if running

    question = "Delete all weeks, at every pace?"
    if await dialog.confirm(question, what_stays, accept: "Delete all", is_destructive: true) {
      @refusal = none
      if await archive.delete_all() {
        Window.focus("logbook")
      } else {
        @refusal = "Your logbook wasn't deleted, or not all of it. You can try again."
      }
    }
  }

  <div class="logbook">
    <section class="pass">
      <div class="result">
        <p class="eyebrow">"Your weeks"</p>
        <h1 id="logbook" tabindex="-1" autofocus>"Logbook"</h1>
        <p>"One week is little evidence, so here they're judged together."</p>
        <PaceChoice pace={edit @pace}/>
      </div>
      <div class="stub">
        if not @listed.is_empty() {
          <dl>
            <div><dt>"Weeks"</dt><dd>"{@listed.size}"</dd></div>
            <div><dt>"Right"</dt><dd>{wording.score(@days)}</dd></div>
          </dl>
        }
        <button class="primary" on.click={session.go_home()}>
          <Icon name={icons.plane_takeoff}/>"Play a week"
        </button>
      </div>
    </section>
    <Warnings unread_count={archive.week_count - @entries.size}/>
    if @listed.is_empty() {
      <p class="panel nothing" role="status">{why_empty(@pace)}</p>
    } else {
      <Trend newest_first={@listed}/>
      <Mistakes days={@days} advice_for={none}/>
      <Causes days={@days}/>
      <WeekList key={@pace?.name else "all"} entries={@listed} on.delete={ask_to_delete(value)}/>
    }
    if @refusal is some(text) {
      <p class="alert warning" role="alert" tabindex="-1" autofocus>{text}</p>
    }
    if archive.week_count > 0 {
      <button class="ghost danger delete-all" on.click={ask_to_delete_all()}>
        <Icon name={icons.trash_2}/>"Delete all weeks"
      </button>
    }
    <dialog.ConfirmDialog/>
  </div>
}

fn why_empty(pace: Pace?) -> Text {
  match pace {
    _ if archive.is_loading => "Opening your logbook…"
    some(chosen) => "There are no weeks at {chosen.label}."
    none if archive.is_unavailable or archive.week_count > 0 => "There are no weeks to show."
    none => "There are no weeks yet. Finish a day, and its week will be here."
  }
}

view Warnings(unread_count: Int) {
  if unread_count > 0 {
    <p class="alert warning" role="status">
      "{unread_count.with_noun("week", "weeks")} couldn't be read, and "
      if unread_count == 1 { "is" } else { "are" }
      " left out."
    </p>
  }
  if archive.is_unavailable {
    <p class="alert warning" role="alert">"The browser wouldn't open your saved weeks."</p>
  }
  if archive.has_failed {
    <p class="alert warning" role="alert">
      "A week wasn't saved, and may be lost when you leave the page."
    </p>
  }
}

view PaceChoice(edit pace: Pace?) {
  <div class="segmented" role="group" aria-label="Pace">
    <button aria-pressed={@pace is none} on.click={@pace = none}>"All paces"</button>
    for choice in Pace.all {
      <button aria-pressed={@pace == choice} on.click={@pace = choice}>{choice.label}</button>
    }
  </div>
}
