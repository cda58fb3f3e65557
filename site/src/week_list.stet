// The logbook's table of weeks.
import fields
import locale
import extra/data_table
import ./entry { Entry }
import ./session
import ./wording

data Row { id: Text, began: Text, pace: Text, days: Text, number: Text, right: Text }
Row is fields.Fields

fn row_for(entry: Entry) -> Row {
  Row {
    id: entry.id,
    began: locale.date_time(entry.began),
    pace: entry.pace.label,
    days: entry.days.size.with_noun("day", "days"),
    number: wording.number_kept(entry.days) else "no group",
    right: wording.score(entry.days),
  }
}

pub view WeekList(entries: List<Entry>) {
  live rows = entries.map(row_for)
  live columns = [
    data_table.column("began", "Began", sortable: false),
    data_table.column("pace", "Pace", sortable: false),
    data_table.column("days", "Finished", sortable: false),
    data_table.column("number", "Kept current", sortable: false),
    data_table.column("right", "Right", sortable: false),
  ]
  live table = data_table.table(@rows, row => row.id, @columns)

  fn open(id: Str) {
    if entries.first_where(entry => entry.id == id) is some(entry) { session.open_past_week(entry) }
  }

  <section class="panel">
    <h2>"Week by week"</h2>
    <p class="note">"Choose a week's date to open its report."</p>
    <div class="weeks">
      <data_table.Table table={@table} label="Your weeks">
        view cell(row, field) {
          match field {
            "began" => <button class="link open" on.click={open(row.id)}>{row.began}</button>
            else => "{@table.cell_text(row, field)}"
          }
        }
      </data_table.Table>
    </div>
    <data_table.Footer table={@table} label="Pages of weeks"/>
  </section>
}
