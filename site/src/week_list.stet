// The logbook's table of weeks.
import fields
import icons { Icon }
import locale
import extra/data_table
import ./entry { Entry }
import ./session
import ./week { has_days_left }
import ./wording

data Row { id: Text, began: Text, pace: Text, days: Text, number: Text, right: Text }
Row is fields.Fields

fn row_for(entry: Entry) -> Row {
  Row {
    id: entry.id,
    began: locale.date_time(entry.began),
    pace: entry.pace.label,
    days: entry.days.size.with_noun("day", "days"),
    number: wording.number_kept(entry.days) else "no group",
    right: wording.score(entry.days),
  }
}

pub view WeekList(entries: List<Entry>, on.delete: Entry) {
  live rows = entries.map(row_for)
  live columns = [
    data_table.column("began", "Began", sortable: false),
    data_table.column("pace", "Pace", sortable: false),
    data_table.column("days", "Finished", sortable: false),
    data_table.column("number", "Kept current", sortable: false),
    data_table.column("right", "Right", sortable: false),
    data_table.column("next", "Next day", has_data: false),
    data_table.actions_column("Delete"),
  ]
  live table = data_table.table(@rows, row => row.id, @columns)

  fn entry_in(row: Row) -> Entry {
    entries.first_where(entry => entry.id == row.id) else panic("each row is made from an entry")
  }

  <section class="panel">
    <h2 id="weeks" tabindex="-1">"Week by week"</h2>
    <p class="note">"Choose a week's date to open its report."</p>
    <div class="weeks">
      <data_table.Table table={@table} label="Your weeks">
        view cell(row, field) {
          match field {
            "began" => <button class="link open" on.click={session.open_past_week(entry_in(row))}>
              {row.began}
            </button>
            "next" => <CarryOnButton entry={entry_in(row)}/>
            "actions" => {
              <button
                class="ghost icon delete"
                aria-label="Delete the week of {row.began}"
                title="Delete"
                on.click={on.delete(entry_in(row))}
              >
                <Icon name={icons.trash_2}/>
              </button>
            }
            else => "{@table.cell_text(row, field)}"
          }
        }
      </data_table.Table>
    </div>
    <data_table.Footer table={@table} label="Pages of weeks"/>
  </section>
}

view CarryOnButton(entry: Entry) {
  if has_days_left(entry.days) {
    <button
      class="carry-on"
      aria-label="Carry on the week of {locale.date_time(entry.began)}"
      on.click={session.carry_on(entry)}
    >
      "Carry on"
    </button>
  }
}
