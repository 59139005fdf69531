// The table of sessions that a pond's log and a logbook share.
import fields
import locale
import time
import extra/data_table
import ../../src/tally { Hours }
import ./figures { hours_text }
import ./session_marks { Mark, MarkLabel, Marks }

// `name` is the angler's in a log, and the pond's in a logbook. `source` is whatever else the
// caller needs to draw the row.
pub data SessionRow<Source> {
  id: Text,
  day: time.Date,
  name: Text,
  bait: Text,
  hours: Hours,
  fish: Int,
  note: Text,
  marks: Marks,
  source: Source,
}

pub SessionRow<Source: fields.Fields> is fields.Fields

// `rows` is none while they're loading.
pub view SessionTable<Source: fields.Fields + Owned + Copy>(
  rows: List<SessionRow<Source>>?,
  label: Str,
  name_heading: Str,
  empty: Str = "",
  has_actions: Bool = false,
  name_cell: view(SessionRow<Source>) = view(session) { {session.name} },
  actions_cell: view(SessionRow<Source>) = view(_) {},
) {
  live table =
    data_table.table(rows, row => row.id, columns(name_heading, has_actions), default_sort: "-day")

  <data_table.Toolbar table={@table}/>
  <data_table.Table table={@table} label={label} empty={empty}>
    // A build refuses a `row` given straight to the Table, if it draws views that were passed in.
    view body() {
      <data_table.Rows table={@table}>
        view row(index, row) {
          <data_table.TableRow
            table={@table}
            index={index}
            row={row}
            class.withdrawn={row.record.marks.on_note.has(:withdrawn)}
          >
            view cell(session, field) {
              match field {
                "day" => "{locale.date(session.day)}"
                "name" => name_cell(session)
                "hours" => "{hours_text(session.hours)}"
                "fish" => <FishCell fish={session.fish} mark={session.marks.on_fish}/>
                "note" if not session.marks.on_note.is_empty() => <MarkedNote
                  marks={session.marks.on_note}
                  note={session.note}
                />
                "actions" => actions_cell(session)
                else => "{@table.cell_text(session, field)}"
              }
            }
          </data_table.TableRow>
        }
      </data_table.Rows>
    }
  </data_table.Table>
  <data_table.Footer table={@table}/>
}

fn columns(name_heading: Str, has_actions: Bool) -> List<data_table.Column> {
  var all: List<data_table.Column> = [
    data_table.column("day", "Day"),
    data_table.column("name", name_heading, filter: true),
    data_table.column("bait", "Bait", filter: true),
    data_table.column("hours", "Hours"),
    data_table.column("fish", "Fish", also_shows: ["marks.fish_text"]),
    data_table.column("note", "Note", sortable: false, cell_class: "wrap", also_shows: [
      "marks.note_text",
    ]),
  ]
  if has_actions { all.push(data_table.actions_column("Actions")) }
  all
}

view FishCell(fish: Int, mark: Mark?) {
  if mark is some(shown) { <MarkLabel mark={shown}/> } else { {locale.number(fish)} }
}

view MarkedNote(marks: [Mark], note: Str) {
  <span>
    for i, mark in marks key i { <MarkLabel mark={mark}/> " " }
    {note}
  </span>
}
