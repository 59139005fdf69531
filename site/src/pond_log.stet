// Everyone's sessions at one pond, so that an angler can check the chart for themselves.
import locale
import extra/data_table
import ../../src/ponds { FirstReported, LoggedSession }
import ./figures { FishCaught, WithdrawnMark, hours_text }

pub view PondLog(sessions: List<LoggedSession>?) {
  live columns = [
    data_table.column("day", "Day"),
    data_table.column("angler", "Angler", filter: true),
    data_table.column("bait", "Bait", filter: true),
    data_table.column("hours", "Hours"),
    data_table.column("fish", "Fish"),
    data_table.column("note", "Note", sortable: false, cell_class: "wrap"),
  ]
  live table =
    data_table.table(sessions, session => "{session.number}", @columns, default_sort: "-day")

  <data_table.Toolbar table={@table}/>
  <data_table.Table table={@table} label="Sessions at this pond" empty="No sessions in this period">
    view row(index, row) {
      <data_table.TableRow
        table={@table}
        index={index}
        row={row}
        class.withdrawn={row.record.is_withdrawn}
      >
        view cell(session, field) {
          match field {
            "day" => "{locale.date(session.day)}"
            "hours" => "{hours_text(session.hours)}"
            "fish" => <FishCaught fish={session.fish}/>
            "note" if session.is_corrected or session.is_withdrawn => <MarkedNote
              session={session}
            />
            else => "{@table.cell_text(session, field)}"
          }
        }
      </data_table.TableRow>
    }
  </data_table.Table>
  <data_table.Footer table={@table}/>
}

view MarkedNote(session: LoggedSession) {
  <span>
    if session.is_withdrawn { <WithdrawnMark/> " " }
    if session.is_corrected { <span class="badge">"Corrected"</span> " " }
    if first_text(session.first) is some(text) { <small class="muted">{text}</small> " " }
    {session.note}
  </span>
}

// Returns none if every figure is as it was first reported.
fn first_text(first: FirstReported) -> Text? {
  var parts = List<Text>()
  if first.day is some(day) { parts.push(locale.date(day)) }
  if first.bait is some(bait) { parts.push(bait) }
  if first.hours is some(hours) {
    parts.push(if hours == 1 { "1 hour" } else { "{hours_text(hours)} hours" })
  }

  if first.fish is some(fish) {
    parts.push(if fish == 0 { "no fish" } else { "{locale.number(fish)} fish" })
  }

  if parts.is_empty() { none } else { "First reported as {locale.list(parts)}" }
}
