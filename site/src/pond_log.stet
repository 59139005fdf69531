// Everyone's sessions at one pond, so that an angler can check the chart for themselves.
import fields
import locale
import extra/data_table
import ../../src/periods { Period }
import ../../src/ponds { FirstReported, LoggedSession }
import ./figures { FishCaught, WithdrawnMark, empty_mark, hours_text, withdrawn_mark }

const corrected_mark = "Corrected"

// The marks are here for the search to find.
data LogRow { session: LoggedSession, fish_mark: Text, note_marks: Text }

LogRow is fields.Fields

fn LogRow.new(session: LoggedSession) -> LogRow {
  var marks = List<Text>()
  if session.is_withdrawn { marks.push(withdrawn_mark) }
  if session.is_corrected { marks.push(corrected_mark) }
  if first_text(session.first) is some(text) { marks.push(text) }
  LogRow {
    session,
    fish_mark: if session.fish == 0 { empty_mark } else { "" },
    note_marks: marks.join(" "),
  }
}

// The server's answer when a request needs too much memory.
const too_large = 507

pub view PondLog(pond_id: Text, period: Period) {
  // A query that fails is asked again for as long as it's shown, so this takes it off the screen.
  var refused: Period? = none

  if @refused == period {
    <p class="alert warning">
      "This log is too large to show. Choose a shorter period to see part of it."
    </p>
  } else {
    <FetchedLog pond_id={pond_id} period={period} on.too_large={@refused = period}/>
  }
}

view FetchedLog(pond_id: Text, period: Period, on.too_large) {
  // This can be large, so the chart doesn't wait for it.
  live sessions = Server.ponds.log(pond_id, period)

  task give_up {
    run while @sessions.failure?.status == too_large

    on.too_large()
  }

  if @sessions is none and @sessions.failure is not none {
    <p class="alert danger">"The log couldn't be loaded."</p>
  } else {
    <LogTable sessions={@sessions}/>
  }
}

view LogTable(sessions: List<LoggedSession>?) {
  live columns = [
    data_table.column("session.day", "Day"),
    data_table.column("session.angler", "Angler", filter: true),
    data_table.column("session.bait", "Bait", filter: true),
    data_table.column("session.hours", "Hours"),
    data_table.column("session.fish", "Fish", also_shows: ["fish_mark"]),
    data_table.column("session.note", "Note", sortable: false, cell_class: "wrap", also_shows: [
      "note_marks",
    ]),
  ]
  live rows = sessions.map(all => all.map(session => LogRow(session)))
  live table =
    data_table.table(@rows, row => "{row.session.number}", @columns, default_sort: "-session.day")

  <data_table.Toolbar table={@table}/>
  <data_table.Table table={@table} label="Sessions at this pond" empty="No sessions in this period">
    view row(index, row) {
      <data_table.TableRow
        table={@table}
        index={index}
        row={row}
        class.withdrawn={row.record.session.is_withdrawn}
      >
        view cell(record, field) {
          session = record.session
          match field {
            "session.day" => "{locale.date(session.day)}"
            "session.hours" => "{hours_text(session.hours)}"
            "session.fish" => <FishCaught fish={session.fish}/>
            "session.note" if session.is_corrected or session.is_withdrawn => <MarkedNote
              session={session}
            />
            else => "{@table.cell_text(record, field)}"
          }
        }
      </data_table.TableRow>
    }
  </data_table.Table>
  <data_table.Footer table={@table}/>
}

view MarkedNote(session: LoggedSession) {
  <span>
    if session.is_withdrawn { <WithdrawnMark/> " " }
    if session.is_corrected { <span class="badge">{corrected_mark}</span> " " }
    if first_text(session.first) is some(text) { <small class="muted">{text}</small> " " }
    {session.note}
  </span>
}

// Returns none if every figure is as it was first reported.
fn first_text(first: FirstReported) -> Text? {
  var parts = List<Text>()
  if first.day is some(day) { parts.push(locale.date(day)) }
  if first.bait is some(bait) { parts.push(bait) }
  if first.hours is some(hours) {
    parts.push(if hours == 1 { "1 hour" } else { "{hours_text(hours)} hours" })
  }

  if first.fish is some(fish) {
    parts.push(if fish == 0 { "no fish" } else { "{locale.number(fish)} fish" })
  }

  if parts.is_empty() { none } else { "First reported as {locale.list(parts)}" }
}
