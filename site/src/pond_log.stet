// Everyone's sessions at one pond, so that an angler can check the chart for themselves.
import locale
import ../../src/periods { Period }
import ../../src/ponds { FirstReported, LoggedSession }
import ./figures { hours_text }
import ./session_marks { Marks }
import ./session_table { SessionRow, SessionTable }

// The server's answer when a request needs too much memory.
const too_large = 507

pub view PondLog(pond_id: Text, period: Period) {
  // A query that fails is asked again for as long as it's shown, so this takes it off the screen.
  var refused: Period? = none

  if @refused == period {
    <p class="alert warning">
      "This log is too large to show. Choose a shorter period to see part of it."
    </p>
  } else {
    <FetchedLog pond_id={pond_id} period={period} on.too_large={@refused = period}/>
  }
}

view FetchedLog(pond_id: Text, period: Period, on.too_large) {
  // This can be large, so the chart doesn't wait for it.
  live sessions = Server.ponds.log(pond_id, period)
  live rows = @sessions.map(all => all.map(row_of))

  task give_up {
    run while @sessions.failure?.status == too_large

    on.too_large()
  }

  if @sessions is none and @sessions.failure is not none {
    <p class="alert danger">"The log couldn't be loaded."</p>
  } else {
    <SessionTable
      rows={@rows}
      label="Sessions at this pond"
      name_heading="Angler"
      empty="No sessions in this period"
    />
  }
}

fn row_of(session: LoggedSession) -> SessionRow<()> {
  SessionRow {
    id: "{session.number}",
    day: session.day,
    name: session.angler,
    bait: session.bait,
    hours: session.hours,
    fish: session.fish,
    note: session.note,
    marks: Marks(
      session.fish,
      session.is_withdrawn,
      session.is_corrected,
      first_text(session.first),
    ),
    source: (),
  }
}

// Returns none if every figure is as it was first reported.
fn first_text(first: FirstReported) -> Text? {
  var parts = List<Text>()
  if first.day is some(day) { parts.push(locale.date(day)) }
  if first.bait is some(bait) { parts.push(bait) }
  if first.hours is some(hours) {
    parts.push(if hours == 1 { "1 hour" } else { "{hours_text(hours)} hours" })
  }

  if first.fish is some(fish) {
    parts.push(if fish == 0 { "no fish" } else { "{locale.number(fish)} fish" })
  }

  if parts.is_empty() { none } else { locale.list(parts) }
}
