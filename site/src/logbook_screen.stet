// An angler's own sessions, at every pond.
import ../../share/withdrawing { hours_to_withdraw }
import ../../src/sessions { Entry }
import ./entry_actions { CorrectionDialog, EntryActions }
import ./figures { Totals }
import ./layout { ClubLayout }
import ./session_marks { Marks }
import ./session_table { SessionRow, SessionTable }

view LogbookScreen() at "/logbook" in ClubLayout {
  live logbook = await Server.sessions.mine()

  <title>"Your logbook"</title>
  <main class="flow">
    <header>
      <hgroup>
        <h1>"Your logbook"</h1>
        <p>
          "After reporting a session, you have {hours_to_withdraw} hours to withdraw it, change its day or bait, or lower its hours. You can correct its fish and note, or raise its hours, at any time."
        </p>
      </hgroup>
      <a class="button primary" href="/report">"Report a session"</a>
    </header>
    if @logbook.entries.is_empty() {
      <p class="empty">"Nothing yet. Report your last trip, even if you caught nothing."</p>
    } else {
      <Totals sessions={@logbook.session_count} tally={@logbook.total}/>
      <EntryTable entries={@logbook.entries}/>
    }
  </main>
}

view EntryTable(entries: List<Entry>) {
  live rows = entries.map(row_of)
  var correcting_id: Text? = none

  <SessionTable rows={@rows} label="Your sessions" name_heading="Pond" has_actions>
    view name_cell(row) { <a href="/ponds/{row.source.pond_id}">{row.name}</a> }
    view actions_cell(row) {
      if not row.source.is_withdrawn {
        <EntryActions entry={row.source} on.correct={@correcting_id = row.id}/>
      }
    }
  </SessionTable>
  if entries.first_where(it => @correcting_id == it.id and not it.is_withdrawn) is some(entry) {
    <CorrectionDialog entry={entry} on.close={@correcting_id = none}/>
  }
}

fn row_of(entry: Entry) -> SessionRow<Entry> {
  SessionRow {
    id: entry.id,
    day: entry.report.day,
    name: entry.pond,
    bait: entry.bait,
    hours: entry.report.hours,
    fish: entry.report.fish,
    note: entry.report.note,
    marks: Marks(entry.report.fish, entry.is_withdrawn),
    source: entry,
  }
}
