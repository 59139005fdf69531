// An angler's own sessions, at every pond.
import fields
import locale
import extra/data_table
import ../../share/withdrawing { hours_to_withdraw }
import ../../src/sessions { Entry }
import ./entry_actions { CorrectionDialog, EntryActions }
import ./figures { FishCaught, Totals, WithdrawnMark, empty_mark, hours_text, withdrawn_mark }
import ./layout { ClubLayout }

view LogbookScreen() at "/logbook" in ClubLayout {
  live logbook = await Server.sessions.mine()

  <title>"Your logbook"</title>
  <main class="flow">
    <header>
      <hgroup>
        <h1>"Your logbook"</h1>
        <p>
          "After reporting a session, you have {hours_to_withdraw} hours to withdraw it, change its day or bait, or lower its hours. You can correct its fish and note, or raise its hours, at any time."
        </p>
      </hgroup>
      <a class="button primary" href="/report">"Report a session"</a>
    </header>
    if @logbook.entries.is_empty() {
      <p class="empty">"Nothing yet. Report your last trip, even if you caught nothing."</p>
    } else {
      <Totals sessions={@logbook.session_count} tally={@logbook.total}/>
      <EntryTable entries={@logbook.entries}/>
    }
  </main>
}

// The marks are here for the search to find.
data EntryRow { entry: Entry, fish_mark: Text, note_mark: Text }

EntryRow is fields.Fields

fn EntryRow.new(entry: Entry) -> EntryRow {
  EntryRow {
    entry,
    fish_mark: if entry.report.fish == 0 { empty_mark } else { "" },
    note_mark: if entry.is_withdrawn { withdrawn_mark } else { "" },
  }
}

view EntryTable(entries: List<Entry>) {
  live columns = [
    data_table.column("entry.report.day", "Day"),
    data_table.column("entry.pond", "Pond", filter: true),
    data_table.column("entry.bait", "Bait", filter: true),
    data_table.column("entry.report.hours", "Hours"),
    data_table.column("entry.report.fish", "Fish", also_shows: ["fish_mark"]),
    data_table.column(
      "entry.report.note",
      "Note",
      sortable: false,
      cell_class: "wrap",
      also_shows: ["note_mark"],
    ),
    data_table.actions_column("Actions"),
  ]
  live rows = entries.map(entry => EntryRow(entry))
  live table =
    data_table.table(@rows, row => row.entry.id, @columns, default_sort: "-entry.report.day")
  var correcting_id: Text? = none

  <data_table.Toolbar table={@table}/>
  <data_table.Table table={@table} label="Your sessions">
    view row(index, row) {
      <data_table.TableRow
        table={@table}
        index={index}
        row={row}
        class.withdrawn={row.record.entry.is_withdrawn}
      >
        view cell(record, field) {
          entry = record.entry
          match field {
            "entry.report.day" => "{locale.date(entry.report.day)}"
            "entry.pond" => <a href="/ponds/{entry.pond_id}">{entry.pond}</a>
            "entry.report.hours" => "{hours_text(entry.report.hours)}"
            "entry.report.fish" => <FishCaught fish={entry.report.fish}/>
            "entry.report.note" if entry.is_withdrawn => <WithdrawnMark/>
            "actions" if entry.is_withdrawn => {}
            "actions" => <EntryActions entry={entry} on.correct={@correcting_id = entry.id}/>
            else => "{@table.cell_text(record, field)}"
          }
        }
      </data_table.TableRow>
    }
  </data_table.Table>
  <data_table.Footer table={@table}/>
  if entries.first_where(it => @correcting_id == it.id and not it.is_withdrawn) is some(entry) {
    <CorrectionDialog entry={entry} on.close={@correcting_id = none}/>
  }
}
