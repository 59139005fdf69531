// Reports, corrects and withdraws sessions, as the page would.
import calls { Edit, Seen }
import time
import server/scenarios { TestClient }
import ../sessions { Entry }
import ../state { Day, Note, Report }
import ../tally { FishCount, SessionHours }

pub fn date(text: Str) -> Day { time.Date.parse(text) else panic("that's a date") }

// A scene starts on the next day.
const yesterday = "2027-02-28"

pub fn report_of(bait_id: Str, hours: SessionHours, fish: FishCount) -> Report {
  Report { bait_id, day: date(yesterday), hours, fish }
}

pub fn go_fishing(
  angler: TestClient,
  pond_id: Str,
  bait_id: Str,
  hours: SessionHours,
  fish: FishCount,
  day: Str = yesterday,
  note: Note = "",
) {
  angler.send(Server.sessions.add(pond_id, Report { bait_id, day: date(day), hours, fish, note }))
}

pub fn latest_entry(angler: TestClient) -> Entry { angler.send(Server.sessions.mine()).entries[0] }

pub fn correct_to(angler: TestClient, entry: Entry, typed: Report) {
  _ = angler.send(Server.sessions.correct(entry.id, Edit.of(entry.report, typed)))
}

pub fn correct_fish(angler: TestClient, entry: Entry, fish: FishCount) {
  correct_to(angler, entry, Report { ..entry.report, fish })
}

pub fn take_back(angler: TestClient, entry: Entry) {
  angler.send(Server.sessions.withdraw(entry.id, Seen.of(entry.report)))
}
