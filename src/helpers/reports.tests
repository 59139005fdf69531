// Reports, corrects and withdraws sessions, as the page would.
import calls { Edit, Seen }
import time
import server/scenarios { TestClient }
import ../sessions { Entry }
import ../state { Day, Report }
import ../tally { FishCount, SessionHours }
import ./club { Club }

pub fn date(text: Str) -> Day { time.Date.parse(text) else panic("that's a date") }

// Its day is the one before a scene starts.
pub fn report_of(bait_id: Str, hours: SessionHours, fish: FishCount) -> Report {
  Report { bait_id, day: date("2027-02-28"), hours, fish }
}

pub fn go_fishing(
  angler: TestClient,
  pond_id: Str,
  bait_id: Str,
  hours: SessionHours,
  fish: FishCount,
) {
  angler.send(Server.sessions.add(pond_id, report_of(bait_id, hours, fish)))
}

pub fn fish_at(
  angler: TestClient,
  pond_id: Str,
  day: Str,
  bait_id: Str,
  hours: SessionHours,
  fish: FishCount,
) {
  angler.send(Server.sessions.add(pond_id, Report { bait_id, day: date(day), hours, fish }))
}

pub fn fish_at_mill(
  angler: TestClient,
  club: Club,
  day: Str,
  bait_id: Str,
  hours: SessionHours,
  fish: FishCount,
) {
  fish_at(angler, club.mill, day, bait_id, hours, fish)
}

pub fn latest_entry(angler: TestClient) -> Entry { angler.send(Server.sessions.mine()).entries[0] }

pub fn correct_to(angler: TestClient, entry: Entry, typed: Report) {
  _ = angler.send(Server.sessions.correct(entry.id, Edit.of(entry.report, typed)))
}

pub fn correct_fish(angler: TestClient, entry: Entry, fish: FishCount) {
  correct_to(angler, entry, Report { ..entry.report, fish })
}

pub fn take_back(angler: TestClient, entry: Entry) {
  angler.send(Server.sessions.withdraw(entry.id, Seen.of(entry.report)))
}
