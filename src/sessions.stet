// An angler's own sessions. Nothing here depends on what anyone else has reported.
import calls { Edit, Seen }
import fields
import time
import server/backend { Now, Tx, User }
import server/private_rows { Private }
import ../share/withdrawing { hours_to_withdraw }
import ./access { saved_by }
import ./state { Kind, Session, State, max_reports_per_day }
import ./tally { Tally }

pub type Report = state.Report

// A session in its angler's logbook. `pond` and `bait` are names.
pub data Entry {
  key id: Text,
  pond_id: Text,
  pond: Text,
  bait: Text,
  report: Report,
  is_withdrawn: Bool,
  may_withdraw: Bool,
}

pub Entry is fields.Fields

// The latest report comes first. The count and the total leave out those that are withdrawn.
pub data Logbook { entries: List<Entry>, session_count: Int, total: Tally }

export query mine(user: User, now: Now, db: State) -> Logbook {
  claim if db.is_valid() { succeeds }
  claim if succeeds {
    every entry in result.entries { is_own_entry(entry, db, user.id) }
  }

  claim if succeeds {
    every id: Text {
      if saved_by(db, user.id, id) is not none {
        any entry in result.entries { entry.id == id }
      }
    }
  }

  claim if succeeds { result.entries.all_distinct(entry => entry.id) }
  claim if succeeds { adds_up(result) }

  var logbook = Logbook { entries: [], session_count: 0, total: Tally {} }
  for (id, session) in access.own_sessions(db, user).reversed() {
    if not session.is_withdrawn {
      logbook.session_count += 1
      logbook.total.add(session.report.hours, session.report.fish)
    }

    logbook.entries.push(Entry {
      id,
      pond_id: session.pond_id,
      pond: access.listing(db, user, :pond, session.pond_id).name,
      bait: access.listing(db, user, :bait, session.report.bait_id).name,
      report: session.report,
      is_withdrawn: session.is_withdrawn,
      may_withdraw: not session.is_withdrawn and state.can_be_withdrawn(session, now),
    })
  }

  logbook
}

export mutation add(user: User, edit db: State, edit tx: Tx, pond_id: Text, report: Report) {
  // The rules would all hold if every report were refused, or if the empty ones were dropped.
  claim succeeds
    == (takes_sessions(old db, :pond, pond_id)
      and takes_sessions(old db, :bait, report.bait_id)
      and state.has_begun(report.day, tx.now)
      and reports_on(old db, tx.user_id, time.date(tx.now)) < 500)
  claim if succeeds {
    any id: Text {
      (old db).sessions.row(id) is none
        and db.sessions.differs_only_at((old db).sessions, id)
        and saved_by(db, tx.user_id, id) == Session { pond_id, report, reported_at: tx.now }
    }
  }

  check_in_use(db, user, :pond, pond_id)
  check_in_use(db, user, :bait, report.bait_id)
  check_day(report, tx.now)
  check_daily_limit(db, tx.user_id, tx.now)
  session = Session { pond_id, report, reported_at: tx.now }
  db.sessions.insert(tx.new_id(), Private(tx.user_id, session))
}

export mutation correct(
  user: User,
  edit db: State,
  edit tx: Tx,
  id: Text,
  change: Edit<Report>,
) -> Report {
  claim succeeds
    == (saved_by(old db, user.id, id) is some(was)
      and not was.is_withdrawn
      and change.over(was.report) returns typed
      and (typed == was.report or may_correct(old db, was, typed, tx.now)))
  claim if succeeds {
    saved_by(old db, user.id, id) is some(was)
      and result == change.over(was.report)
      and db.sessions.differs_only_at((old db).sessions, id)
      and if result == was.report {
        identical(db, old db)
      } else {
        saved_by(db, tx.user_id, id) == Session {
          ..was,
          report: result,
          is_corrected: true,
          before_corrections: was.first_figures(),
        }
      }
  }

  saved = access.session_to_change(db, user, id)
  report = change.over(saved.report)
  if report == saved.report { return report }

  if report.bait_id != saved.report.bait_id { check_in_use(db, user, :bait, report.bait_id) }
  check_day(report, tx.now)
  if not state.can_be_withdrawn(saved, tx.now) { check_keeps_hours(saved.report, report) }
  session = Session {
    ..saved,
    report,
    is_corrected: true,
    before_corrections: saved.first_figures(),
  }

  db.sessions.put(id, Private(tx.user_id, session))
  report
}

export mutation withdraw(user: User, edit db: State, edit tx: Tx, id: Text, seen: Seen<Report>) {
  claim succeeds
    == (saved_by(old db, user.id, id) is some(was)
      and not was.is_withdrawn
      and tx.now < was.reported_at + 48h
      and seen.value == was.report)
  claim if succeeds {
    saved_by(old db, user.id, id) is some(was)
      and db.sessions.differs_only_at((old db).sessions, id)
      and saved_by(db, tx.user_id, id)
        == Session { ..was, report: Report { ..was.report, note: "" }, is_withdrawn: true }
  }

  saved = access.session_to_change(db, user, id)
  if not state.can_be_withdrawn(saved, tx.now) {
    fail calls.forbidden(
      "A session can only be withdrawn for {hours_to_withdraw} hours. You can still correct it."
    )
  }

  seen.check_unchanged(saved.report)
  report = Report { ..saved.report, note: "" }
  db.sessions.put(id, Private(tx.user_id, Session { ..saved, report, is_withdrawn: true }))
}

fn check_in_use(db: State, user: User, kind: Kind, id: Str) {
  listing = access.listing(db, user, kind, id)
  if listing.is_retired {
    // This names no field, since a field's message would go as soon as its option did.
    fail calls.invalid("{listing.name} has been retired, and takes no new sessions.")
  }
}

fn check_day(report: Report, now: Moment) {
  if not state.has_begun(report.day, now) {
    fail calls.invalid("That day hasn't come yet.", field: "day")
  }
}

fn check_daily_limit(db: State, angler_id: Text, now: Moment) {
  if db.sessions.count_by(it => it.reported, (angler_id, time.date(now))) >= max_reports_per_day {
    fail calls.invalid(
      "You can report up to {max_reports_per_day} sessions in one day. Report this one tomorrow."
    )
  }
}

// Taking hours off a bait, or moving them out of a period, would be withdrawing them.
fn check_keeps_hours(saved: Report, typed: Report) {
  too_late = "This was reported over {hours_to_withdraw} hours ago"
  if typed.bait_id != saved.bait_id {
    fail calls.invalid("{too_late}, so its bait can't be changed.", field: "bait_id")
  }

  if typed.day != saved.day {
    fail calls.invalid("{too_late}, so its day can't be changed.", field: "day")
  }

  if typed.hours < saved.hours {
    fail calls.invalid("{too_late}, so its hours can't be lowered.", field: "hours")
  }
}

// ## What the claims mean

spec fn is_own_entry(entry: Entry, db: State, angler_id: Str) -> Bool {
  saved_by(db, angler_id, entry.id) is some(session)
    and entry.pond_id == session.pond_id
    and entry.report == session.report
    and entry.is_withdrawn == session.is_withdrawn
    and (not entry.is_withdrawn or entry.report.note == "")
    and db.listings.row(session.pond_id)?.name == entry.pond
    and db.listings.row(session.report.bait_id)?.name == entry.bait
}

spec fn adds_up(logbook: Logbook) -> Bool {
  counted = logbook.entries.filter(entry => not entry.is_withdrawn)
  logbook.session_count == counted.size
    and logbook.total.fish == counted.sum(it => it.report.fish)
    and logbook.total.hours.units == counted.sum(it => it.report.hours.units)
    and logbook.total.empty_hours.units
      == counted.sum(it => if it.report.fish == 0 { it.report.hours.units } else { 0 })
}

spec fn may_correct(db: State, was: Session, typed: Report, now: Moment) -> Bool {
  keeps_bait = typed.bait_id == was.report.bait_id
  state.has_begun(typed.day, now)
    and if now < was.reported_at + 48h {
      keeps_bait or takes_sessions(db, :bait, typed.bait_id)
    } else {
      keeps_bait and typed.day == was.report.day and typed.hours >= was.report.hours
    }
}

spec fn takes_sessions(db: State, kind: Kind, id: Str) -> Bool {
  db.listings.row(id) is some(listing) and listing.kind == kind and not listing.is_retired
}

spec fn reports_on(db: State, angler_id: Text, day: time.Date) -> Int {
  db.sessions.rows_with(it => it.reported, (angler_id, day)).size()
}
