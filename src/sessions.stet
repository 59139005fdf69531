// An angler's own sessions. Nothing here depends on what anyone else has reported.
import calls
import fields
import server/backend { Tx, User }
import server/private_rows { Private }
import ./access
import ./state { Kind, Session, State }
import ./tally { Tally }

pub type Report = state.Report

// A session in its angler's logbook. `pond` and `bait` are names.
pub data Entry { key id: Text, pond_id: Text, pond: Text, bait: Text, report: Report }

pub Entry is fields.Fields

// The latest report comes first.
pub data Logbook { entries: List<Entry>, total: Tally }

export query mine(user: User, db: State) -> Logbook {
  var logbook = Logbook { entries: [], total: Tally {} }
  for (id, session) in access.own_sessions(db, user).reversed() {
    logbook.total.add(session.report.hours, session.report.fish)
    logbook.entries.push(Entry {
      id,
      pond_id: session.pond_id,
      pond: access.listing(db, user, :pond, session.pond_id).name,
      bait: access.listing(db, user, :bait, session.report.bait_id).name,
      report: session.report,
    })
  }

  logbook
}

export mutation add(user: User, edit db: State, edit tx: Tx, pond_id: Text, report: Report) {
  check_in_use(db, user, :pond, pond_id)
  check_in_use(db, user, :bait, report.bait_id)
  check_day(report, tx.now)
  session = Session { pond_id, report, reported_at: tx.now }
  db.sessions.insert(tx.new_id(), Private(tx.user_id, session))
}

fn check_in_use(db: State, user: User, kind: Kind, id: Str) {
  listing = access.listing(db, user, kind, id)
  if listing.is_retired {
    // This names no field, since a field's message would go as soon as its option did.
    fail calls.invalid("{listing.name} has been retired, and takes no new sessions.")
  }
}

fn check_day(report: Report, now: Moment) {
  if not state.has_begun(report.day, now) {
    fail calls.invalid("That day hasn't come yet.", field: "day")
  }
}
