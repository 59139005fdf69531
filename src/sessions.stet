// An angler's own sessions. Nothing here depends on what anyone else has reported.
import calls
import server/backend { Tx, User }
import server/private_rows { Private }
import ./access
import ./state { Kind, Session, State }

pub type Report = state.Report

// A session in its angler's logbook. `pond` and `bait` are names.
pub data Entry { key id: Text, pond_id: Text, pond: Text, bait: Text, report: Report }

// Gives the latest report first.
export query mine(user: User, db: State) -> List<Entry> {
  access.own_sessions(db, user).reversed().map(((id, session)) => Entry {
    id,
    pond_id: session.pond_id,
    pond: access.listing(db, user, :pond, session.pond_id).name,
    bait: access.listing(db, user, :bait, session.report.bait_id).name,
    report: session.report,
  })
}

export mutation add(user: User, edit db: State, edit tx: Tx, pond_id: Text, report: Report) {
  check_in_use(db, user, :pond, pond_id)
  check_in_use(db, user, :bait, report.bait_id)
  check_day(report, tx.now)
  session = Session { pond_id, report, reported_at: tx.now }
  db.sessions.insert(tx.new_id(), Private(tx.user_id, session))
}

fn check_in_use(db: State, user: User, kind: Kind, id: Str) {
  listing = access.listing(db, user, kind, id)
  if listing.is_retired {
    fail calls.invalid(
      "{listing.name} has been retired, and takes no new sessions.",
      field: "{kind.name}_id",
    )
  }
}

fn check_day(report: Report, now: Moment) {
  if not state.has_begun(report.day, now) {
    fail calls.invalid("That day hasn't come yet.", field: "day")
  }
}
