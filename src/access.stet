// Who may see and do what. Queries and mutations get their rows from these functions, and don't
// test the user themselves.
part proofs/access

import calls
import server/backend { Staff, User }
import server/private_rows { Private }
import ./periods { Period }
import ./state { Figures, Kind, Listing, Session, State }

// ## Ponds and baits

// Everyone in the club may read the lists of ponds and baits. Each comes with its id.
pub fn listings(db: State, _user: User, kind: Kind) -> List<(Text, Listing)> {
  claim every row in result { db.listings.row(row.0) == row.1 and row.1.kind == kind }
  claim every id: Text {
    if db.is_listed(kind, id) {
      any row in result { row.0 == id }
    }
  }

  claim result.all_distinct(row => row.0)

  db.listings.all().to_list().filter(((_, listing)) => listing.kind == kind)
}

pub fn listing(db: State, _user: User, kind: Kind, id: Str) -> Listing {
  if db.listings.get(id) is some(found) and found.kind == kind { return found }
  fail calls.not_found("That {kind.name} isn't on the club's list.")
}

pub fn listing_to_change(db: State, _secretary: Staff, id: Str) -> Listing {
  db.listings.get(id) else fail calls.not_found("That isn't on the club's lists.")
}

// ## An angler's own sessions

// Returns none if the session is someone else's.
pub fn own(user: User, stored: Private<Session>) -> read Session? {
  from stored

  claim (result is not none) == (stored.owner == user.id)

  stored.read(private_rows.read_as(user.id))
}

// Someone else's session gets the same answer as one that doesn't exist.
pub fn session_to_change(db: State, user: User, id: Str) -> Session {
  if db.sessions.get(id) is some(stored) and own(user, stored) is some(session) {
    if session.is_withdrawn {
      fail calls.forbidden("You've already withdrawn that session.")
    }

    return session
  }

  fail calls.not_found("That session isn't in your logbook.")
}

// Each comes with its id.
pub fn own_sessions(db: State, user: User) -> List<(Text, Session)> {
  claim every row in result { saved_by(db, user.id, row.0) == row.1 }
  claim every id: Text {
    if saved_by(db, user.id, id) is not none {
      any row in result { row.0 == id }
    }
  }

  claim result.all_distinct(row => row.0)

  rows = db.sessions.all_with_key(it => it.angler, user.id).to_list()
  prove rows.all_distinct(row => row.0)
  rows.filter_map(((id, stored)) => (id, copy try own(user, stored)))
}

// ## Everyone's sessions at a pond

// They come in two shapes, since a request's memory is limited. A log needs whole sessions, and
// charts need only their figures. The two functions that give them are the only ways to another
// angler's sessions, and each returns none unless the user has unlocked the pond.

pub data PooledSession { angler_id: Text, session: Session }

// All that a chart needs of a session, which leaves out its note.
pub data PooledFigures { angler_id: Text, figures: Figures }

type SessionRow = (Text, Private<Session>)

// A log shows withdrawn sessions too. It takes the period, so that no other day's notes are kept.
pub fn sessions_for_log(
  db: State,
  user: User,
  pond_id: Str,
  period: Period,
) -> List<PooledSession>? {
  claim (result is not none) == has_unlocked(db, user.id, pond_id)

  // Each session that's saved at the pond comes once, even if another is just like it.
  claim if result is some(found) { identical(found, logged_at(db, pond_id, period)) }

  // One pond's report opens no other pond's sessions, and none of this pond's is left out.
  claim if result is some(found) {
    every pooled in found { pooled.session.pond_id == pond_id }
  }

  claim if result is some(found) {
    every id: Text {
      if db.sessions.row(id) is some(stored)
          and pool(stored).session.pond_id == pond_id
          and periods.is_in(pool(stored).session.report.day, period) {
        found.has(pool(stored))
      }
    }
  }

  read_pond(db, user, pond_id, it => period.has(it.session.report.day), (take it) => it)
}

// No chart counts a withdrawn session. It takes no period, so that one reading serves twelve
// months.
pub fn figures_for_charts(db: State, user: User, pond_id: Str) -> List<PooledFigures>? {
  claim (result is not none) == has_unlocked(db, user.id, pond_id)
  claim if result is some(found) {
    identical(found, figures_of_sessions(sessions_at(db, pond_id)))
  }

  read_pond(
    db,
    user,
    pond_id,
    it => not it.session.is_withdrawn,
    (take it) => PooledFigures { angler_id: it.angler_id, figures: it.session.report.figures() },
  )
}

// This opens one session at a time, so only what's kept takes any memory.
fn read_pond<T: Copy + Owned>(
  db: State,
  user: User,
  pond_id: Str,
  is_wanted: pure fn(PooledSession) -> Bool,
  keep: pure fn(take PooledSession) -> T,
) -> List<T>? {
  claim (result is not none) == has_unlocked(db, user.id, pond_id)
  claim if result is some(found) {
    identical(found, sessions_at(db, pond_id).filter(is_wanted).map(it => keep(it)))
  }

  if not is_unlocked(db, user, pond_id) { return none }
  var found = List<T>()
  for at, id in ids_at(db, pond_id) {
    invariant identical(found, sessions_at(db, pond_id)[..at].filter(is_wanted).map(it => keep(it)))

    pooled = pool(db.sessions.get(id) else panic("the index has only saved rows"))
    prove identical(pooled, sessions_at(db, pond_id)[at])
    if is_wanted(pooled) { found.push(keep(pooled)) }
  }

  found
}

// Whether the user has a session there that isn't withdrawn, whatever their role. This reads no
// row, so a locked pond costs nothing, however large it is.
pub fn is_unlocked(db: State, user: User, pond_id: Str) -> Bool {
  claim result == has_unlocked(db, user.id, pond_id)

  db.sessions.count_by(it => it.unlocks, (user.id, pond_id)) > 0
}

// The index misses no row of the pond's, repeats none, and adds none.
fn ids_at(db: State, pond_id: Str) -> List<Text> {
  claim identical(result, saved_at(db, pond_id).map(row => row.0))

  ids = db.sessions.all_with_key(it => it.pond, pond_id).keys()
  prove every id: Text {
    (db.sessions.row(id) is some(stored) and is_at(stored, pond_id))
      == (db.sessions.rows_with(it => it.pond, pond_id).get(id) is not none)
  }

  proof are_saved_ids(db, pond_id, ids)
  ids
}

fn pool(stored: Private<Session>) -> PooledSession {
  // The claims call this too, so only this one would notice a mistake in it.
  claim result.angler_id == stored.owner
    and stored.read(private_rows.read_as(stored.owner)) == result.session

  session = stored.read(private_rows.read_as(stored.owner)) else panic("its owner can read it")
  PooledSession { angler_id: stored.owner, session }
}

// ## What the claims mean

// One item for each saved row at the pond, in the order of their ids. It doesn't use an index.
pub spec fn sessions_at(db: State, pond_id: Str) -> [PooledSession] {
  saved_at(db, pond_id).map(row => pool(row.1))
}

// The same for every pond together.
pub spec fn all_sessions(db: State) -> [PooledSession] {
  db.sessions.entries().map(row => pool(row.1))
}

pub spec fn logged_at(db: State, pond_id: Str, period: Period) -> [PooledSession] {
  sessions_at(db, pond_id).filter(pooled => periods.is_in(pooled.session.report.day, period))
}

pub spec fn counted_at(db: State, pond_id: Str, period: Period) -> [PooledSession] {
  sessions_at(db, pond_id).filter(pooled => counts_in(pooled, period))
}

pub spec fn figures_of_sessions(sessions: [PooledSession]) -> [PooledFigures] {
  sessions
    .filter(it => not it.session.is_withdrawn)
    .map(it => PooledFigures { angler_id: it.angler_id, figures: it.session.report.figures() })
}

pub spec fn counts_in(pooled: PooledSession, period: Period) -> Bool {
  periods.is_in(pooled.session.report.day, period) and not pooled.session.is_withdrawn
}

spec fn saved_at(db: State, pond_id: Str) -> [SessionRow] {
  db.sessions.entries().filter(row => is_at(row.1, pond_id))
}

pub spec fn is_at(stored: Private<Session>, pond_id: Str) -> Bool {
  stored.read(private_rows.read_as(stored.owner))?.pond_id == pond_id
}

pub spec fn has_unlocked(db: State, angler_id: Str, pond_id: Str) -> Bool {
  any id: Text {
    db.sessions.row(id) is some(stored)
      and stored.read(private_rows.read_as(angler_id)) is some(session)
      and session.pond_id == pond_id
      and not session.is_withdrawn
  }
}

// The session with that id, if it's this angler's.
pub spec fn saved_by(db: State, angler_id: Str, id: Str) -> Session? {
  stored = try db.sessions.row(id)
  copy try stored.read(private_rows.read_as(angler_id))
}
