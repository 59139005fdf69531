// Tells an open screen when to ask for its ponds again, without reading any of their sessions.
import server/backend { User }
import ./access
import ./account
import ./state { State }

// It changes with anything that the ponds' screens show this angler. `ponds` has an item for each
// pond, which is none while that's locked.
pub data Revision { name: Text, role: Int, lists: Int, ponds: List<Int?> }

export query current(user: User, db: State) -> Revision {
  Revision {
    name: account.name_of(db, user.id),
    role: user.role,
    lists: db.lists_revision,
    ponds: access.listings(db, user, :pond).map(row => of_pond(db, user, row.0)),
  }
}

fn of_pond(db: State, user: User, pond_id: Str) -> Int? {
  if not access.is_unlocked(db, user, pond_id) { return none }
  db.pond_revisions.get(pond_id) else 0
}
