part of access

// Two lists that have the same rows, in the order of their ids, are the same list.
proof fn are_saved_rows(db: State, pond_id: Str, rows: [SessionRow]) {
  require rows.strictly_sorted((a, b) => a.0 < b.0)
  require are_all_at(db, pond_id, rows)
  require miss_none_at(db, pond_id, rows)
  claim identical(rows, saved_at(db, pond_id))

  same_members_sorted(rows, saved_at(db, pond_id), (a, b) => a.0 < b.0)
}

proof fn are_saved_ids(db: State, pond_id: Str, ids: [Text]) {
  require ids.strictly_sorted((a, b) => a < b)
  require every id in ids {
    db.sessions.row(id) is some(stored) and is_at(stored, pond_id)
  }

  require every id: Text {
    if db.sessions.row(id) is some(stored) and is_at(stored, pond_id) { ids.has(id) }
  }

  claim identical(ids, saved_at(db, pond_id).map(row => row.0))

  spec saved = saved_at(db, pond_id)
  prove saved.strictly_sorted((a, b) => a.0 < b.0)
  prove miss_none_at(db, pond_id, saved)
  prove are_all_at(db, pond_id, saved)
  same_members_sorted(ids, saved.map(row => row.0), (a, b) => a < b)
}

pub proof fn same_rows_give_same_sessions(db: State, other: State, pond_id: Str) {
  require keeps_rows_at(db, other, pond_id) and keeps_rows_at(other, db, pond_id)
  claim identical(sessions_at(db, pond_id), sessions_at(other, pond_id))

  are_saved_rows(other, pond_id, saved_at(db, pond_id))
}

pub spec fn keeps_rows_at(db: State, other: State, pond_id: Str) -> Bool {
  every id: Text {
    if db.sessions.row(id) is some(stored) and is_at(stored, pond_id) {
      identical(other.sessions.row(id), some(stored))
    }
  }
}

spec fn are_all_at(db: State, pond_id: Str, rows: [SessionRow]) -> Bool {
  every row in rows {
    identical(db.sessions.row(row.0), some(row.1)) and is_at(row.1, pond_id)
  }
}

spec fn miss_none_at(db: State, pond_id: Str, rows: [SessionRow]) -> Bool {
  every id: Text {
    if db.sessions.row(id) is some(stored) and is_at(stored, pond_id) { rows.has((id, stored)) }
  }
}
