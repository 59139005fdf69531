part of privacy

spec fn looks_the_same(db: State, other: State, user: User, pond_id: Str, period: Period) -> Bool {
  has_unlocked(db, user.id, pond_id) == has_unlocked(other, user.id, pond_id)
    and if has_unlocked(db, user.id, pond_id) {
      identical(access.sessions_at(db, pond_id), access.sessions_at(other, pond_id))
        and identical(ponds.trips_at(db, pond_id, period), ponds.trips_at(other, pond_id, period))
    }
}

proof fn sees_the_same(
  db: State,
  other: State,
  user: User,
  locked_id: Str,
  asked_id: Str,
  period: Period,
) {
  require differ_only_at_locked_pond(db, other, user, locked_id)
  claim looks_the_same(db, other, user, asked_id, period)

  if asked_id != locked_id { access.same_rows_give_same_sessions(db, other, asked_id) }
}

proof fn same_card(
  db: State,
  other: State,
  user: User,
  locked_id: Str,
  id: Str,
  saved: state.Listing,
  period: Period,
) {
  require differ_only_at_locked_pond(db, other, user, locked_id)
  claim if ponds.card_of(db, user, id, saved, period) returns card
      and ponds.card_of(other, user, id, saved, period) returns other_card {
    identical(card, other_card)
  }

  sees_the_same(db, other, user, locked_id, id, period)
}

proof fn same_bars(db: State, other: State, user: User, locked_id: Str, id: Str, period: Period) {
  require differ_only_at_locked_pond(db, other, user, locked_id)
  claim if ponds.bars_at(db, user, id, period) returns bars
      and ponds.bars_at(other, user, id, period) returns other_bars {
    identical(bars, other_bars)
  }

  sees_the_same(db, other, user, locked_id, id, period)
}
