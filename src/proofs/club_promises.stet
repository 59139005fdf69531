part of club_promises

// ## Names and ids
// The chart goes by each bait's name. In a valid State, that's the same as going by its id.

proof fn names_go_by_id(db: State, pond_id: Str, period: Period, bait_id: Text) {
  require db.is_valid() and db.is_listed(:bait, bait_id)
  claim every pooled in counted_at(db, pond_id, period) {
    used_id = pooled.session.report.bait_id
    (bait_name(db, used_id) == bait_name(db, bait_id)) == (used_id == bait_id)
  }

  // Only a bait that's listed is known to have its name to itself.
  baits_are_listed(db, pond_id, period)
}

proof fn baits_are_listed(db: State, pond_id: Str, period: Period) {
  require db.is_valid()
  claim every pooled in counted_at(db, pond_id, period) {
    db.is_listed(:bait, pooled.session.report.bait_id)
  }
}

proof fn sums_go_by_id(db: State, pond_id: Str, period: Period, bait_id: Text, left_out: Text?) {
  require db.is_valid() and db.is_listed(:bait, bait_id)
  claim have_same_sums(db, pond_id, period, bait_id, left_out)

  names_go_by_id(db, pond_id, period, bait_id)
}

proof fn all_sums_go_by_id(db: State, pond_id: Str, period: Period, left_out: Text?) {
  require db.is_valid()
  claim every pooled in counted_at(db, pond_id, period) {
    have_same_sums(db, pond_id, period, pooled.session.report.bait_id, left_out)
  } by {
    sums_go_by_id(db, pond_id, period, pooled.session.report.bait_id, left_out)
  }

  baits_are_listed(db, pond_id, period)
}

spec fn have_same_sums(
  db: State,
  pond_id: Str,
  period: Period,
  bait_id: Text,
  left_out: Text?,
) -> Bool {
  trips = ponds.trips_at(db, pond_id, period)
  sessions = counted_at(db, pond_id, period)
  tally.time_on(trips, bait_name(db, bait_id), left_out) == hours_with(sessions, bait_id, left_out)
    and tally.fish_on(trips, bait_name(db, bait_id), left_out)
      == fish_with(sessions, bait_id, left_out)
}

proof fn count_has_all_hours(
  count: Count,
  db: State,
  pond_id: Str,
  period: Period,
  left_out: Text?,
) {
  require db.is_valid()
    and verdict.is_count_of(count, ponds.trips_at(db, pond_id, period), left_out)
  claim has_all_hours(count, db, pond_id, period, left_out)

  all_sums_go_by_id(db, pond_id, period, left_out)
}

proof fn lead_goes_by_id(db: State, pond_id: Str, period: Period, bait_id: Text, left_out: Text?) {
  require db.is_valid() and db.is_listed(:bait, bait_id)
  claim have_same_lead(db, pond_id, period, bait_id, left_out)

  names_go_by_id(db, pond_id, period, bait_id)
  sums_go_by_id(db, pond_id, period, bait_id, left_out)
  all_sums_go_by_id(db, pond_id, period, left_out)
}

spec fn have_same_lead(
  db: State,
  pond_id: Str,
  period: Period,
  bait_id: Text,
  left_out: Text?,
) -> Bool {
  verdict.leads(ponds.trips_at(db, pond_id, period), bait_name(db, bait_id), left_out)
    == is_on_top(counted_at(db, pond_id, period), bait_id, left_out)
}

proof fn verdict_goes_by_id(
  found: verdict.Verdict,
  db: State,
  pond_id: Str,
  period: Period,
  bait_id: Text,
) {
  require db.is_valid() and db.is_listed(:bait, bait_id)
  require verdict.is_verdict_on(found, ponds.trips_at(db, pond_id, period))
  claim (found == :recommended(bait_name(db, bait_id)))
    == stays_on_top(counted_at(db, pond_id, period), bait_id)

  lead_goes_by_id(db, pond_id, period, bait_id, none)
  prove every pooled in counted_at(db, pond_id, period) {
    have_same_lead(db, pond_id, period, bait_id, pooled.angler_id)
  } by {
    // The same goes for each recount.
    lead_goes_by_id(db, pond_id, period, bait_id, pooled.angler_id)
  }
}

// ## The twelve months

proof fn have_one_verdict(trips: [tally.Trip], one: verdict.Verdict, other: verdict.Verdict) {
  require verdict.is_verdict_on(one, trips) and verdict.is_verdict_on(other, trips)
  claim one == other

  if one is :recommended(bait) | :luck_or_skill(bait) { prove verdict.leads(trips, bait, none) }
  if other is :recommended(bait) | :luck_or_skill(bait) { prove verdict.leads(trips, bait, none) }
}

spec fn is_total_in(total: tally.Tally, sessions: [PooledSession], period: Period) -> Bool {
  total.fish
      == sessions.sum(it => if access.counts_in(it, period) { it.session.report.fish } else { 0 })
    and total.hours.units == sessions.sum(it => if access.counts_in(it, period) {
      it.session.report.hours.units
    } else {
      0
    })
}

proof fn total_goes_by_sessions(total: tally.Tally, db: State, pond_id: Str, period: Period) {
  require tally.is_total_of(total, ponds.trips_at(db, pond_id, period))
  claim is_total_in(total, access.sessions_at(db, pond_id), period)
}

spec fn counts_by_month(pooled: PooledSession, period: Period, last_month: Int) -> Bool {
  access.counts_in(pooled, period) and pooled.session.report.day.month <= last_month
}

proof fn first_months_add_up(
  year: [Summary],
  sessions: [PooledSession],
  period: Period,
  count: Int,
) {
  require period.months.is_empty() and year.size == 12 and 0 <= count <= 12
  require every i in 0..12 {
    is_total_in(year[i].total, sessions, period.for_month(i + 1))
  }

  claim year[..count].sum(month => month.total.fish)
    == sessions.sum(it => if counts_by_month(it, period, count) {
      it.session.report.fish
    } else {
      0
    })

  claim year[..count].sum(month => month.total.hours.units)
    == sessions.sum(it => if counts_by_month(it, period, count) {
      it.session.report.hours.units
    } else {
      0
    })

  if count > 0 { first_months_add_up(year, sessions, period, count - 1) }
}

// ## Other ponds
// Adding up pond by pond is the same as going through the saved sessions once.

spec fn is_among(pond_id: Text, listed: [(Text, state.Listing)]) -> Bool {
  any row in listed { row.0 == pond_id }
}

spec fn is_seen_at(
  pooled: PooledSession,
  db: State,
  angler_id: Str,
  listed: [(Text, state.Listing)],
  period: Period,
) -> Bool {
  is_among(pooled.session.pond_id, listed)
    and access.has_unlocked(db, angler_id, pooled.session.pond_id)
    and access.counts_in(pooled, period)
}

spec fn seen_at(
  db: State,
  angler_id: Str,
  listed: [(Text, state.Listing)],
  period: Period,
) -> [PooledSession] {
  access.all_sessions(db).filter(it => is_seen_at(it, db, angler_id, listed, period))
}

proof fn other_ponds_miss_nothing(db: State, angler_id: Str, pond_id: Str, period: Period) {
  require db.is_valid()
  claim identical(
    seen_at(db, angler_id, ponds.other_ponds(db, pond_id), period),
    counted_elsewhere(db, angler_id, pond_id, period),
  )

  prove every it in access.all_sessions(db) { db.is_listed(:pond, it.session.pond_id) }
  prove every it in access.all_sessions(db) {
    is_among(it.session.pond_id, ponds.other_ponds(db, pond_id)) == (it.session.pond_id != pond_id)
  }
}

proof fn first_ponds_add_up(
  db: State,
  angler_id: Str,
  listed: [(Text, state.Listing)],
  period: Period,
  bait_id: Text,
  count: Int,
) {
  require db.is_valid() and db.is_listed(:bait, bait_id)
  require listed.all_distinct(row => row.0) and 0 <= count <= listed.size
  claim listed[..count].sum(
    row => tally.fish_on(
      ponds.trips_seen(db, angler_id, row.0, period),
      bait_name(db, bait_id),
      none,
    )
  ) == fish_with(seen_at(db, angler_id, listed[..count], period), bait_id, none)
  claim listed[..count].sum(
    row => tally.time_on(
      ponds.trips_seen(db, angler_id, row.0, period),
      bait_name(db, bait_id),
      none,
    )
  ) == hours_with(seen_at(db, angler_id, listed[..count], period), bait_id, none)

  if count > 0 {
    first_ponds_add_up(db, angler_id, listed, period, bait_id, count - 1)
    next_id = listed[count - 1].0
    sums_go_by_id(db, next_id, period, bait_id, none)
    prove not is_among(next_id, listed[..count - 1])
    prove every id: Text {
      is_among(id, listed[..count]) == (id == next_id or is_among(id, listed[..count - 1]))
    }

    one_more_pond(db, angler_id, listed[..count - 1], listed[..count], next_id, period, bait_id)
  }
}

proof fn one_more_pond(
  db: State,
  angler_id: Str,
  fewer: [(Text, state.Listing)],
  more: [(Text, state.Listing)],
  next_id: Text,
  period: Period,
  bait_id: Text,
) {
  require not is_among(next_id, fewer)
  require every id: Text { is_among(id, more) == (id == next_id or is_among(id, fewer)) }

  spec (before, after) =
    (seen_at(db, angler_id, fewer, period), seen_at(db, angler_id, more, period))
  spec added = counted_at(db, next_id, period)
  spec is_unlocked = access.has_unlocked(db, angler_id, next_id)
  claim fish_with(after, bait_id, none)
    == fish_with(before, bait_id, none)
      + if is_unlocked { fish_with(added, bait_id, none) } else { 0 }
  claim hours_with(after, bait_id, none)
    == hours_with(before, bait_id, none)
      + if is_unlocked { hours_with(added, bait_id, none) } else { 0 }

  if is_unlocked {
    counted_among_all(db, next_id, period)
    prove every it in access.all_sessions(db) {
      is_among(it.session.pond_id, more)
        == (it.session.pond_id == next_id or is_among(it.session.pond_id, fewer))
    }

    parts_add_up(
      access.all_sessions(db),
      it => is_seen_at(it, db, angler_id, more, period),
      it => is_seen_at(it, db, angler_id, fewer, period),
      it => it.session.pond_id == next_id and access.counts_in(it, period),
      bait_id,
    )
  } else {
    filter_same(
      access.all_sessions(db),
      it => is_seen_at(it, db, angler_id, more, period),
      it => is_seen_at(it, db, angler_id, fewer, period),
    )
  }
}

proof fn counted_among_all(db: State, pond_id: Text, period: Period) {
  spec sessions = access.all_sessions(db)
  claim identical(
    counted_at(db, pond_id, period),
    sessions.filter(it => it.session.pond_id == pond_id and access.counts_in(it, period)),
  )

  prove identical(
    access.sessions_at(db, pond_id),
    sessions.filter(it => it.session.pond_id == pond_id),
  )
  two_filters_are_one(
    sessions,
    it => it.session.pond_id == pond_id,
    it => access.counts_in(it, period),
  )
}

proof fn two_filters_are_one(
  sessions: [PooledSession],
  first: fn(PooledSession) -> Bool,
  second: fn(PooledSession) -> Bool,
) {
  claim identical(
    sessions.filter(first).filter(second),
    sessions.filter(it => first(it) and second(it)),
  )

  if sessions.size > 0 {
    two_filters_are_one(sessions[..sessions.size - 1], first, second)
  }
}

proof fn parts_add_up(
  sessions: [PooledSession],
  whole: fn(PooledSession) -> Bool,
  one: fn(PooledSession) -> Bool,
  other: fn(PooledSession) -> Bool,
  bait_id: Text,
) {
  require every it in sessions {
    whole(it) == (one(it) or other(it)) and not (one(it) and other(it))
  }

  claim fish_with(sessions.filter(whole), bait_id, none)
    == fish_with(sessions.filter(one), bait_id, none)
      + fish_with(sessions.filter(other), bait_id, none)
  claim hours_with(sessions.filter(whole), bait_id, none)
    == hours_with(sessions.filter(one), bait_id, none)
      + hours_with(sessions.filter(other), bait_id, none)

  if sessions.size > 0 {
    parts_add_up(sessions[..sessions.size - 1], whole, one, other, bait_id)
  }
}
