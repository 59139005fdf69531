part of club_promises

// ## Names and ids
// The chart goes by each bait's name. In a valid State, that's the same as going by its id.

proof fn names_go_by_id(db: State, pond_id: Str, period: Period, bait_id: Text) {
  require db.is_valid() and db.is_listed(:bait, bait_id)
  claim every pooled in counted_at(db, pond_id, period) {
    used_id = pooled.session.report.bait_id
    (bait_name(db, used_id) == bait_name(db, bait_id)) == (used_id == bait_id)
  }

  // Only a bait that's listed is known to have its name to itself.
  baits_are_listed(db, pond_id, period)
}

proof fn baits_are_listed(db: State, pond_id: Str, period: Period) {
  require db.is_valid()
  claim every pooled in counted_at(db, pond_id, period) {
    db.is_listed(:bait, pooled.session.report.bait_id)
  }
}

proof fn sums_go_by_id(db: State, pond_id: Str, period: Period, bait_id: Text, left_out: Text?) {
  require db.is_valid() and db.is_listed(:bait, bait_id)
  claim have_same_sums(db, pond_id, period, bait_id, left_out)

  names_go_by_id(db, pond_id, period, bait_id)
}

proof fn all_sums_go_by_id(db: State, pond_id: Str, period: Period, left_out: Text?) {
  require db.is_valid()
  claim every pooled in counted_at(db, pond_id, period) {
    have_same_sums(db, pond_id, period, pooled.session.report.bait_id, left_out)
  } by {
    sums_go_by_id(db, pond_id, period, pooled.session.report.bait_id, left_out)
  }

  baits_are_listed(db, pond_id, period)
}

spec fn have_same_sums(
  db: State,
  pond_id: Str,
  period: Period,
  bait_id: Text,
  left_out: Text?,
) -> Bool {
  trips = ponds.trips_at(db, pond_id, period)
  sessions = counted_at(db, pond_id, period)
  tally.time_on(trips, bait_name(db, bait_id), left_out) == hours_with(sessions, bait_id, left_out)
    and tally.fish_on(trips, bait_name(db, bait_id), left_out)
      == fish_with(sessions, bait_id, left_out)
}

proof fn count_has_all_hours(
  count: Count,
  db: State,
  pond_id: Str,
  period: Period,
  left_out: Text?,
) {
  require db.is_valid()
    and verdict.is_count_of(count, ponds.trips_at(db, pond_id, period), left_out)
  claim has_all_hours(count, db, pond_id, period, left_out)

  all_sums_go_by_id(db, pond_id, period, left_out)
}

proof fn lead_goes_by_id(db: State, pond_id: Str, period: Period, bait_id: Text, left_out: Text?) {
  require db.is_valid() and db.is_listed(:bait, bait_id)
  claim have_same_lead(db, pond_id, period, bait_id, left_out)

  names_go_by_id(db, pond_id, period, bait_id)
  sums_go_by_id(db, pond_id, period, bait_id, left_out)
  all_sums_go_by_id(db, pond_id, period, left_out)
}

spec fn have_same_lead(
  db: State,
  pond_id: Str,
  period: Period,
  bait_id: Text,
  left_out: Text?,
) -> Bool {
  verdict.leads(ponds.trips_at(db, pond_id, period), bait_name(db, bait_id), left_out)
    == is_on_top(counted_at(db, pond_id, period), bait_id, left_out)
}

proof fn verdict_goes_by_id(
  found: verdict.Verdict,
  db: State,
  pond_id: Str,
  period: Period,
  bait_id: Text,
) {
  require db.is_valid() and db.is_listed(:bait, bait_id)
  require verdict.is_verdict_on(found, ponds.trips_at(db, pond_id, period))
  claim (found == :recommended(bait_name(db, bait_id)))
    == stays_on_top(counted_at(db, pond_id, period), bait_id)

  lead_goes_by_id(db, pond_id, period, bait_id, none)
  prove every pooled in counted_at(db, pond_id, period) {
    have_same_lead(db, pond_id, period, bait_id, pooled.angler_id)
  } by {
    // The same goes for each recount.
    lead_goes_by_id(db, pond_id, period, bait_id, pooled.angler_id)
  }
}

// ## The twelve months

proof fn have_one_verdict(trips: [tally.Trip], one: verdict.Verdict, other: verdict.Verdict) {
  require verdict.is_verdict_on(one, trips) and verdict.is_verdict_on(other, trips)
  claim one == other

  if one is :recommended(bait) | :luck_or_skill(bait) { prove verdict.leads(trips, bait, none) }
  if other is :recommended(bait) | :luck_or_skill(bait) { prove verdict.leads(trips, bait, none) }
}

spec fn is_total_in(total: tally.Tally, sessions: [PooledSession], period: Period) -> Bool {
  total.fish
      == sessions.sum(it => if access.counts_in(it, period) { it.session.report.fish } else { 0 })
    and total.hours.units == sessions.sum(it => if access.counts_in(it, period) {
      it.session.report.hours.units
    } else {
      0
    })
}

proof fn total_goes_by_sessions(total: tally.Tally, db: State, pond_id: Str, period: Period) {
  require tally.is_total_of(total, ponds.trips_at(db, pond_id, period))
  claim is_total_in(total, access.sessions_at(db, pond_id), period)
}

spec fn counts_by_month(pooled: PooledSession, period: Period, last_month: Int) -> Bool {
  access.counts_in(pooled, period) and pooled.session.report.day.month <= last_month
}

proof fn first_months_add_up(
  year: [Summary],
  sessions: [PooledSession],
  period: Period,
  count: Int,
) {
  require period.months.is_empty() and year.size == 12 and 0 <= count <= 12
  require every i in 0..12 {
    is_total_in(year[i].total, sessions, period.for_month(i + 1))
  }

  claim year[..count].sum(month => month.total.fish)
    == sessions.sum(it => if counts_by_month(it, period, count) {
      it.session.report.fish
    } else {
      0
    })

  claim year[..count].sum(month => month.total.hours.units)
    == sessions.sum(it => if counts_by_month(it, period, count) {
      it.session.report.hours.units
    } else {
      0
    })

  if count > 0 { first_months_add_up(year, sessions, period, count - 1) }
}
