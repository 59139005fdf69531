// The brief's rules, proved of what the queries return. They speak only of the saved sessions and
// their ids, so they'd fail if two baits or two anglers were taken for one. None of this runs.
part proofs/club_promises

import time
import server/backend { User }
import ./access { PooledSession, counted_at }
import ./periods { Period }
import ./ponds { Chart, Elsewhere, Summary, bait_name }
import ./state { State }
import ./tally
import ./verdict { Count }

// Every session in the period that isn't withdrawn has a bar for its bait, with the hours of all
// such sessions. That's so with everyone counted, and again with each angler left out.
pub proof fn empty_sessions_add_their_hours(
  user: User,
  db: State,
  pond_id: Text,
  period: Period,
  chart: Chart,
) {
  require db.is_valid()
  require ponds.one(user, db, pond_id, period) returns pond and identical(pond.chart, some(chart))
  claim has_all_hours(chart.analysis.everyone, db, pond_id, period, none)
  claim every recount in chart.analysis.recounts {
    has_all_hours(recount.count, db, pond_id, period, recount.left_out)
  } by {
    count_has_all_hours(recount.count, db, pond_id, period, recount.left_out)
  }

  // Everyone's count is one that leaves nobody out.
  count_has_all_hours(chart.analysis.everyone, db, pond_id, period, none)
}

// A bait is recommended for a period exactly when it leads outright there, and still does whoever
// is left out.
pub proof fn no_recommendation_rests_on_one_angler(
  user: User,
  db: State,
  pond_id: Text,
  period: Period,
  chart: Chart,
  bait_id: Text,
) {
  require db.is_valid() and db.is_listed(:bait, bait_id)
  require ponds.one(user, db, pond_id, period) returns pond and identical(pond.chart, some(chart))
  claim (chart.analysis.verdict == :recommended(bait_name(db, bait_id)))
    == stays_on_top(counted_at(db, pond_id, period), bait_id)

  verdict_goes_by_id(chart.analysis.verdict, db, pond_id, period, bait_id)
}

pub proof fn a_card_has_its_charts_verdict(user: User, db: State, pond_id: Text, period: Period) {
  claim if ponds.cards(user, db, period) returns cards
      and ponds.one(user, db, pond_id, period) returns pond {
    every card in cards {
      if card.listing.id == pond_id { card.summary?.verdict == pond.chart?.analysis.verdict }
    }
  }
}

// Each month at a glance has the verdict of that month's chart.
pub proof fn a_month_has_its_charts_verdict(
  user: User,
  db: State,
  pond_id: Text,
  period: Period,
  month: time.Month,
  chart: Chart,
  year: List<Summary>,
) {
  require ponds.one(user, db, pond_id, period.for_month(month)) returns pond
    and identical(pond.chart, some(chart))
  require ponds.year(user, db, pond_id, period) returns months and identical(months, year)
  claim year.size == 12 and year[month - 1].verdict == chart.analysis.verdict

  trips = ponds.trips_at(db, pond_id, period.for_month(month))
  have_one_verdict(trips, year[month - 1].verdict, chart.analysis.verdict)
}

// No session is in two months, or in none. That's so within any first and last day.
pub proof fn months_add_up_to_the_whole(
  user: User,
  db: State,
  pond_id: Text,
  period: Period,
  chart: Chart,
  year: List<Summary>,
) {
  require period.months.is_empty()
  require ponds.one(user, db, pond_id, period) returns pond and identical(pond.chart, some(chart))
  require ponds.year(user, db, pond_id, period) returns months and identical(months, year)
  claim year.sum(month => month.total.fish) == chart.total.fish
  claim year.sum(month => month.total.hours.units) == chart.total.hours.units

  sessions = access.sessions_at(db, pond_id)
  total_goes_by_sessions(chart.total, db, pond_id, period)
  prove every i in 0..12 {
    is_total_in(year[i].total, sessions, period.for_month(i + 1))
  } by {
    total_goes_by_sessions(year[i].total, db, pond_id, period.for_month(i + 1))
  }

  first_months_add_up(year, sessions, period, 12)
}

// A bait's line counts no session twice, none from the pond on the screen, and none from a locked
// pond. It misses no other.
pub proof fn a_line_counts_each_session_elsewhere_once(
  user: User,
  db: State,
  pond_id: Text,
  period: Period,
  bait_id: Text,
  line: Elsewhere,
) {
  require db.is_valid() and db.is_listed(:bait, bait_id)
  require ponds.elsewhere(user, db, pond_id, period) returns lines
    and line == (lines.get(bait_name(db, bait_id)) else Elsewhere {})
  claim line.tally.fish == fish_with(counted_elsewhere(db, user.id, pond_id, period), bait_id, none)
  claim line.tally.hours.units
    == hours_with(counted_elsewhere(db, user.id, pond_id, period), bait_id, none)

  others = ponds.other_ponds(db, pond_id)
  first_ponds_add_up(db, user.id, others, period, bait_id, others.size)
  other_ponds_miss_nothing(db, user.id, pond_id, period)
}

// A chart has the bars, the recounts, the verdict and the totals. The two States may have any
// sessions at all at other ponds.
pub proof fn other_ponds_never_change_a_chart(
  user: User,
  db: State,
  other: State,
  pond_id: Text,
  period: Period,
) {
  require identical(db.names, other.names) and identical(db.listings, other.listings)
  require access.keeps_rows_at(db, other, pond_id) and access.keeps_rows_at(other, db, pond_id)
  claim if ponds.one(user, db, pond_id, period) returns pond
      and ponds.one(user, other, pond_id, period) returns other_pond {
    identical(pond.chart, other_pond.chart)
  }

  access.same_rows_give_same_sessions(db, other, pond_id)
  prove identical(ponds.trips_at(db, pond_id, period), ponds.trips_at(other, pond_id, period))
}

// ## What the claims mean

// This goes through the saved sessions once, and not pond by pond.
spec fn counted_elsewhere(
  db: State,
  angler_id: Str,
  pond_id: Str,
  period: Period,
) -> [PooledSession] {
  access.all_sessions(db).filter(it => {
    it.session.pond_id != pond_id
      and access.has_unlocked(db, angler_id, it.session.pond_id)
      and access.counts_in(it, period)
  })
}

spec fn has_all_hours(
  count: Count,
  db: State,
  pond_id: Str,
  period: Period,
  left_out: Text?,
) -> Bool {
  sessions = counted_at(db, pond_id, period)
  every pooled in sessions {
    bait_id = pooled.session.report.bait_id
    left_out == pooled.angler_id
      or (count.tallies.get(bait_name(db, bait_id)) is some(bar)
        and bar.hours.units == hours_with(sessions, bait_id, left_out)
        and bar.fish == fish_with(sessions, bait_id, left_out))
  }
}

spec fn stays_on_top(sessions: [PooledSession], bait_id: Text) -> Bool {
  is_on_top(sessions, bait_id, none)
    and every pooled in sessions { is_on_top(sessions, bait_id, pooled.angler_id) }
}

spec fn is_on_top(sessions: [PooledSession], bait_id: Text, left_out: Text?) -> Bool {
  fish_with(sessions, bait_id, left_out) > 0 and every pooled in sessions {
    rival_id = pooled.session.report.bait_id
    if rival_id != bait_id and left_out != pooled.angler_id {
      fish_with(sessions, bait_id, left_out) * hours_with(sessions, rival_id, left_out)
        > fish_with(sessions, rival_id, left_out) * hours_with(sessions, bait_id, left_out)
    }
  }
}

// In hundredths of an hour. It doesn't look at the fish.
spec fn hours_with(sessions: [PooledSession], bait_id: Text, left_out: Text?) -> Int {
  sessions.sum(it => if is_counted(it, bait_id, left_out) {
    it.session.report.hours.units
  } else {
    0
  })
}

spec fn fish_with(sessions: [PooledSession], bait_id: Text, left_out: Text?) -> Int {
  sessions.sum(it => if is_counted(it, bait_id, left_out) { it.session.report.fish } else { 0 })
}

spec fn is_counted(pooled: PooledSession, bait_id: Text, left_out: Text?) -> Bool {
  pooled.session.report.bait_id == bait_id and left_out != pooled.angler_id
}
