// What the claims in ponds.stet and its parts mean. None of this runs, and it calls none of that
// code.
part of ponds

// ## Charts and cards

pub spec fn is_chart_of(chart: Chart, db: State, pond_id: Str, period: Period) -> Bool {
  trips = trips_at(db, pond_id, period)
  verdict.is_analysis_of(chart.analysis, trips)
    and are_names_of(chart.angler_names, db, trips)
    and chart.session_count == trips.size
    and tally.is_total_of(chart.total, trips)
}

spec fn sums_up_its_pond(card: PondCard, db: State, angler_id: Str, period: Period) -> Bool {
  (card.summary is not none) == access.has_unlocked(db, angler_id, card.listing.id)
    and if card.summary is some(summary) { is_summary_of(summary, db, card.listing.id, period) }
}

spec fn is_summary_of(summary: Summary, db: State, pond_id: Str, period: Period) -> Bool {
  sums_up(summary, db, trips_at(db, pond_id, period))
}

spec fn sums_up(summary: Summary, db: State, trips: [Trip]) -> Bool {
  verdict.is_verdict_on(summary.verdict, trips)
    and tally.is_total_of(summary.total, trips)
    and has_counts_of(summary, db, trips)
}

spec fn has_counts_of(summary: Summary, db: State, trips: [Trip]) -> Bool {
  opaque
  verdict.is_count_of(summary.everyone, trips, none)
    and summary.session_count == trips.size
    and any names: Map<Text, Text> {
      are_names_of(names, db, trips) and summary.angler_count == names.size
    }
}

spec fn are_names_of(names: Map<Text, Text>, db: State, trips: [Trip]) -> Bool {
  (every trip in trips { names.get(trip.angler) == angler_name(db, trip.angler) })
    and every id, _ in names {
      any trip in trips { trip.angler == id }
    }
}

pub spec fn is_year_of(year: [Summary], db: State, pond_id: Str, period: Period) -> Bool {
  year.size == 12
    and every i in 0..12 { is_summary_of(year[i], db, pond_id, period.for_month(i + 1)) }
}

spec fn is_on_first_screen(db: State, angler_id: Str, pond_id: Str) -> Bool {
  db.listings.row(pond_id) is some(saved)
    and saved.kind == :pond
    and (not saved.is_retired or access.has_unlocked(db, angler_id, pond_id))
}

spec fn is_as_listed(listing: Listing, db: State) -> Bool {
  db.listings.row(listing.id) is some(saved)
    and saved.kind == :pond
    and listing.details.name == saved.name
    and listing.details.note == saved.note
    and listing.is_retired == saved.is_retired
}

// ## Logs

spec fn is_log_of(log: [LoggedSession], db: State, pond_id: Str, period: Period) -> Bool {
  sessions = access.logged_at(db, pond_id, period)
  log.size == sessions.size and every i in 0..log.size {
    log[log.size - 1 - i].number == i + 1 and shows(log[log.size - 1 - i], db, sessions[i])
  }
}

spec fn shows(logged: LoggedSession, db: State, pooled: PooledSession) -> Bool {
  report = pooled.session.report
  logged.angler == angler_name(db, pooled.angler_id)
    and logged.bait == bait_name(db, report.bait_id)
    and logged.day == report.day
    and logged.hours == report.hours
    and logged.fish == report.fish
    and logged.note == report.note
    and logged.is_corrected == pooled.session.is_corrected
    and logged.is_withdrawn == pooled.session.is_withdrawn
    and (not logged.is_withdrawn or logged.note == "")
    and shows_first(logged.first, db, pooled.session)
}

spec fn shows_first(shown: FirstReported, db: State, session: Session) -> Bool {
  (first, present) = (session.first_figures(), session.report)
  (shown.day is none) == (first.day == present.day)
    and (shown.bait is none) == (first.bait_id == present.bait_id)
    and (shown.hours is none) == (first.hours == present.hours)
    and (shown.fish is none) == (first.fish == present.fish)
    and (shown.day is none or shown.day == first.day)
    and (shown.bait is none or shown.bait == bait_name(db, first.bait_id))
    and (shown.hours is none or shown.hours == first.hours)
    and (shown.fish is none or shown.fish == first.fish)
}

// ## "Elsewhere" lines

// Every listed pond but that one, retired or not.
pub spec fn other_ponds(db: State, pond_id: Str) -> [(Text, state.Listing)] {
  claim result.all_distinct(row => row.0)

  db.listings.entries().filter(row => row.1.kind == :pond).filter(row => row.0 != pond_id)
}

pub spec fn trips_seen(db: State, angler_id: Str, pond_id: Str, period: Period) -> [Trip] {
  if access.has_unlocked(db, angler_id, pond_id) { trips_at(db, pond_id, period) } else { [] }
}

pub spec fn is_line_of(
  line: Elsewhere?,
  db: State,
  angler_id: Str,
  ponds: [(Text, state.Listing)],
  period: Period,
  bait: Text,
) -> Bool {
  sum = line else Elsewhere {}
  (line is none) == (sum.pond_count == 0)
    and sum.pond_count
      == ponds.count(row => trips_seen(db, angler_id, row.0, period).any(trip => trip.bait == bait))
    and sum.tally.fish
      == ponds.sum(row => tally.fish_on(trips_seen(db, angler_id, row.0, period), bait, none))
    and sum.tally.hours.units
      == ponds.sum(row => tally.time_on(trips_seen(db, angler_id, row.0, period), bait, none))
}

spec fn is_sum_of(line: Elsewhere?, charts: [Map<Text, Tally>], bait: Text) -> Bool {
  sum = line else Elsewhere {}
  (line is none) == (sum.pond_count == 0)
    and sum.pond_count == charts.count(bars => bars.has(bait))
    and sum.tally.fish == charts.sum(bars => bars.get(bait)?.fish else 0)
    and sum.tally.hours.units == charts.sum(bars => bars.get(bait)?.hours.units else 0)
}

// ## Trips, from whole sessions
// The queries' claims speak of these, since they're what's saved.

pub spec fn trips_at(db: State, pond_id: Str, period: Period) -> [Trip] {
  trips_of_sessions(db, access.sessions_at(db, pond_id), period)
}

spec fn trips_of_sessions(db: State, sessions: [PooledSession], period: Period) -> [Trip] {
  sessions.filter(it => access.counts_in(it, period)).map(it => trip_of_session(db, it))
}

spec fn trip_of_session(db: State, pooled: PooledSession) -> Trip {
  Trip {
    angler: pooled.angler_id,
    bait: bait_name(db, pooled.session.report.bait_id),
    hours: pooled.session.report.hours,
    fish: pooled.session.report.fish,
  }
}

spec fn sessions_have_listed_baits(sessions: [PooledSession], db: State) -> Bool {
  every pooled in sessions {
    db.is_listed(:bait, pooled.session.report.bait_id)
      and db.is_listed(:bait, pooled.session.first_figures().bait_id)
  }
}

// ## Trips, from figures alone
// A chart's helpers are given only figures, and none of a withdrawn session, so their claims speak
// of these. `both_shapes_give_the_same_trips` joins them to those above.

spec fn trips_of_figures(db: State, figures: [PooledFigures], period: Period) -> [Trip] {
  figures.filter(it => periods.is_in(it.figures.day, period)).map(it => trip_of_figures(db, it))
}

spec fn trip_of_figures(db: State, pooled: PooledFigures) -> Trip {
  Trip {
    angler: pooled.angler_id,
    bait: bait_name(db, pooled.figures.bait_id),
    hours: pooled.figures.hours,
    fish: pooled.figures.fish,
  }
}

spec fn figures_have_listed_baits(figures: [PooledFigures], db: State) -> Bool {
  every pooled in figures { db.is_listed(:bait, pooled.figures.bait_id) }
}

// ## Names

pub spec fn bait_name(db: State, id: Str) -> Text { db.listings.row(id)?.name else "" }

spec fn angler_name(db: State, id: Str) -> Text { db.names.row(id) else "" }
