part of ponds

// A pond with no bar for the bait has no fish or hours on it to add.
proof fn bars_add_up(
  line: Elsewhere?,
  charts: [Map<Text, Tally>],
  db: State,
  angler_id: Str,
  ponds: [(Text, state.Listing)],
  period: Period,
  bait: Text,
) {
  require is_sum_of(line, charts, bait) and charts.size == ponds.size
  require every i in 0..ponds.size {
    tally.are_tallies_of(charts[i], trips_seen(db, angler_id, ponds[i].0, period), none)
  }

  claim is_line_of(line, db, angler_id, ponds, period, bait)

  prove every i in 0..ponds.size {
    is_bar_of(charts[i], trips_seen(db, angler_id, ponds[i].0, period), bait)
  } by {
    gives_bar(charts[i], trips_seen(db, angler_id, ponds[i].0, period), bait)
  }
}

proof fn gives_bar(bars: Map<Text, Tally>, trips: [Trip], bait: Text) {
  require tally.are_tallies_of(bars, trips, none)
  claim is_bar_of(bars, trips, bait)
}

spec fn is_bar_of(bars: Map<Text, Tally>, trips: [Trip], bait: Text) -> Bool {
  bars.has(bait) == trips.any(trip => trip.bait == bait)
    and (bars.get(bait)?.fish else 0) == tally.fish_on(trips, bait, none)
    and (bars.get(bait)?.hours.units else 0) == tally.time_on(trips, bait, none)
}

// A chart's code only has each session's figures, and its claims speak of the saved sessions.
proof fn both_shapes_give_the_same_trips(db: State, sessions: [PooledSession], period: Period) {
  claim identical(
    trips_of_figures(db, access.figures_of_sessions(sessions), period),
    trips_of_sessions(db, sessions, period),
  )

  if sessions.size > 0 {
    both_shapes_give_the_same_trips(db, sessions[..sessions.size - 1], period)
  }
}
