// A pond's chart, and its summary for a card or a month. They're made from the sessions' figures.
part of ponds

// `chart` is none unless the user has a session that counts at the pond, in any period.
// `all_time` is there to compare with, so it's none if the chart is itself of all time.
pub data Pond { listing: Listing, chart: Chart?, all_time: Summary? }

// The analysis knows each bait by its name, and each angler by their id.
pub data Chart {
  analysis: Analysis,
  angler_names: Map<Text, Text>,
  session_count: Int,
  total: Tally,
}

// The same for a card or a month, which has no use for the recounts.
pub data Summary {
  verdict: Verdict,
  everyone: Count,
  angler_count: Int,
  session_count: Int,
  total: Tally,
}

fn chart_of(db: State, user: User, pond_id: Str, period: Period) -> Chart? {
  claim if succeeds {
    (result is not none) == access.has_unlocked(db, user.id, pond_id)
  }

  claim if succeeds and result is some(chart) { is_chart_of(chart, db, pond_id, period) }
  claim if db.is_valid() { succeeds }

  // Nothing else in the State goes into it, not even into the order of its baits or anglers.
  claim if succeeds and result is some(chart) {
    any trips: List<Trip> {
      identical(trips, trips_at(db, pond_id, period))
        and identical(chart, chart_from(trips, db.names))
    }
  }

  trips = trips_in(db, user, try access.figures_for_charts(db, user, pond_id), period)
  proof both_shapes_give_the_same_trips(db, access.sessions_at(db, pond_id), period)
  prove identical(trips, trips_at(db, pond_id, period))
  chart_from(trips, db.names)
}

// This isn't given the State, so it can't see another pond's sessions.
fn chart_from(trips: [Trip], names: store.Table<Text, UserName>) -> Chart {
  Chart {
    analysis: verdict.analyze(trips),
    angler_names: Map.of(trips, trip => (trip.angler, Text(names.get(trip.angler) else ""))),
    session_count: trips.size,
    total: tally.total_of(trips),
  }
}

fn summarize(chart: Chart) -> Summary {
  Summary {
    verdict: chart.analysis.verdict,
    everyone: chart.analysis.everyone,
    angler_count: chart.angler_names.size,
    session_count: chart.session_count,
    total: chart.total,
  }
}

fn summary_in(db: State, user: User, figures: [PooledFigures], period: Period) -> Summary {
  claim if figures_have_listed_baits(figures, db) { succeeds }
  claim if succeeds { sums_up(result, db, trips_of_figures(db, figures, period)) }

  summarize(chart_from(trips_in(db, user, figures, period), db.names))
}

// ## Cards

// `summary` is none while the pond is locked.
pub data PondCard { listing: Listing, summary: Summary? }

pub fn card_of(db: State, user: User, id: Str, saved: state.Listing, period: Period) -> PondCard {
  claim if db.is_valid() { succeeds }
  claim if succeeds {
    result.listing == Listing(id, saved) and sums_up_its_pond(result, db, user.id, period)
  }

  PondCard { listing: Listing(id, saved), summary: chart_of(db, user, id, period).map(summarize) }
}

fn for_first_screen(take found: List<PondCard>) -> List<PondCard> {
  found.retain(card => card.summary is not none or not card.listing.is_retired)
  found.sort_by(card => text_order.sort_key(card.listing.details.name))
  found
}

// ## From figures to trips

// One for each session whose day is in the period.
fn trips_in(db: State, user: User, figures: [PooledFigures], period: Period) -> List<Trip> {
  claim if figures_have_listed_baits(figures, db) { succeeds }
  claim if succeeds { identical(result, trips_of_figures(db, figures, period)) }

  var trips = List<Trip>()
  for pooled in figures {
    if period.has(pooled.figures.day) { trips.push(trip_of(db, user, pooled)) }
  }

  trips
}

fn trip_of(db: State, user: User, pooled: PooledFigures) -> Trip {
  claim succeeds == db.is_listed(:bait, pooled.figures.bait_id)
  claim if succeeds { result == trip_of_figures(db, pooled) }

  figures = pooled.figures
  bait = access.listing(db, user, :bait, figures.bait_id).name
  Trip { angler: pooled.angler_id, bait, hours: figures.hours, fish: figures.fish }
}
