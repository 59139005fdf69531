// What the club has found at each pond, for the anglers who have reported a session there.
part pond_claims
part proofs/ponds

import fields
import time
import extra/text_order
import server/backend { User }
import server/store
import ./access { PooledFigures, PooledSession }
import ./account
import ./listings { Listing }
import ./periods { Period }
import ./state { Session, State, UserName }
import ./tally { Hours, Tally, Trip }
import ./verdict { Analysis, Count, Verdict }

// `chart` is none unless the user has a session that counts at the pond, in any period.
// `all_time` is there to compare with, so it's none if the chart is itself of all time.
pub data Pond { listing: Listing, chart: Chart?, all_time: Summary? }

// The analysis knows each bait by its name, and each angler by their id.
pub data Chart {
  analysis: Analysis,
  angler_names: Map<Text, Text>,
  session_count: Int,
  total: Tally,
}

// The same for a card or a month, which has no use for the recounts.
pub data PondCard { listing: Listing, summary: Summary? }

pub data Summary {
  verdict: Verdict,
  everyone: Count,
  angler_count: Int,
  session_count: Int,
  total: Tally,
}

// A session as the others who fish that pond see it. `number` counts them in the order reported.
pub data LoggedSession {
  number: Int,
  day: time.Date,
  angler: Text,
  bait: Text,
  hours: Hours,
  fish: Int,
  note: Text,
  is_corrected: Bool,
  is_withdrawn: Bool,
  first: FirstReported,
}

pub LoggedSession is fields.Fields

// Each figure is none unless it differs from the present one. The bait has its present name.
pub data FirstReported { day: time.Date?, bait: Text?, hours: Hours?, fish: Int? }

pub FirstReported is fields.Fields

// One bait's sessions at other ponds, and how many ponds they came from.
pub data Elsewhere { tally: Tally = Tally {}, pond_count: Int = 0 }

// Sums up that period at each pond. A retired pond can't be unlocked any more, so it's only listed
// for those who can see its chart.
export query cards(user: User, db: State, period: Period = Period {}) -> List<PondCard> {
  claim if db.is_valid() { succeeds }
  claim if succeeds {
    every card in result {
      is_as_listed(card.listing, db) and sums_up_its_pond(card, db, user.id, period)
    }
  }

  claim if succeeds {
    every id: Text {
      is_on_first_screen(db, user.id, id) == any card in result { card.listing.id == id }
    }
  }

  claim if succeeds { result.all_distinct(card => card.listing.id) }

  ponds = access.listings(db, user, :pond)
  found = ponds.map(((id, saved)) => card_of(db, user, id, saved, period))
  prove every i in 0..ponds.size { found[i].listing.id == ponds[i].0 }
  for_first_screen(found)
}

export query one(user: User, db: State, pond_id: Text, period: Period = Period {}) -> Pond {
  claim if db.is_valid() { succeeds == db.is_listed(:pond, pond_id) }
  claim if succeeds {
    result.listing.id == pond_id and is_as_listed(result.listing, db)
  }

  claim if succeeds {
    (result.chart is not none) == access.has_unlocked(db, user.id, pond_id)
  }

  claim if succeeds and result.chart is some(chart) { is_chart_of(chart, db, pond_id, period) }
  claim if succeeds {
    (result.all_time is not none) == (result.chart is not none and period != Period {})
  }

  claim if succeeds and result.all_time is some(summary) {
    is_summary_of(summary, db, pond_id, Period {})
  }

  Pond {
    listing: Listing(pond_id, access.listing(db, user, :pond, pond_id)),
    chart: chart_of(db, user, pond_id, period),
    all_time: if period == Period {} {
      none
    } else {
      chart_of(db, user, pond_id, Period {}).map(summarize)
    },
  }
}

// Sums up each month from January to December, within the period's days and whatever its months.
// It's empty while the chart is locked.
export query year(
  user: User,
  db: State,
  pond_id: Text,
  period: Period = Period {},
) -> List<Summary> {
  claim if db.is_valid() { succeeds }
  claim if not access.has_unlocked(db, user.id, pond_id) { succeeds and result.is_empty() }
  claim if succeeds and access.has_unlocked(db, user.id, pond_id) {
    is_year_of(result, db, pond_id, period)
  }

  figures = access.figures_for_charts(db, user, pond_id) else return []
  prove if db.is_valid() { figures_have_listed_baits(figures, db) }
  prove every i in 0..12 {
    identical(
      trips_of_figures(db, figures, period.for_month(i + 1)),
      trips_at(db, pond_id, period.for_month(i + 1)),
    )
  } by {
    both_shapes_give_the_same_trips(db, access.sessions_at(db, pond_id), period.for_month(i + 1))
  }

  List.filled_by(12, i => summary_in(db, user, figures, period.for_month(i + 1)))
}

// A pond's sessions in that period, withdrawn or not, with the latest report first. It's empty
// while the chart is locked.
export query log(
  user: User,
  db: State,
  pond_id: Text,
  period: Period = Period {},
) -> List<LoggedSession> {
  claim if db.is_valid() { succeeds }
  claim if not access.has_unlocked(db, user.id, pond_id) { succeeds and result.is_empty() }
  claim if succeeds and access.has_unlocked(db, user.id, pond_id) {
    is_log_of(result, db, pond_id, period)
  }

  sessions = access.sessions_for_log(db, user, pond_id, period) else return []
  prove if db.is_valid() { sessions_have_listed_baits(sessions, db) }

  var logged = List<LoggedSession>()
  for pooled in sessions {
    report = pooled.session.report
    logged.push(LoggedSession {
      number: logged.size + 1,
      day: report.day,
      angler: account.name_of(db, pooled.angler_id),
      bait: access.listing(db, user, :bait, report.bait_id).name,
      hours: report.hours,
      fish: report.fish,
      note: report.note,
      is_corrected: pooled.session.is_corrected,
      is_withdrawn: pooled.session.is_withdrawn,
      first: first_reported(db, user, pooled.session),
    })
  }

  logged.reversed()
}

// How each bait did in that period at every pond but this one, by the bait's name. It leaves out
// the ponds that the user hasn't unlocked, since a sum from one pond is that pond's bar.
export query elsewhere(
  user: User,
  db: State,
  pond_id: Text,
  period: Period = Period {},
) -> Map<Text, Elsewhere> {
  claim if db.is_valid() { succeeds }
  claim if succeeds {
    every bait: Text {
      is_line_of(result.get(bait), db, user.id, other_ponds(db, pond_id), period, bait)
    }
  }

  others = access.listings(db, user, :pond).filter(row => row.0 != pond_id)
  prove identical(others, other_ponds(db, pond_id))
  charts = others.map(row => bars_at(db, user, row.0, period))
  lines = add_up(charts)
  prove every bait: Text {
    is_line_of(lines.get(bait), db, user.id, others, period, bait)
  } by {
    bars_add_up(lines.get(bait), charts, db, user.id, others, period, bait)
  }

  lines
}

// A locked pond has none.
pub fn bars_at(db: State, user: User, pond_id: Str, period: Period) -> Map<Text, Tally> {
  claim if db.is_valid() { succeeds }
  claim if succeeds {
    tally.are_tallies_of(result, trips_seen(db, user.id, pond_id, period), none)
  }

  figures = access.figures_for_charts(db, user, pond_id) else return Map()
  proof both_shapes_give_the_same_trips(db, access.sessions_at(db, pond_id), period)
  tally.by_bait(trips_in(db, user, figures, period), none)
}

fn add_up(charts: [Map<Text, Tally>]) -> Map<Text, Elsewhere> {
  claim every bait: Text { is_sum_of(result.get(bait), charts, bait) }

  var sums = Map<Text, Elsewhere>()
  for at, bars in charts {
    invariant every name: Text { is_sum_of(sums.get(name), charts[..at], name) }

    for bait, bar in bars {
      invariant every name: Text {
        is_sum_of(sums.get(name), charts[..if _rest.has(name) { at } else { at + 1 }], name)
      }

      edit sum = sums.get_or_insert(bait, Elsewhere {})
      sum.tally.fish += bar.fish
      sum.tally.hours += bar.hours
      sum.tally.empty_hours += bar.empty_hours
      sum.pond_count += 1
    }
  }

  sums
}

fn first_reported(db: State, user: User, session: Session) -> FirstReported {
  claim if db.is_listed(:bait, session.first_figures().bait_id) { succeeds }
  claim if succeeds { shows_first(result, db, session) }

  (first, present) = (session.first_figures(), session.report)
  FirstReported {
    day: if first.day != present.day { first.day } else { none },
    bait: if first.bait_id != present.bait_id {
      access.listing(db, user, :bait, first.bait_id).name
    } else {
      none
    },
    hours: if first.hours != present.hours { first.hours } else { none },
    fish: if first.fish != present.fish { first.fish } else { none },
  }
}

fn for_first_screen(take found: List<PondCard>) -> List<PondCard> {
  found.retain(card => card.summary is not none or not card.listing.is_retired)
  found.sort_by(card => text_order.sort_key(card.listing.details.name))
  found
}

pub fn card_of(db: State, user: User, id: Str, saved: state.Listing, period: Period) -> PondCard {
  claim if db.is_valid() { succeeds }
  claim if succeeds {
    result.listing == Listing(id, saved) and sums_up_its_pond(result, db, user.id, period)
  }

  PondCard { listing: Listing(id, saved), summary: chart_of(db, user, id, period).map(summarize) }
}

fn chart_of(db: State, user: User, pond_id: Str, period: Period) -> Chart? {
  claim if succeeds {
    (result is not none) == access.has_unlocked(db, user.id, pond_id)
  }

  claim if succeeds and result is some(chart) { is_chart_of(chart, db, pond_id, period) }
  claim if db.is_valid() { succeeds }

  // Nothing else in the State goes into it, not even into the order of its baits or anglers.
  claim if succeeds and result is some(chart) {
    any trips: List<Trip> {
      identical(trips, trips_at(db, pond_id, period))
        and identical(chart, chart_from(trips, db.names))
    }
  }

  trips = trips_in(db, user, try access.figures_for_charts(db, user, pond_id), period)
  proof both_shapes_give_the_same_trips(db, access.sessions_at(db, pond_id), period)
  prove identical(trips, trips_at(db, pond_id, period))
  chart_from(trips, db.names)
}

fn summary_in(db: State, user: User, figures: [PooledFigures], period: Period) -> Summary {
  claim if figures_have_listed_baits(figures, db) { succeeds }
  claim if succeeds { sums_up(result, db, trips_of_figures(db, figures, period)) }

  summarize(chart_from(trips_in(db, user, figures, period), db.names))
}

// One for each session whose day is in the period.
fn trips_in(db: State, user: User, figures: [PooledFigures], period: Period) -> List<Trip> {
  claim if figures_have_listed_baits(figures, db) { succeeds }
  claim if succeeds { identical(result, trips_of_figures(db, figures, period)) }

  var trips = List<Trip>()
  for pooled in figures {
    if period.has(pooled.figures.day) { trips.push(trip_of(db, user, pooled)) }
  }

  trips
}

// This isn't given the State, so it can't see another pond's sessions.
fn chart_from(trips: [Trip], names: store.Table<Text, UserName>) -> Chart {
  Chart {
    analysis: verdict.analyze(trips),
    angler_names: Map.of(trips, trip => (trip.angler, Text(names.get(trip.angler) else ""))),
    session_count: trips.size,
    total: tally.total_of(trips),
  }
}

fn trip_of(db: State, user: User, pooled: PooledFigures) -> Trip {
  claim succeeds == db.is_listed(:bait, pooled.figures.bait_id)
  claim if succeeds { result == trip_of_figures(db, pooled) }

  figures = pooled.figures
  bait = access.listing(db, user, :bait, figures.bait_id).name
  Trip { angler: pooled.angler_id, bait, hours: figures.hours, fish: figures.fish }
}

fn summarize(chart: Chart) -> Summary {
  Summary {
    verdict: chart.analysis.verdict,
    everyone: chart.analysis.everyone,
    angler_count: chart.angler_names.size,
    session_count: chart.session_count,
    total: chart.total,
  }
}
