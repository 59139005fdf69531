// What the club has found at each pond, for the anglers who have reported a session there.
import fields
import time
import extra/text_order
import server/backend { User }
import ./access { PooledSession }
import ./account
import ./listings { Listing }
import ./state { State }
import ./tally { Hours, Tally, Trip }
import ./verdict { Analysis, Count, Verdict }

// `chart` is none until the user has reported a session at the pond.
pub data Pond { listing: Listing, chart: Chart? }

// The analysis knows each bait by its name, and each angler by their id.
pub data Chart {
  analysis: Analysis,
  angler_names: Map<Text, Text>,
  session_count: Int,
  total: Tally,
}

// The same for the first screen, which has no use for the recounts.
pub data PondCard { listing: Listing, summary: Summary? }
pub data Summary { verdict: Verdict, everyone: Count, angler_count: Int, session_count: Int }

// A session as the others who fish that pond see it. `number` counts them in the order reported.
pub data LoggedSession {
  number: Int,
  day: time.Date,
  angler: Text,
  bait: Text,
  hours: Hours,
  fish: Int,
  note: Text,
  is_corrected: Bool,
}

pub LoggedSession is fields.Fields

// A retired pond can't be unlocked any more, so it's only listed for those who have fished it.
export query cards(user: User, db: State) -> List<PondCard> {
  var found = access.listings(db, user, :pond).map(((id, saved)) => PondCard {
    listing: Listing(id, saved),
    summary: chart_of(db, user, id).map(summarize),
  })

  found.retain(card => card.summary is not none or not card.listing.is_retired)
  text_order.sort_by(edit found, card => card.listing.details.name)
  found
}

export query one(user: User, db: State, pond_id: Text) -> Pond {
  Pond {
    listing: Listing(pond_id, access.listing(db, user, :pond, pond_id)),
    chart: chart_of(db, user, pond_id),
  }
}

// The sessions behind a chart, with the latest report first. It's empty while the chart is locked.
export query log(user: User, db: State, pond_id: Text) -> List<LoggedSession> {
  var logged = List<LoggedSession>()
  for pooled in access.pond_sessions(db, user, pond_id) else [] {
    Trip { angler, bait, hours, fish } = trip_of(db, user, pooled)
    logged.push(LoggedSession {
      number: logged.size + 1,
      day: pooled.session.report.day,
      angler: account.name_of(db, angler),
      bait,
      hours,
      fish,
      note: pooled.session.report.note,
      is_corrected: pooled.session.is_corrected,
    })
  }

  logged.reversed()
}

fn chart_of(db: State, user: User, pond_id: Str) -> Chart? {
  claim if succeeds {
    (result is not none) == access.has_reported(db, user.id, pond_id)
  }

  claim if succeeds and result is some(chart) { is_chart_of(chart, db, pond_id) }
  claim if db.is_valid() { succeeds }

  pooled = try access.pond_sessions(db, user, pond_id)
  trips = pooled.map(it => trip_of(db, user, it))
  prove identical(trips, trips_at(db, pond_id))
  Chart {
    analysis: verdict.analyze(trips),
    angler_names: Map.of(trips, trip => (trip.angler, account.name_of(db, trip.angler))),
    session_count: trips.size,
    total: tally.total_of(trips),
  }
}

fn trip_of(db: State, user: User, pooled: PooledSession) -> Trip {
  claim succeeds == db.is_listed(:bait, pooled.session.report.bait_id)
  claim if succeeds { result == saved_trip(db, pooled) }

  report = pooled.session.report
  bait = access.listing(db, user, :bait, report.bait_id).name
  Trip { angler: pooled.angler_id, bait, hours: report.hours, fish: report.fish }
}

fn summarize(chart: Chart) -> Summary {
  Summary {
    verdict: chart.analysis.verdict,
    everyone: chart.analysis.everyone,
    angler_count: chart.angler_names.size,
    session_count: chart.session_count,
  }
}

// ## What the claims mean

pub spec fn is_chart_of(chart: Chart, db: State, pond_id: Str) -> Bool {
  trips = trips_at(db, pond_id)
  verdict.is_analysis_of(chart.analysis, trips)
    and are_names_of(chart.angler_names, db, trips)
    and chart.session_count == trips.size
    and tally.is_total_of(chart.total, trips)
}

spec fn are_names_of(names: Map<Text, Text>, db: State, trips: [Trip]) -> Bool {
  (every trip in trips { names.get(trip.angler) == angler_name(db, trip.angler) })
    and every id, _ in names {
      any trip in trips { trip.angler == id }
    }
}

pub spec fn trips_at(db: State, pond_id: Str) -> [Trip] {
  access.sessions_at(db, pond_id).map(pooled => saved_trip(db, pooled))
}

spec fn saved_trip(db: State, pooled: PooledSession) -> Trip {
  Trip {
    angler: pooled.angler_id,
    bait: bait_name(db, pooled.session.report.bait_id),
    hours: pooled.session.report.hours,
    fish: pooled.session.report.fish,
  }
}

pub spec fn bait_name(db: State, id: Str) -> Text { db.listings.row(id)?.name else "" }

spec fn angler_name(db: State, id: Str) -> Text { db.names.row(id) else "" }
