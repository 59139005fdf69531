// What the club has found at each pond, for the anglers who have reported a session there. This
// file has the queries, and their types and helpers are in its parts.
part pond_charts
part pond_logs
part pond_elsewhere
part pond_claims
part proofs/ponds

import fields
import time
import extra/text_order
import server/backend { User }
import server/store
import ./access { PooledFigures, PooledSession }
import ./account
import ./listings { Listing }
import ./periods { Period }
import ./state { Session, State, UserName }
import ./tally { Hours, Tally, Trip }
import ./verdict { Analysis, Count, Verdict }

// Sums up that period at each pond. A retired pond can't be unlocked any more, so it's only listed
// for those who can see its chart.
export query cards(user: User, db: State, period: Period = Period {}) -> List<PondCard> {
  claim if db.is_valid() { succeeds }
  claim if succeeds {
    every card in result {
      is_as_listed(card.listing, db) and sums_up_its_pond(card, db, user.id, period)
    }
  }

  claim if succeeds {
    every id: Text {
      is_on_first_screen(db, user.id, id) == any card in result { card.listing.id == id }
    }
  }

  claim if succeeds { result.all_distinct(card => card.listing.id) }

  ponds = access.listings(db, user, :pond)
  found = ponds.map(((id, saved)) => card_of(db, user, id, saved, period))
  prove every i in 0..ponds.size { found[i].listing.id == ponds[i].0 }
  for_first_screen(found)
}

export query one(user: User, db: State, pond_id: Text, period: Period = Period {}) -> Pond {
  claim if db.is_valid() { succeeds == db.is_listed(:pond, pond_id) }
  claim if succeeds {
    result.listing.id == pond_id and is_as_listed(result.listing, db)
  }

  claim if succeeds {
    (result.chart is not none) == access.has_unlocked(db, user.id, pond_id)
  }

  claim if succeeds and result.chart is some(chart) { is_chart_of(chart, db, pond_id, period) }
  claim if succeeds {
    (result.all_time is not none) == (result.chart is not none and period != Period {})
  }

  claim if succeeds and result.all_time is some(summary) {
    is_summary_of(summary, db, pond_id, Period {})
  }

  Pond {
    listing: Listing(pond_id, access.listing(db, user, :pond, pond_id)),
    chart: chart_of(db, user, pond_id, period),
    all_time: if period == Period {} {
      none
    } else {
      chart_of(db, user, pond_id, Period {}).map(summarize)
    },
  }
}

// Sums up each month from January to December, within the period's days and whatever its months.
// It's empty while the chart is locked.
export query year(
  user: User,
  db: State,
  pond_id: Text,
  period: Period = Period {},
) -> List<Summary> {
  claim if db.is_valid() { succeeds }
  claim if not access.has_unlocked(db, user.id, pond_id) { succeeds and result.is_empty() }
  claim if succeeds and access.has_unlocked(db, user.id, pond_id) {
    is_year_of(result, db, pond_id, period)
  }

  figures = access.figures_for_charts(db, user, pond_id) else return []
  prove if db.is_valid() { figures_have_listed_baits(figures, db) }
  prove every i in 0..12 {
    identical(
      trips_of_figures(db, figures, period.for_month(i + 1)),
      trips_at(db, pond_id, period.for_month(i + 1)),
    )
  } by {
    both_shapes_give_the_same_trips(db, access.sessions_at(db, pond_id), period.for_month(i + 1))
  }

  List.filled_by(12, i => summary_in(db, user, figures, period.for_month(i + 1)))
}

// A pond's sessions in that period, withdrawn or not, with the latest report first. It's empty
// while the chart is locked.
export query log(
  user: User,
  db: State,
  pond_id: Text,
  period: Period = Period {},
) -> List<LoggedSession> {
  claim if db.is_valid() { succeeds }
  claim if not access.has_unlocked(db, user.id, pond_id) { succeeds and result.is_empty() }
  claim if succeeds and access.has_unlocked(db, user.id, pond_id) {
    is_log_of(result, db, pond_id, period)
  }

  sessions = access.sessions_for_log(db, user, pond_id, period) else return []
  prove if db.is_valid() { sessions_have_listed_baits(sessions, db) }

  // `take` frees each session as its row is made, which lets a larger log fit in a request's
  // memory.
  var logged = List<LoggedSession>()
  for pooled in take sessions { logged.push(log_row(db, user, pooled, logged.size + 1)) }
  logged.reversed()
}

// How each bait did in that period at every pond but this one, by the bait's name. It leaves out
// the ponds that the user hasn't unlocked, since a sum from one pond is that pond's bar.
export query elsewhere(
  user: User,
  db: State,
  pond_id: Text,
  period: Period = Period {},
) -> Map<Text, Elsewhere> {
  claim if db.is_valid() { succeeds }
  claim if succeeds {
    every bait: Text {
      is_line_of(result.get(bait), db, user.id, other_ponds(db, pond_id), period, bait)
    }
  }

  others = access.listings(db, user, :pond).filter(row => row.0 != pond_id)
  prove identical(others, other_ponds(db, pond_id))
  charts = others.map(row => bars_at(db, user, row.0, period))
  lines = add_up(charts)
  prove every bait: Text {
    is_line_of(lines.get(bait), db, user.id, others, period, bait)
  } by {
    bars_add_up(lines.get(bait), charts, db, user.id, others, period, bait)
  }

  lines
}
