// A bait's "Elsewhere" line, which adds up its bars at other ponds.
part of ponds

// One bait's sessions at other ponds, and how many ponds they came from.
pub data Elsewhere { tally: Tally = Tally {}, pond_count: Int = 0 }

// A locked pond has none.
pub fn bars_at(db: State, user: User, pond_id: Str, period: Period) -> Map<Text, Tally> {
  claim if db.is_valid() { succeeds }
  claim if succeeds {
    tally.are_tallies_of(result, trips_seen(db, user.id, pond_id, period), none)
  }

  figures = access.figures_for_charts(db, user, pond_id) else return Map()
  proof both_shapes_give_the_same_trips(db, access.sessions_at(db, pond_id), period)
  tally.by_bait(trips_in(db, user, figures, period), none)
}

fn add_up(charts: [Map<Text, Tally>]) -> Map<Text, Elsewhere> {
  claim every bait: Text { is_sum_of(result.get(bait), charts, bait) }

  var sums = Map<Text, Elsewhere>()
  for at, bars in charts {
    invariant every name: Text { is_sum_of(sums.get(name), charts[..at], name) }

    for bait, bar in bars {
      invariant every name: Text {
        is_sum_of(sums.get(name), charts[..if _rest.has(name) { at } else { at + 1 }], name)
      }

      edit sum = sums.get_or_insert(bait, Elsewhere {})
      sum.tally.fish += bar.fish
      sum.tally.hours += bar.hours
      sum.tally.empty_hours += bar.empty_hours
      sum.pond_count += 1
    }
  }

  sums
}
