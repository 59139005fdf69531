// Decides whether a pond's top bait is the club's recommendation, or one person's luck or skill.
import ./tally { Tally, Trip, fish_on, time_on }

// One calculation of the chart, by bait. `leader` is the bait with the outright lead, if any.
pub data Count { tallies: Map<Text, Tally>, leader: Text? }

// The same calculation with one angler left out.
pub data Recount { left_out: Text, count: Count }

pub type Verdict = no_leader | recommended(bait: Text) | luck_or_skill(bait: Text)

pub data Analysis { everyone: Count, recounts: List<Recount>, verdict: Verdict }

pub fn analyze(trips: [Trip]) -> Analysis {
  claim is_analysis_of(result, trips)

  // The club never recommends a bait on one person's word: whoever you pick, someone else has
  // caught a fish on it.
  claim if result.verdict is :recommended(bait) {
    every mine in trips {
      any theirs in trips {
        theirs.angler != mine.angler and theirs.bait == bait and theirs.fish > 0
      }
    }
  }

  everyone = count(tally.by_bait(trips, none), trips, none)
  recounts = recount_without_each(trips, everyone.tallies)
  verdict: Verdict = match everyone.leader {
    none => :no_leader
    some(bait) if recounts.all(recount => recount.count.leader == bait) => :recommended(bait)
    some(bait) => :luck_or_skill(bait)
  }

  Analysis { everyone, recounts, verdict }
}

// This takes each angler's own from the whole, so it doesn't go through the trips again for each.
fn recount_without_each(trips: [Trip], whole: Map<Text, Tally>) -> List<Recount> {
  proved require tally.are_tallies_of(whole, trips, none)
  claim are_recounts_of(result, trips)

  var recounts = List<Recount>()
  shares = tally.by_angler(trips)
  for angler, own in shares {
    invariant every recount in recounts {
      shares.has(recount.left_out) and not _rest.has(recount.left_out)
    }

    invariant every id, _ in shares {
      _rest.has(id) or any recount in recounts { recount.left_out == id }
    }

    invariant recounts.all_distinct(recount => recount.left_out)
    invariant every recount in recounts { is_count_of(recount.count, trips, recount.left_out) }

    rest = tally.without(whole, own)
    proof tally.share_leaves_the_rest(rest, whole, own, trips, angler)
    recounts.push(Recount { left_out: angler, count: count(rest, trips, angler) })
  }

  prove every trip in trips { shares.has(trip.angler) }
  recounts
}

fn count(take tallies: Map<Text, Tally>, trips: [Trip], left_out: Text?) -> Count {
  proved require tally.are_tallies_of(tallies, trips, left_out)
  claim is_count_of(result, trips, left_out)

  Count { leader: leader_of(tallies), tallies }
}

fn leader_of(tallies: Map<Text, Tally>) -> Text? {
  claim if result is some(bait) { tallies.has(bait) }
  claim every bait, own in tallies { (result == bait) == beats_all(bait, own, tallies) }

  for bait, own in tallies {
    if beats_all(bait, own, tallies) { return bait }
  }

  none
}

fn beats_all(bait: Text, own: Tally, tallies: Map<Text, Tally>) -> Bool {
  own.fish > 0 and tallies.all((rival, theirs) => rival == bait or is_faster(own, theirs))
}

// Compares fish per hour without dividing, so that rounding can't make a tie or break one.
fn is_faster(a: Tally, b: Tally) -> Bool {
  i128(a.fish) * b.hours.units > i128(b.fish) * a.hours.units
}

// ## What the claims mean

pub spec fn is_analysis_of(analysis: Analysis, trips: [Trip]) -> Bool {
  is_count_of(analysis.everyone, trips, none)
    and are_recounts_of(analysis.recounts, trips)
    and is_verdict_on(analysis.verdict, trips)
}

pub spec fn is_verdict_on(verdict: Verdict, trips: [Trip]) -> Bool {
  (every bait: Text {
    (verdict == :recommended(bait)) == (leads(trips, bait, none) and always_leads(trips, bait))
  })
    and every bait: Text {
      (verdict == :luck_or_skill(bait))
        == (leads(trips, bait, none) and not always_leads(trips, bait))
    }
}

// The bait has caught a fish, and has more fish per hour than every other that was fished.
pub spec fn leads(trips: [Trip], bait: Text, left_out: Text?) -> Bool {
  fish_on(trips, bait, left_out) > 0 and every rival in trips {
    if rival.bait != bait and left_out != rival.angler {
      fish_on(trips, bait, left_out) * time_on(trips, rival.bait, left_out)
        > fish_on(trips, rival.bait, left_out) * time_on(trips, bait, left_out)
    }
  }
}

spec fn always_leads(trips: [Trip], bait: Text) -> Bool {
  every trip in trips { leads(trips, bait, trip.angler) }
}

pub spec fn is_count_of(found: Count, trips: [Trip], left_out: Text?) -> Bool {
  tally.are_tallies_of(found.tallies, trips, left_out)
    and every bait: Text { (found.leader == bait) == leads(trips, bait, left_out) }
}

spec fn are_recounts_of(recounts: [Recount], trips: [Trip]) -> Bool {
  (every trip in trips {
    any recount in recounts { recount.left_out == trip.angler }
  })
    and (every recount in recounts {
      any trip in trips { recount.left_out == trip.angler }
    })
    and recounts.all_distinct(recount => recount.left_out)
    and every recount in recounts { is_count_of(recount.count, trips, recount.left_out) }
}
