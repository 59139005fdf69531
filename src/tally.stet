// Adds up the fish and the hours for each bait at a pond.

pub type Hours = Decimal(2)

// A carp session can last for days.
pub type SessionHours = Hours where 0 < it <= 168, "Enter more than 0 hours, and at most 168."
pub type FishCount = Int where 0 <= it <= 9_999, "Enter a number of fish from 0 to 9,999."

// What the chart needs to know of one session. No two anglers or baits have the same text.
pub data Trip { angler: Text, bait: Text, hours: SessionHours, fish: FishCount }

// `empty_hours` is the part of `hours` that was spent in sessions with no fish.
pub data Tally { fish: Int = 0, hours: Hours = 0, empty_hours: Hours = 0 }

pub fn Tally.add(edit self, hours: SessionHours, fish: FishCount) {
  @fish += fish
  @hours += hours
  if fish == 0 { @empty_hours += hours }
}

// Returns a tally for each bait that was fished by anyone but `left_out`.
pub fn by_bait(trips: [Trip], left_out: Text?) -> Map<Text, Tally> {
  claim are_tallies_of(result, trips, left_out)

  var tallies = Map<Text, Tally>()
  for trip in trips {
    if left_out == trip.angler { continue }
    tallies.get_or_insert(trip.bait, Tally {}).add(trip.hours, trip.fish)
  }

  tallies
}

// Returns each angler's own tally for each bait that they fished.
pub fn by_angler(trips: [Trip]) -> Map<Text, Map<Text, Tally>> {
  claim are_shares_of(result, trips)

  var anglers = Map<Text, Map<Text, Tally>>()
  for at, trip in trips {
    invariant are_shares_of(anglers, trips[..at])

    edit own = anglers.get_or_insert(trip.angler, Map())
    own.get_or_insert(trip.bait, Tally {}).add(trip.hours, trip.fish)
  }

  anglers
}

// Every session has some hours, so a bait that has none left was only fished by that angler.
pub fn without(whole: Map<Text, Tally>, own: Map<Text, Tally>) -> Map<Text, Tally> {
  claim every bait: Text { is_left_of(result.get(bait), whole.get(bait), own.get(bait)) }

  var rest = Map<Text, Tally>()
  for bait, all in whole {
    invariant every name: Text {
      if _rest.has(name) {
        not rest.has(name)
      } else {
        is_left_of(rest.get(name), whole.get(name), own.get(name))
      }
    }

    theirs = own.get(bait) else Tally {}
    if all.hours == theirs.hours { continue }
    rest[bait] = Tally {
      fish: all.fish - theirs.fish,
      hours: all.hours - theirs.hours,
      empty_hours: all.empty_hours - theirs.empty_hours,
    }
  }

  rest
}

pub fn total_of(trips: [Trip]) -> Tally {
  claim is_total_of(result, trips)

  var total = Tally {}
  for trip in trips { total.add(trip.hours, trip.fish) }
  total
}

// Taking an angler's share from the whole is the same as adding up everyone else's trips.
pub proof fn share_leaves_the_rest(
  rest: Map<Text, Tally>,
  whole: Map<Text, Tally>,
  own: Map<Text, Tally>,
  trips: [Trip],
  angler: Text,
) {
  require are_tallies_of(whole, trips, none)
  require every bait: Text { is_share_of(own.get(bait), trips, bait, angler) }
  require every bait: Text { is_left_of(rest.get(bait), whole.get(bait), own.get(bait)) }
  claim are_tallies_of(rest, trips, angler)

  prove every bait: Text {
    (time_on(trips, bait, angler) != 0) == any trip in trips { counts_for(trip, bait, angler) }
  } by {
    fished_baits_have_hours(trips, bait, angler)
  }
}

proof fn fished_baits_have_hours(trips: [Trip], bait: Text, left_out: Text?) {
  claim time_on(trips, bait, left_out) >= 0
  claim (time_on(trips, bait, left_out) != 0)
    == any trip in trips { counts_for(trip, bait, left_out) }

  if trips.size > 0 {
    fished_baits_have_hours(trips[..trips.size - 1], bait, left_out)
  }
}

// ## What the claims mean
// These count hours in hundredths.

pub spec fn are_tallies_of(tallies: Map<Text, Tally>, trips: [Trip], left_out: Text?) -> Bool {
  (every trip in trips { left_out == trip.angler or tallies.has(trip.bait) })
    and every bait, tally in tallies { is_tally_of(tally, trips, bait, left_out) }
}

spec fn is_tally_of(tally: Tally, trips: [Trip], bait: Text, left_out: Text?) -> Bool {
  tally.fish == fish_on(trips, bait, left_out)
    and tally.hours.units == time_on(trips, bait, left_out)
    and tally.empty_hours.units == empty_time_on(trips, bait, left_out)
    and any trip in trips { counts_for(trip, bait, left_out) }
}

spec fn are_shares_of(anglers: Map<Text, Map<Text, Tally>>, trips: [Trip]) -> Bool {
  (every angler: Text {
    anglers.has(angler) == any trip in trips { trip.angler == angler }
  })
    and every angler: Text {
      every bait: Text {
        is_share_of(anglers.get(angler)?.get(bait), trips, bait, angler)
      }
    }
}

// An angler's share is what a bait loses when they're left out.
pub spec fn is_share_of(share: Tally?, trips: [Trip], bait: Text, angler: Text) -> Bool {
  own = share else Tally {}
  own.fish == fish_on(trips, bait, none) - fish_on(trips, bait, angler)
    and own.hours.units == time_on(trips, bait, none) - time_on(trips, bait, angler)
    and own.empty_hours.units
      == empty_time_on(trips, bait, none) - empty_time_on(trips, bait, angler)
}

pub spec fn is_left_of(left: Tally?, whole: Tally?, share: Tally?) -> Bool {
  all = whole else return left is none
  own = share else Tally {}
  rest = left else return all.hours == own.hours
  all.hours != own.hours
    and rest.fish == all.fish - own.fish
    and rest.hours.units == all.hours.units - own.hours.units
    and rest.empty_hours.units == all.empty_hours.units - own.empty_hours.units
}

pub spec fn is_total_of(tally: Tally, trips: [Trip]) -> Bool {
  tally.fish == trips.sum(trip => trip.fish)
    and tally.hours.units == trips.sum(trip => trip.hours.units)
    and tally.empty_hours.units
      == trips.sum(trip => if trip.fish == 0 { trip.hours.units } else { 0 })
}

spec fn counts_for(trip: Trip, bait: Text, left_out: Text?) -> Bool {
  trip.bait == bait and left_out != trip.angler
}

pub spec fn fish_on(trips: [Trip], bait: Text, left_out: Text?) -> Int {
  claim if result > 0 {
    any trip in trips { counts_for(trip, bait, left_out) and trip.fish > 0 }
  }

  trips.sum(trip => if counts_for(trip, bait, left_out) { trip.fish } else { 0 })
}

// This doesn't look at the fish, so an empty session adds its hours as any other does.
pub spec fn time_on(trips: [Trip], bait: Text, left_out: Text?) -> Int {
  trips.sum(trip => if counts_for(trip, bait, left_out) { trip.hours.units } else { 0 })
}

spec fn empty_time_on(trips: [Trip], bait: Text, left_out: Text?) -> Int {
  trips.sum(trip => {
    if counts_for(trip, bait, left_out) and trip.fish == 0 { trip.hours.units } else { 0 }
  })
}
