pub fn trip(angler: Str, bait: Str, hours: SessionHours, fish: FishCount) -> Trip {
  Trip { angler, bait, hours, fish }
}

test "an empty session adds its hours, even on a bait that has never caught" {
  trips = [trip("ann", "corn", 2, 6), trip("bo", "corn", 4.5, 0), trip("bo", "worm", 0.25, 0)]
  tallies = by_bait(trips, none)
  expect tallies.get("corn") == Tally { fish: 6, hours: 6.5, empty_hours: 4.5 }
  expect tallies.get("worm") == Tally { fish: 0, hours: 0.25, empty_hours: 0.25 }
}

test "leaving an angler out takes away all of their sessions, and nobody else's" {
  trips = [trip("bo", "corn", 1, 3), trip("ann", "corn", 2, 6), trip("bo", "worm", 3, 0)]
  tallies = by_bait(trips, "bo")
  expect tallies.size == 1 and tallies.get("corn") == Tally { fish: 6, hours: 2 }
}
