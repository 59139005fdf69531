import ./tally { trip }

fn verdict_on(trips: [Trip]) -> Verdict { analyze(trips).verdict }

test "a bait that stays on top without each angler is recommended" {
  trips = [trip("ann", "corn", 2, 6), trip("bo", "corn", 2, 4), trip("cy", "worm", 2, 3)]
  expect verdict_on(trips) == :recommended("corn")
}

test "one angler's many good sessions are still one person's luck or skill" {
  good_day = trip("ann", "corn", 1, 20)
  trips = [good_day, trip("bo", "corn", 2, 1), good_day, trip("cy", "worm", 2, 3), good_day]
  expect verdict_on(trips) == :luck_or_skill("corn")
  expect analyze(trips).recounts.map(recount => recount.left_out) == ["ann", "bo", "cy"]
}

test "a tie in one recount takes away the recommendation" {
  trips = [trip("ann", "corn", 1, 9), trip("bo", "corn", 0.3, 1), trip("cy", "worm", 0.9, 3)]
  expect verdict_on(trips) == :luck_or_skill("corn")
}

test "a lead that's too small to show in two decimal places is still a lead" {
  trips = [
    trip("ann", "corn", 99.99, 10), trip("bo", "corn", 99.99, 10), trip("cy", "worm", 100, 10),
  ]
  expect verdict_on(trips) == :recommended("corn")
}

test "a lead that comes from one angler's empty hours on a rival isn't recommended" {
  trips = [
    trip("ann", "corn", 2, 2), trip("bo", "corn", 2, 2), trip("cy", "worm", 2, 4),
    trip("di", "worm", 8, 0),
  ]
  expect verdict_on(trips[..3]) == :luck_or_skill("worm")
  expect verdict_on(trips) == :luck_or_skill("corn")
}

test "there's no leader with no sessions, with no fish, or with a tie" {
  expect verdict_on([]) == :no_leader
  expect verdict_on([trip("ann", "corn", 2, 0), trip("bo", "corn", 1, 0)]) == :no_leader
  expect verdict_on([trip("ann", "corn", 2, 2), trip("bo", "worm", 3, 3)]) == :no_leader
}

test "a bait with no rival still needs two anglers to catch on it" {
  anns = trip("ann", "corn", 2, 5)
  expect verdict_on([anns]) == :luck_or_skill("corn")
  expect verdict_on([anns, trip("bo", "corn", 2, 0)]) == :luck_or_skill("corn")
  expect verdict_on([anns, trip("bo", "corn", 2, 1)]) == :recommended("corn")
}
