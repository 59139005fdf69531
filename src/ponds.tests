import tasks
import server/scenarios { TestClient, anonymous, wait }
import ./helpers/accounts { id_of, joined }
import ./helpers/club { baits_have_seasons, new_club, three_ponds_are_fished }
import ./helpers/reports {
  correct_fish, correct_to, date, go_fishing, latest_entry, report_of, take_back,
}
import ./main { play }
import ./people

with scenarios

fn chart_for(angler: TestClient, pond_id: Str) -> Chart? {
  angler.send(Server.ponds.one(pond_id)).chart
}

test "a session opens its own pond's chart, to its own angler, until it's withdrawn" {
  play(() => {
    (club, ann, bo) = (new_club(), joined("ann"), joined("bo"))
    go_fishing(bo, club.mill, club.corn, hours: 2, fish: 5)
    go_fishing(ann, club.lake, club.corn, hours: 7, fish: 1)
    expect chart_for(ann, club.mill) is none and chart_for(club.secretary, club.mill) is none
    for outsider in [ann, club.secretary] {
      expect outsider.send(Server.ponds.log(club.mill)).is_empty()
    }

    expect chart_for(anonymous(), club.mill) fails e and e.kind is :signed_out

    go_fishing(ann, club.mill, club.corn, hours: 3, fish: 0)
    expect chart_for(ann, club.mill)?.total == Tally { fish: 5, hours: 5, empty_hours: 3 }
    take_back(ann, latest_entry(ann))
    expect chart_for(ann, club.mill) is none
    expect chart_for(bo, club.mill)?.total == Tally { fish: 5, hours: 2 }
  })
}

test "the verdict follows each report and correction" {
  play(() => {
    (club, ann, bo) = (new_club(), joined("ann"), joined("bo"))
    go_fishing(ann, club.mill, club.corn, hours: 2, fish: 6)
    go_fishing(joined("cy"), club.mill, club.worm, hours: 2, fish: 2)
    expect chart_for(ann, club.mill)?.analysis.verdict == :luck_or_skill("Corn")
    go_fishing(bo, club.mill, club.corn, hours: 2, fish: 4)
    expect chart_for(ann, club.mill)?.analysis.verdict == :recommended("Corn")

    // Without Ann, corn now has 4 fish in 4 hours, and only ties with worm.
    go_fishing(bo, club.mill, club.corn, hours: 2, fish: 0)
    expect chart_for(ann, club.mill)?.analysis.verdict == :luck_or_skill("Corn")
    correct_fish(bo, latest_entry(bo), 1)
    expect chart_for(ann, club.mill)?.analysis.verdict == :recommended("Corn")
  })
}

test "empty hours still count once their angler is disabled, and their pond and bait retired" {
  play(() => {
    (club, ann, bo) = (new_club(), joined("ann"), joined("bo"))
    go_fishing(ann, club.mill, club.corn, hours: 2, fish: 6)
    go_fishing(bo, club.mill, club.corn, hours: 4, fish: 0)
    club.secretary.send(Server.people.set_disabled(id_of(club.secretary, "bo"), true))
    for id in [club.mill, club.corn] { club.secretary.send(Server.listings.set_retired(id, true)) }
    expect chart_for(ann, club.mill)?.analysis.everyone.tallies.get("Corn")
      == Tally { fish: 6, hours: 6, empty_hours: 4 }
  })
}

test "empty hours that are too old to withdraw can't be corrected away either" {
  play(() => {
    (club, ann, bo) = (new_club(), joined("ann"), joined("bo"))
    for angler in [ann, bo] {
      go_fishing(angler, club.mill, club.corn, hours: 2, fish: 4)
      go_fishing(angler, club.mill, club.worm, hours: 2, fish: 2)
    }

    go_fishing(ann, club.mill, club.corn, hours: 40, fish: 0)
    wait(48h)

    // Giving the session a fish first, so that it isn't empty, is no way round.
    correct_fish(ann, latest_entry(ann), each(0, 1))
    for tidied in [report_of(club.corn, 0.01, 0), report_of(club.worm, 40, 0)] {
      expect correct_to(ann, latest_entry(ann), tidied) fails e and e.kind is :invalid
      expect chart_for(bo, club.mill)?.analysis.verdict == :luck_or_skill("Worm")
    }
  })
}

test "two sessions that are just alike both count" {
  play(() => {
    (club, ann) = (new_club(), joined("ann"))
    for _ in 0..2 { go_fishing(ann, club.mill, club.corn, hours: 3, fish: 0) }
    expect chart_for(ann, club.mill)?.total == Tally { fish: 0, hours: 6, empty_hours: 6 }
    expect ann.send(Server.ponds.log(club.mill)).map(it => it.number) == [2, 1]
  })
}

test "when four anglers report at once, every session counts" {
  play(() => {
    simulate(only: [], () => {
      club = new_club()
      anglers = ["ann", "bo", "cy", "di"].map(name => joined(name))
      _ = tasks.map_index(4, i => go_fishing(anglers[i], club.mill, club.corn, hours: 2, fish: i))
      expect chart_for(anglers[0], club.mill)?.total == Tally { fish: 6, hours: 8, empty_hours: 2 }
    })
  })
}

test "a period has its months of every year, and a long session counts whole on its day" {
  play(() => {
    club = new_club()
    (ann, bo) = baits_have_seasons(club)
    go_fishing(bo, club.mill, club.bread, hours: 168, fish: 0, day: "2024-01-31")
    for (period, total) in [
      (Period { months: Set.of([1]) }, Tally { fish: 2, hours: 172, empty_hours: 170 }),
      (Period { months: Set.of([2]) }, Tally {}),
      (Period { last_day: date("2024-01-31") }, Tally { hours: 168, empty_hours: 168 }),
      (Period { first_day: date("2026-12-20") }, Tally { fish: 2, hours: 4, empty_hours: 2 }),
      (Period { first_day: date("9999-12-31") }, Tally {}),
    ] {
      expect ann.send(Server.ponds.one(club.mill, period)).chart?.total == total
    }
  })
}

test "the server refuses a period that the page wouldn't send" {
  play(() => {
    (club, ann) = (new_club(), joined("ann"))
    for (period, status) in [
      (`{"months":[13]}`, 400),
      (`{"months":[0]}`, 400),
      (`{"months":[],"first_day":"2026-02-30"}`, 400),
      (`{"months":[],"first_day":"2026-07-11","last_day":"2026-07-10"}`, 400),
      (`{"months":[1,12],"first_day":"2026-07-10","last_day":"2026-07-10"}`, 200),
    ] {
      body = "\{\"pond_id\":\"{club.mill}\",\"period\":{period}}"
      expect ann.post("/_calls/ponds/one", body).status() == status
    }
  })
}

test "a bait's sessions elsewhere are those at the other ponds that the angler has unlocked" {
  play(() => {
    club = new_club()
    (ann, bo, weir) = three_ponds_are_fished(club)
    for_ann = ann.send(Server.ponds.elsewhere(club.mill))
    expect for_ann.keys().sorted() == ["Bread", "Corn", "Worm"]
    expect for_ann["Corn"]
      == Elsewhere { tally: Tally { fish: 12, hours: 12, empty_hours: 5 }, pond_count: 2 }

    for_bo = bo.send(Server.ponds.elsewhere(club.mill))
    expect for_bo.keys().sorted() == ["Corn", "Worm"]
    expect for_bo["Corn"]
      == Elsewhere { tally: Tally { fish: 10, hours: 8, empty_hours: 5 }, pond_count: 1 }

    // Naming another pond, or none, is no way round.
    for pond_id in [club.mill, weir, ""] {
      expect not bo.send(Server.ponds.elsewhere(pond_id)).has("Bread")
      expect club.secretary.send(Server.ponds.elsewhere(pond_id)).is_empty()
    }
  })
}
