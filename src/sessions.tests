import tasks
import server/scenarios { anonymous, kill, start, wait }
import ./helpers/accounts { joined }
import ./helpers/club { new_club }
import ./helpers/reports { correct_fish, date, go_fishing, latest_entry, report_of, take_back }
import ./listings
import ./main { play }

with scenarios

test "a logbook has its angler's sessions and nobody else's, even after a restart" {
  play(() => {
    (club, ann) = (new_club(), joined("ann"))
    go_fishing(ann, club.mill, club.corn, hours: 2.5, fish: 0)
    go_fishing(joined("bo"), club.mill, club.bread, hours: 1, fish: 3)
    go_fishing(ann, club.lake, club.worm, hours: 4, fish: 7)
    kill()
    start([])
    entries = ann.send(Server.sessions.mine()).entries
    expect entries.map(it => "{it.pond}, {it.bait}, {it.report.hours}, {it.report.fish}")
      == ["Long Lake, Worm, 4.00, 7", "Mill Pond, Corn, 2.50, 0"]
    expect anonymous().send(Server.sessions.mine()) fails e and e.kind is :signed_out
  })
}

test "a session needs a pond and a bait that are in use" {
  play(() => {
    (club, ann) = (new_club(), joined("ann"))
    for id in [club.lake, club.worm] { club.secretary.send(Server.listings.set_retired(id, true)) }
    for (pond_id, bait_id, refusal) in [
      (club.lake, club.corn, "Long Lake has been retired, and takes no new sessions."),
      (club.mill, club.worm, "Worm has been retired, and takes no new sessions."),
      (club.corn, club.corn, "That pond isn't on the club's list."),
      (club.mill, club.mill, "That bait isn't on the club's list."),
    ] {
      expect go_fishing(ann, pond_id, bait_id, hours: 1, fish: 1) fails e and e.message == refusal
    }
  })
}

test "the server refuses hours and fish that the form wouldn't send" {
  play(() => {
    (club, ann) = (new_club(), joined("ann"))
    for (hours, fish, status) in [
      (0, 1, 400), (-2, 0, 400), (169, 1, 400), (1, -1, 400), (168, 0, 200),
    ] {
      report =
        "\{\"bait_id\":\"{club.corn}\",\"day\":\"2027-02-28\",\"hours\":{hours},\"fish\":{fish}}"
      body = "\{\"pond_id\":\"{club.mill}\",\"report\":{report}}"
      expect ann.post("/_calls/sessions/add", body).status() == status
    }
  })
}

test "a day can be reported once it has begun somewhere" {
  play(() => {
    (club, ann) = (new_club(), joined("ann"))
    tomorrows = Report { ..report_of(club.corn, 1, 1), day: date("2027-03-02") }
    expect ann.send(Server.sessions.add(club.mill, tomorrows)) fails e
      and e.message == "That day hasn't come yet."
    wait(1h)
    ann.send(Server.sessions.add(club.mill, tomorrows))
  })
}

test "an angler can report 500 sessions a day, and no more even if they're sent at once" {
  set_time_limit(5m)
  play(() => {
    (club, ann) = (new_club(), joined("ann"))
    for _ in 0..499 { go_fishing(ann, club.mill, club.corn, hours: 1, fish: 0) }
    reporting = Server.sessions.add(club.lake, report_of(club.worm, 1, 0))
    replies = tasks.map_index(3, _ => ann.post_call(reporting))
    expect replies.count(reply => reply.status() == 200) == 1
    expect replies.count(reply => reply.contains("up to 500 sessions in one day")) == 2

    // That doesn't stop their corrections, or anyone else's reports.
    correct_fish(ann, latest_entry(ann), 1)
    joined("bo").send(reporting)

    // A withdrawal makes no room, so they have to wait for the next day.
    take_back(ann, latest_entry(ann))
    expect ann.post_call(reporting).contains("up to 500 sessions in one day")
    wait(15h)
    ann.send(reporting)
  })
}

test "a session is saved once, even if the server crashes or its disk fails" {
  play(() => {
    (club, ann) = (new_club(), joined("ann"))
    reporting = Server.sessions.add(club.mill, report_of(club.corn, 3, 0))
    same_call = ann.with_header("idempotency-key", "first-report")
    _ = simulate(() => same_call.post_call(reporting))
    same_call.send(reporting)
    expect ann.send(Server.sessions.mine()).entries.size == 1
  })
}

test "nobody can correct or withdraw another's session, not even a secretary" {
  play(() => {
    (club, ann) = (new_club(), joined("ann"))
    go_fishing(ann, club.mill, club.corn, hours: 3, fish: 0)
    entry = latest_entry(ann)

    // Nor does the refusal say whether it has been withdrawn.
    if each(false, true) { take_back(ann, entry) }
    for other in [joined("bo"), club.secretary] {
      expect correct_fish(other, entry, 9) fails e and e.kind is :not_found
      expect take_back(other, entry) fails e and e.kind is :not_found
    }
  })
}

test "a screen that's out of date can't overwrite or withdraw a corrected session" {
  play(() => {
    (club, ann) = (new_club(), joined("ann"))
    go_fishing(ann, club.mill, club.corn, hours: 3, fish: 40)
    stale = latest_entry(ann)
    correct_fish(ann, stale, 4)
    expect correct_fish(ann, stale, 5) fails e and e.code == "changed_elsewhere"
    expect take_back(ann, stale) fails e and e.code == "changed_elsewhere"
    expect latest_entry(ann).report.fish == 4
  })
}

test "when a session is corrected and withdrawn at once, just one of those is saved" {
  play(() => {
    (club, ann) = (new_club(), joined("ann"))
    go_fishing(ann, club.mill, club.corn, hours: 3, fish: 0)
    Entry { id, report, .. } = latest_entry(ann)
    typed = Report { ..report, fish: 2 }
    simulate(only: [], () => {
      were_saved = tasks.map_index(2, i => match i {
        0 => ann.post_call(Server.sessions.correct(id, Edit.of(report, typed))).status() == 200
        else => ann.post_call(Server.sessions.withdraw(id, Seen.of(report))).status() == 200
      })

      left = ann.send(Server.sessions.mine()).entries.map(it => (it.report, it.is_withdrawn))
      expect were_saved[0] != were_saved[1]
      expect left == [if were_saved[0] { (typed, false) } else { (report, true) }]
    })
  })
}

test "a correction can keep a retired pond and bait, but can't choose one, or a future day" {
  play(() => {
    (club, ann) = (new_club(), joined("ann"))
    go_fishing(ann, club.mill, club.corn, hours: 3, fish: 40)
    for id in [club.mill, club.corn, club.worm] {
      club.secretary.send(Server.listings.set_retired(id, true))
    }

    correct_fish(ann, latest_entry(ann), 4)

    Entry { id, report, .. } = latest_entry(ann)
    for typed in [
      Report { ..report, bait_id: club.worm },
      Report { ..report, day: date("2099-01-01") },
    ] {
      expect ann.send(Server.sessions.correct(id, Edit.of(report, typed))) fails e
        and e.kind is :invalid
    }
  })
}
