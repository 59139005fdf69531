import server/scenarios { anonymous, kill, start, wait }
import ./account { joined }
import ./club { date, go_fishing, new_club, report_of }
import ./main { play }
import ./listings

with scenarios

test "a logbook has its angler's sessions and nobody else's, even after a restart" {
  play(() => {
    (club, ann) = (new_club(), joined("ann"))
    go_fishing(ann, club.mill, club.corn, hours: 2.5, fish: 0)
    go_fishing(joined("bo"), club.mill, club.bread, hours: 1, fish: 3)
    go_fishing(ann, club.lake, club.worm, hours: 4, fish: 7)
    kill()
    start([])
    entries = ann.send(Server.sessions.mine()).entries
    expect entries.map(it => "{it.pond}, {it.bait}, {it.report.hours}, {it.report.fish}")
      == ["Long Lake, Worm, 4.00, 7", "Mill Pond, Corn, 2.50, 0"]
    expect anonymous().send(Server.sessions.mine()) fails e and e.kind is :signed_out
  })
}

test "a session needs a pond and a bait that are in use" {
  play(() => {
    (club, ann) = (new_club(), joined("ann"))
    for id in [club.lake, club.worm] { club.secretary.send(Server.listings.set_retired(id, true)) }
    for (pond_id, bait_id, refusal) in [
      (club.lake, club.corn, "Long Lake has been retired, and takes no new sessions."),
      (club.mill, club.worm, "Worm has been retired, and takes no new sessions."),
      (club.corn, club.corn, "That pond isn't on the club's list."),
      (club.mill, club.mill, "That bait isn't on the club's list."),
    ] {
      expect go_fishing(ann, pond_id, bait_id, hours: 1, fish: 1) fails e and e.message == refusal
    }
  })
}

test "a day can be reported once it has begun somewhere" {
  play(() => {
    (club, ann) = (new_club(), joined("ann"))
    tomorrows = Report { ..report_of(club.corn, 1, 1), day: date("2027-03-02") }
    expect ann.send(Server.sessions.add(club.mill, tomorrows)) fails e
      and e.message == "That day hasn't come yet."
    wait(1h)
    ann.send(Server.sessions.add(club.mill, tomorrows))
  })
}

test "a session is saved once, even if the server crashes or its disk fails" {
  play(() => {
    (club, ann) = (new_club(), joined("ann"))
    reporting = Server.sessions.add(club.mill, report_of(club.corn, 3, 0))
    same_call = ann.with_header("idempotency-key", "first-report")
    _ = simulate(() => same_call.post_call(reporting))
    same_call.send(reporting)
    expect ann.send(Server.sessions.mine()).entries.size == 1
  })
}
