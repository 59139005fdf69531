import calls { Seen }
import server/access_test { Customer }
import server/scenarios { anonymous }
import server/two_worlds
import ./helpers/accounts { id_of, joined, signed_in }
import ./helpers/club { add_listing, new_club }
import ./helpers/reports { go_fishing, latest_entry, report_of, take_back }
import ./main { play }
import ./people
import ./sessions

// This fails if a user can see or change what's another's, or use what's only for a secretary. It
// finds each export by itself, and what the club is meant to share is listed here.
test "each route keeps users apart" with scenarios {
  set_time_limit(5m)
  access_test.run(play, set_up_users, [
    :shared("/_calls/account/join"),
    :shared("/_calls/reset/*"),
    :shared("/_calls/listings/list"),
    :shared_reply("/_calls/ponds/cards"),  // It names every pond. A test below covers its charts.
    :shared_reply("/_calls/revisions/current"),  // Likewise, and it counts the lists' changes.
    :shared_input("/_calls/sessions/*", "pond_id"),
    :shared_input("/_calls/sessions/*", "bait_id"),
    :shared_input("/_calls/ponds/*", "pond_id"),
  ])
}

// The test above lets a `:shared` route send anything. This one plays a scene twice, changing only
// a secret, and fails if any route then sends an outsider something different.
test "only a secretary can tell what an angler's email address is" with scenarios {
  set_time_limit(5m)
  two_worlds.run(play, worlds => {
    (admin, bo) = (signed_in("admin"), joined("bo"))
    club = new_club()
    go_fishing(bo, club.mill, club.corn, hours: 1, fish: 1)
    _ = worlds.secretly_either(
      owner: admin,
      outsiders: [bo, anonymous()],
      () => admin.post_call(Server.people.invite("Ann", "ann@example.com", :angler)),
      () => admin.post_call(Server.people.invite("Ann", "amy@example.com", :angler)),
    )
  })
}

// Reporting a session at the pond is meant to show them, so the outsiders don't try that.
test "nobody learns what was caught at a pond that they haven't fished" with scenarios {
  set_time_limit(5m)
  two_worlds.run(
    play,
    worlds => {
      (club, ann, bo) = (new_club(), joined("ann"), joined("bo"))
      for outsider in [bo, club.secretary] {
        go_fishing(outsider, club.lake, club.corn, hours: 1, fish: 1)
      }

      go_fishing(ann, club.lake, club.worm, hours: 1, fish: 2)
      _ = worlds.secretly_either(
        owner: ann,
        outsiders: [bo, club.secretary, anonymous()],
        () => ann.post_call(Server.sessions.add(club.mill, report_of(club.corn, 2, 9))),
        () => ann.post_call(Server.sessions.add(club.mill, report_of(club.worm, 5, 0))),
      )
    },
    except: ["POST /_calls/sessions/add"],
  )
}

test "nobody learns whether anyone has been to a pond that they haven't fished" with scenarios {
  set_time_limit(5m)
  two_worlds.run(
    play,
    worlds => {
      (club, ann, bo) = (new_club(), joined("ann"), joined("bo"))
      go_fishing(bo, club.lake, club.corn, hours: 1, fish: 1)
      _ = worlds.secretly(
        owner: ann,
        outsiders: [bo, club.secretary],
        () => ann.post_call(Server.sessions.add(club.mill, report_of(club.corn, 2, 9))),
      )
    },
    except: ["POST /_calls/sessions/add"],
  )
}

test "someone who has withdrawn their only session can't tell who else has" with scenarios {
  set_time_limit(5m)
  two_worlds.run(
    play,
    worlds => {
      (club, ann, bo) = (new_club(), joined("ann"), joined("bo"))
      for angler in [ann, bo] { go_fishing(angler, club.mill, club.corn, hours: 1, fish: 1) }
      take_back(bo, latest_entry(bo))
      entry = latest_entry(ann)
      _ = worlds.secretly(
        owner: ann,
        outsiders: [bo, club.secretary],
        () => ann.post_call(Server.sessions.withdraw(entry.id, Seen.of(entry.report))),
      )
    },
    except: ["POST /_calls/sessions/add"],
  )
}

// List what a lower role may use after `except`, so that a route that's added later is refused too.
const only_for_admins = """
  /_calls/people/* except /_calls/people/list /_calls/people/invite /_calls/people/withdraw
  /_calls/people/set_disabled
  """

// This is called for each of two users, on one server. If the test can't make an export work, it
// prints a line to add here, and a release waits for that.
fn set_up_users(name: Str) -> Customer {
  (user, signed_out, admin) = (joined(name), joined("old-{name}"), signed_in("admin"))
  expect signed_out.post("/_calls/sign_out", "").status() == 204
  (clerk, leaver) = (joined("clerk-{name}", :secretary), joined("left-{name}", :secretary))
  leaver_id = id_of(admin, "left-{name}")
  pond_id = add_listing(admin, :pond, "Pond {name.size}")
  bait_id = add_listing(admin, :bait, "Bait {name.size}")
  go_fishing(user, pond_id, bait_id, hours: 2, fish: 1, note: "A note by {name}")

  Customer {
    people: [user],
    staff: [copy admin, copy clerk],  // They may see every user's data.
    staff_only: [
      "/_calls/people/*", "/_calls/listings/add", "/_calls/listings/update",
      "/_calls/listings/set_retired",
    ],
    refused: [(signed_out, "/_calls/account/my_name"), (clerk, only_for_admins)],
    leavers: [(leaver, admin.new_call(Server.people.set_disabled(leaver_id, true)))],
  }
}
