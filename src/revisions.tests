import calls
import server/scenarios
import ./helpers/accounts { joined, rename }
import ./helpers/club { new_club }
import ./helpers/reports { go_fishing }
import ./main { play }

test "a revision doesn't change for a locked pond or a refusal, but does for a name on a chart"
    with scenarios {
  play(() => {
    (club, ann, bo, cy) = (new_club(), joined("Ann"), joined("Bo"), joined("Cy"))
    for angler in [ann, bo] { go_fishing(angler, club.mill, club.corn, hours: 2, fish: 4) }
    watched = ann.send(Server.revisions.current())

    go_fishing(cy, club.lake, club.corn, hours: 1, fish: 1)
    rename(cy, "Cyril")
    expect go_fishing(bo, club.mill, club.corn, hours: 1, fish: 1, day: "2030-06-01") fails e
      and e.field == "day"
    expect ann.send(Server.revisions.current()) == watched

    rename(bo, "Bob")
    expect ann.send(Server.revisions.current()) != watched
  })
}
