// What a pond's log says of a session that has been corrected.
import test_tabs { css }
import server/scenarios { wait }
import ./helpers/accounts { joined }
import ./helpers/club { new_club, rename_listing }
import ./helpers/reports {
  correct_fish, correct_to, date, go_fishing, latest_entry, report_of, take_back,
}
import ./helpers/screens { column }
import ./main { play }
import ./ponds
import ./sessions { Report }

with scenarios, test_tabs

test "the log has the fish as first reported, and no version in between or earlier note" {
  play(() => {
    (club, ann) = (new_club(), joined("Ann"))
    empty = report_of(club.corn, 3, 0)
    ann.send(Server.sessions.add(club.mill, Report { ..empty, note: "Windy" }))
    correct_fish(ann, latest_entry(ann), 2)
    wait(168h)
    correct_fish(ann, latest_entry(ann), 9)
    tab = ann.open_tab("/ponds/{club.mill}")
    expect tab.texts(css(".bait-chart small")) == ["9 fish in 3 h"]
    expect column(tab, 6) == ["Corrected First reported as no fish Windy"]

    correct_to(ann, latest_entry(ann), Report { ..empty, note: "Calm" })
    tab.reload()
    expect column(tab, 6) == ["Corrected Calm"]
    expect not ann.post_call(Server.ponds.log(club.mill)).contains("Windy")
  })
}

test "a withdrawn session has its first figures too, with the bait's present name" {
  play(() => {
    (club, ann, bo) = (new_club(), joined("Ann"), joined("Bo"))
    go_fishing(ann, club.mill, club.corn, hours: 2, fish: 4)
    go_fishing(bo, club.mill, club.worm, hours: 25, fish: 1)
    correct_to(bo, latest_entry(bo), report_of(club.corn, 2.5, 1))
    take_back(bo, latest_entry(bo))
    rename_listing(club.secretary, club.worm, "Worm", "Lobworm")
    expect ann.open_tab("/ponds/{club.mill}").texts(css("tr.withdrawn > *")) == [
      "Feb 28, 2027",
      "Bo",
      "Corn",
      "2.5",
      "1",
      "Withdrawn Corrected First reported as Lobworm and 25 hours",
    ]
  })
}

test "the log has all four first figures if they all differ" {
  play(() => {
    (club, ann) = (new_club(), joined("Ann"))
    go_fishing(ann, club.mill, club.worm, hours: 1, fish: 9_999)
    correct_to(ann, latest_entry(ann), Report {
      ..report_of(club.corn, 2, 0),
      day: date("2027-02-01"),
    })

    expect column(ann.open_tab("/ponds/{club.mill}"), 6)
      == ["Corrected First reported as Feb 28, 2027, Worm, 1 hour, and 9,999 fish"]
  })
}
