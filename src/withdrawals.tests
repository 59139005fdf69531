// What a withdrawn session leaves behind, and what it no longer does.
import test_tabs { css }
import server/scenarios { TestClient, becomes_true, kill, start }
import ./helpers/accounts { joined }
import ./helpers/club { Club, corn_is_recommended, new_club }
import ./helpers/reports { correct_fish, go_fishing, latest_entry, take_back }
import ./helpers/screens { column, verdict_in }
import ./listings
import ./main { play }
import ./ponds

with scenarios, test_tabs

fn cy_has_a_windy_day(club: Club) -> TestClient {
  cy = joined("Cy")
  go_fishing(cy, club.mill, club.corn, hours: 8, fish: 0, note: "Windy")
  cy
}

test "a withdrawn session stays in the pond's log, without its note, and counts for nothing" {
  play(() => {
    club = new_club()
    (ann, cy) = (corn_is_recommended(club), cy_has_a_windy_day(club))
    tab = ann.open_tab("/ponds/{club.mill}")
    expect verdict_in(tab)[..2] == ["One person's luck or skill", "Worm"]
    expect tab.texts(css(".bait-chart small")) == ["4 fish in 4 h", "8 fish in 12 h, 8 h empty"]

    take_back(cy, latest_entry(cy))
    tab.reload()
    expect verdict_in(tab)[..2] == ["Club recommendation", "Corn"]
    expect tab.texts(css(".bait-chart small")) == ["8 fish in 4 h", "4 fish in 4 h"]
    expect tab.texts(css(".stats dd")) == ["4", "12", "8", "0 of them empty", "1.50"]
    expect tab.texts(css(".who")) == ["With everyone", "Without Ann", "Without Bo"]
    expect column(tab, 2) == ["Cy", "Bo", "Bo", "Ann", "Ann"]
    expect tab.texts(css("tr.withdrawn > *"))
      == ["Feb 28, 2027", "Cy", "Corn", "8", "Empty", "Withdrawn"]
    expect not ann.post_call(Server.ponds.log(club.mill)).contains("Windy")

    tab.click("Ponds")
    expect verdict_in(tab) == ["Club recommendation", "Corn", "From 4 sessions by 2 anglers"]
  })
}

test "a withdrawn session unlocks nothing, and stays in its logbook for good" {
  play(() => {
    club = new_club()
    (_, cy) = (corn_is_recommended(club), cy_has_a_windy_day(club))
    take_back(cy, latest_entry(cy))
    kill()
    start([])
    tab = cy.open_tab("/ponds/{club.mill}")
    expect tab.count(css(".locked")) == 1 and cy.send(Server.ponds.log(club.mill)).is_empty()

    tab.click("Logbook")
    expect tab.texts(css("tr.withdrawn > *"))
      == ["Feb 28, 2027", "Mill Pond", "Corn", "8", "Empty", "Withdrawn", ""]
    expect tab.texts(css(".stats dd")) == ["0", "0", "0", "0 of them empty", "0.00"]
    (entry, refusal) = (latest_entry(cy), "You've already withdrawn that session.")
    expect entry.report.note == "" and not entry.may_withdraw
    expect correct_fish(cy, entry, each(0, 1)) fails e and e.message == refusal
    expect take_back(cy, entry) fails e and e.message == refusal

    go_fishing(cy, club.mill, club.worm, hours: 1, fish: 1)
    tab.visit("/ponds/{club.mill}")
    expect tab.texts(css(".stats dd"))[0] == "5"
    expect column(tab, 6) == ["", "Withdrawn", "", "", "", ""]
    expect verdict_in(tab)[..2] == ["Club recommendation", "Corn"]
  })
}

test "a withdrawn session keeps no retired pond on the first screen" {
  play(() => {
    club = new_club()
    cy = cy_has_a_windy_day(club)
    club.secretary.send(Server.listings.set_retired(club.mill, true))
    expect cy.open_tab("/").texts(css(".pond-card h2")) == ["Mill Pond", "Long Lake"]
    take_back(cy, latest_entry(cy))
    expect cy.open_tab("/").texts(css(".pond-card h2")) == ["Long Lake"]
  })
}

test "a correction's form closes if the session is withdrawn elsewhere" {
  play(() => {
    cy = cy_has_a_windy_day(new_club())
    tab = cy.open_tab("/logbook")
    tab.click("Change Corn at Mill Pond on Feb 28, 2027")
    tab.click("Correct")
    expect tab.is_visible("Save correction")
    take_back(cy, latest_entry(cy))
    expect becomes_true(15s, () => not tab.is_visible("Save correction"))
  })
}
