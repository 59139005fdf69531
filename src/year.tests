// The year at a glance, on a pond's screen.
import test_tabs { BrowserTab, css }
import server/scenarios { becomes_true }
import ./helpers/accounts { joined }
import ./helpers/club { baits_have_seasons, new_club }
import ./helpers/reports { go_fishing, latest_entry, take_back }
import ./helpers/screens { bars_in, period_in }
import ./listings
import ./main { play }
import ./ponds

with scenarios, test_tabs

// Its name, its verdict and what that's from. `month` counts from 1.
fn glance_at(tab: BrowserTab, month: Int) -> List<Text> {
  tab.texts(css(".year li:nth-child({month}) a > *"))
}

const lucky_worm = "Worm is one person's luck or skill Few hours"

test "each month has its own verdict, whichever months are chosen, and keeps to the days" {
  play(() => {
    club = new_club()
    (ann, bo) = baits_have_seasons(club)
    tab = ann.open_tab("/ponds/{club.mill}{each("", "?months=5")}")
    expect glance_at(tab, 7) == ["July", "Corn is recommended Few hours", "4 sessions, 16 h"]
    expect glance_at(tab, 1) == ["January", lucky_worm, "2 sessions, 4 h"]
    expect glance_at(tab, 12) == ["December", lucky_worm, "2 sessions, 4 h"]
    expect tab.count(css(".year li")) == 12
      and tab.count(css(".year small", text: "No sessions")) == 9
    expect glance_at(tab, 2) == ["February", "No sessions"]

    go_fishing(bo, club.mill, club.worm, hours: 1, fish: 1, day: "2025-01-05")
    expect becomes_true(
      15s,
      () => glance_at(tab, 1) == ["January", "Worm is recommended Few hours", "3 sessions, 5 h"],
    )
    tab.type("First day", "2026-01-01")
    expect glance_at(tab, 1) == ["January", lucky_worm, "2 sessions, 4 h"]
    expect tab.is_visible("The year at a glance, from Jan 1, 2026 on")
  })
}

test "clicking a month charts it alone, and keeps the days" {
  play(() => {
    club = new_club()
    tab = baits_have_seasons(club).0
      .open_tab("/ponds/{club.mill}?months=7,12&from=2026-01-01&to=2026-11-30")
    expect glance_at(tab, 12) == ["December", "No sessions"]
    tab.click(css(".year h3", text: "January"))
    expect period_in(tab) == "January, from Jan 1, 2026 to Nov 30, 2026"
    expect bars_in(tab) == ["2 fish in 2 h", "0 fish in 2 h, 2 h empty"]
    expect tab.texts(css(".year [aria-current] h3")) == ["January"]
  })
}

test "a month's retired bait is marked" {
  play(() => {
    club = new_club()
    (ann, _) = baits_have_seasons(club)
    club.secretary.send(Server.listings.set_retired(club.worm, true))
    expect ann.open_tab("/ponds/{club.mill}").texts(css(".year li:has(.retired) h3"))
      == ["January", "December"]
  })
}

test "a withdrawn session is in no month, and a locked pond has no months" {
  play(() => {
    (club, cy) = (new_club(), joined("Cy"))
    (ann, _) = baits_have_seasons(club)
    go_fishing(cy, club.mill, club.bread, hours: 1, fish: 0, day: "2026-08-01")
    tab = cy.open_tab("/ponds/{club.mill}")
    expect glance_at(tab, 8) == ["August", "No bait is in the lead", "1 session, 1 h"]

    take_back(cy, latest_entry(cy))
    expect becomes_true(15s, () => tab.count(css(".locked")) == 1 and tab.count(css(".year")) == 0)
    expect cy.send(Server.ponds.year(club.mill)).is_empty()
    expect glance_at(ann.open_tab("/ponds/{club.mill}"), 8) == ["August", "No sessions"]
  })
}
