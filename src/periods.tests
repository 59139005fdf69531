// Chooses periods on a pond's screen, and compares it with figures that were worked out by hand.
import test_tabs { BrowserTab, css }
import server/scenarios { becomes_true, wait }
import ./helpers/accounts { joined }
import ./helpers/club { baits_have_seasons, new_club }
import ./helpers/reports { correct_fish, correct_to, date, go_fishing, latest_entry, take_back }
import ./helpers/screens { bars_in, column, period_in, totals_in, verdict_in }
import ./listings
import ./main { play }
import ./sessions { Report }

with scenarios, test_tabs

const winter = "months=1,2,3,11,12"

fn choose_winter(tab: BrowserTab) {
  for month in ["November", "December", "January", "February", "March"] { tab.click(month) }
}

fn has_no_sessions(tab: BrowserTab) -> Bool {
  tab.is_visible("There are no sessions that count in this period.")
    and tab.count(css(".verdict, .all-time, .bait-chart, .locked")) == 0
}

test "winter has a chart of its own, which a reload or a shared address shows again" {
  play(() => {
    club = new_club()
    (ann, bo) = baits_have_seasons(club)
    tab = ann.open_tab("/ponds/{club.mill}")
    expect period_in(tab) == "All time"
      and tab.texts(css(".period-picker [aria-pressed=true]")) == ["All time"]
    expect verdict_in(tab)[..2] == ["Club recommendation", "Corn"]
    expect bars_in(tab) == ["24 fish in 12 h, 4 h empty", "12 fish in 12 h"]

    choose_winter(tab)
    expect tab.address() == "/ponds/{club.mill}?{winter}"
    if each(false, true) { tab.reload() }
    for shown in [tab, bo.open_tab(tab.address())] {
      expect period_in(shown) == "November to March"
      expect shown.texts(css(".period-picker [aria-pressed=true]"))
        == ["Jan", "Feb", "Mar", "Nov", "Dec"]
      expect verdict_in(shown)[..2] == ["Club recommendation", "Worm"]
      expect bars_in(shown) == ["4 fish in 4 h", "0 fish in 4 h, 4 h empty"]
      expect shown.texts(css(".all-time")) == ["Corn is recommended over all time"]
      expect totals_in(shown) == ["4", "4", "8"]
      expect column(shown, 1) == ["Dec 20, 2026", "Dec 20, 2026", "Jan 15, 2026", "Jan 15, 2026"]
    }

    tab.click("December")
    expect period_in(tab) == "January to March and November" and totals_in(tab)[0] == "2"
    tab.back()
    expect period_in(tab) == "November to March"
  })
}

test "a period includes its first and last day" {
  play(() => {
    club = new_club()
    tab = baits_have_seasons(club).0.open_tab("/ponds/{club.mill}")
    tab.type("First day", "2026-01-15")
    tab.type("Last day", "2026-07-10")
    expect period_in(tab) == "From Jan 15, 2026 to Jul 10, 2026" and totals_in(tab)[0] == "6"
    expect verdict_in(tab)[..2] == ["Club recommendation", "Corn"]
    expect bars_in(tab) == ["24 fish in 10 h, 2 h empty", "10 fish in 10 h"]

    tab.type("First day", "2026-01-16")
    expect bars_in(tab) == ["24 fish in 8 h", "8 fish in 8 h"]
    tab.type("Last day", "2026-07-09")
    expect has_no_sessions(tab) and period_in(tab) == "From Jan 16, 2026 to Jul 9, 2026"
    expect totals_in(tab) == ["0", "0", "0"] and tab.is_visible("No sessions in this period")

    tab.type("Last day", "")
    tab.type("First day", "2026-07-01")
    choose_winter(tab)
    expect period_in(tab) == "November to March, from Jul 1, 2026 on"
    expect verdict_in(tab)[..2] == ["One person's luck or skill", "Worm"]
    expect column(tab, 1) == ["Dec 20, 2026", "Dec 20, 2026"] and column(tab, 2) == ["Bo", "Bo"]

    tab.click("All time")
    tab.reload()
    expect period_in(tab) == "All time" and tab.value("First day") == ""
  })
}

test "a pond starts on all time again when it's next opened, and Back finds the period" {
  play(() => {
    club = new_club()
    tab = baits_have_seasons(club).0.open_tab("/ponds/{club.mill}")
    tab.type("First day", "2026-07-01")
    tab.click("Ponds")
    tab.click("Mill Pond")
    expect period_in(tab) == "All time" and tab.value("First day") == ""

    tab.back()
    tab.back()
    expect period_in(tab) == "From Jul 1, 2026 on" and tab.value("First day") == "2026-07-01"
    tab.back()
    expect period_in(tab) == "All time" and tab.value("First day") == ""
  })
}

test "a session unlocks every period, until it's withdrawn" {
  play(() => {
    (club, cy) = (new_club(), joined("Cy"))
    (ann, _) = baits_have_seasons(club)
    go_fishing(cy, club.mill, club.bread, hours: 1, fish: 0, day: "2026-08-01")
    tab = cy.open_tab("/ponds/{club.mill}?{winter}")
    expect verdict_in(tab)[..2] == ["Club recommendation", "Worm"]
      and totals_in(tab) == ["4", "4", "8"]
    expect tab.texts(css(".who")) == ["With everyone", "Without Ann", "Without Bo"]
    expect tab.is_visible("Not tried in this period: Bread.")
    tab.visit("/ponds/{club.mill}?months=8")
    expect verdict_in(tab)
      == ["No bait in the lead", "No fish", "Every hour in this period has been empty."]

    take_back(cy, latest_entry(cy))
    august = ann.open_tab("/ponds/{club.mill}?months=8")
    expect has_no_sessions(august) and column(august, 6) == ["Withdrawn"]

    tab.visit("/ponds/{club.mill}")
    locked = tab.texts(css("main"))[0]
    expect tab.count(css(".locked")) == 1 and not locked.contains("Jul")
    for asked in ["months=7", "months=5", "months=8", "months=13", "from=2026-07-10"] {
      tab.visit("/ponds/{club.mill}?{asked}")
      expect tab.texts(css("main")) == [locked]
    }
  })
}

test "empty hours can move to another month for 48 hours, and no longer" {
  set_time_limit(5m)
  play(() => {
    (club, cy) = (new_club(), joined("Cy"))
    (ann, _) = baits_have_seasons(club)
    go_fishing(cy, club.mill, club.corn, hours: 20, fish: 0, day: "2026-07-31")
    tab = ann.open_tab("/ponds/{club.mill}")
    expect bars_in(tab).has("24 fish in 32 h, 24 h empty")
    tab.click("July")
    expect bars_in(tab) == ["8 fish in 8 h", "24 fish in 28 h, 20 h empty"]
    expect verdict_in(tab) == [
      "One person's luck or skill",
      "Worm",
      "It tops the chart, but loses its outright lead without Cy.",
    ]

    wait(1h)
    move_latest(cy, "2026-08-01")
    expect becomes_true(15s, () => verdict_in(tab)[..2] == ["Club recommendation", "Corn"])
    tab.click("All time")
    expect bars_in(tab).has("24 fish in 32 h, 24 h empty")
    tab.click("August")
    expect bars_in(tab) == ["0 fish in 20 h, 20 h empty"]

    tab.close()
    wait(47h)
    settled = latest_entry(cy)
    expect move_latest(cy, "2026-08-02") fails e and e.field == "day"
    expect latest_entry(cy) == settled
    correct_fish(cy, settled, 1)
    august = ann.open_tab("/ponds/{club.mill}?months=8")
    expect bars_in(august) == ["1 fish in 20 h"] and column(august, 1) == ["Aug 1, 2026"]
  })
}

fn move_latest(angler: scenarios.TestClient, day: Str) {
  entry = latest_entry(angler)
  correct_to(angler, entry, Report { ..entry.report, day: date(day) })
}

test "a period that can't be gets a message and no chart, and one click brings back all time" {
  play(() => {
    club = new_club()
    tab = baits_have_seasons(club).0.open_tab("/")
    for (asked, message) in [
      ("from=2026-07-11&to=2026-07-10", "The first day is after the last day."),
      ("months=7,13", "This address has a month that doesn't exist."),
      ("months=0", "This address has a month that doesn't exist."),
      ("months=July", "This address has a month that doesn't exist."),
      ("from=2026-02-30", "This address has a day that doesn't exist."),
      ("to=2026-02-30", "This address has a day that doesn't exist."),
    ] {
      tab.visit("/ponds/{club.mill}?{asked}")
      expect tab.texts(css("main [role=alert]")) == [message]
      expect tab.count(css(".verdict, .bait-chart, .year, .stats, table, .locked")) == 0
      tab.click("All time")
      expect period_in(tab) == "All time" and totals_in(tab)[0] == "8"
    }

    tab.type("First day", "2026-07-11")
    tab.type("Last day", "2026-07-10")
    expect tab.is_visible("The first day is after the last day.")
    tab.type("First day", "2026-07-10")
    expect period_in(tab) == "On Jul 10, 2026" and totals_in(tab)[0] == "4"
  })
}

test "what's said of a period isn't said of the whole pond" {
  play(() => {
    club = new_club()
    (ann, bo) = baits_have_seasons(club)
    for angler in [ann, bo] {
      go_fishing(angler, club.mill, club.corn, hours: 1, fish: 3, day: "2026-05-01")
    }

    tab = ann.open_tab("/ponds/{club.mill}?months=5")
    expect verdict_in(tab)[2].ends_with("No other bait has been tried here in this period.")

    go_fishing(bo, club.mill, club.worm, hours: 1, fish: 1, day: "2026-05-01")
    tab.reload()
    expect verdict_in(tab)[2].ends_with("Only Bo has tried another bait in this period.")
    tab.click(css(".who", text: "Without Bo"))
    expect bars_in(tab) == ["3 fish in 1 h", "Nobody else has tried it in this period"]
  })
}

test "the all-time verdict is given only where it differs, with its own marks" {
  play(() => {
    (club, ann, bo) = (new_club(), joined("Ann"), joined("Bo"))
    go_fishing(ann, club.mill, club.corn, hours: 1, fish: 3, day: "2026-05-01")
    tab = ann.open_tab("/ponds/{club.mill}?months=5")
    expect verdict_in(tab)[1] == "Corn" and tab.count(css(".all-time")) == 0

    // The bait is the same, but only May's verdict is of luck.
    go_fishing(bo, club.mill, club.corn, hours: 1, fish: 3, day: "2026-06-01")
    club.secretary.send(Server.listings.set_retired(club.corn, true))
    tab.reload()
    expect tab.texts(css(".all-time")) == ["Corn Retired is recommended over all time Few hours"]

    go_fishing(bo, club.mill, club.worm, hours: 10, fish: 30, day: "2026-06-01")
    tab.reload()
    expect tab.texts(css(".all-time")) == ["No bait is in the lead over all time"]

    go_fishing(bo, club.mill, club.worm, hours: 1, fish: 4, day: "2026-06-01")
    tab.reload()
    expect tab.texts(css(".all-time")) == ["Worm is one person's luck or skill over all time"]
  })
}

test "on a slow network no choice is lost, and a chart keeps its own period's name" {
  play(() => {
    club = new_club()
    tab = baits_have_seasons(club).0.open_tab("/ponds/{club.mill}")
    tab.set_network(:lost_reply(99), only: "/_calls/ponds/one")
    choose_winter(tab)
    tab.type("First day", "2026-01-01")
    expect period_in(tab) == "All time" and verdict_in(tab)[1] == "Corn"
    tab.set_network(:ok)
    expect becomes_true(30s, () => period_in(tab) == "November to March, from Jan 1, 2026 on")
    expect verdict_in(tab)[1] == "Worm"
  })
}

// This needs a real date field and layout, so it runs in Chromium.
test "on a phone, each choice fits a thumb, and typing 30 February gets a message and no chart" {
  set_time_limit(5m)
  play(() => {
    club = new_club()
    tab = baits_have_seasons(club).0.open_tab("/ponds/{club.mill}")
    tab.resize(360, 800)
    controls = tab.bounding_boxes(css(".period-picker :is(button, input)"))
    expect controls.size == 15 and controls.all(box => box.width >= 44.0 and box.height >= 44.0)
    expect not tab.overflows_horizontally(css("html, .period-picker"))

    message = "That day is incomplete, or doesn't exist."
    tab.focus("First day")
    for digit in "02302026".chars { tab.press("{digit}") }
    expect tab.is_visible(message) and not tab.is_visible(css(".verdict"))
    tab.click("All time")
    expect not tab.is_visible(message) and tab.is_visible(css(".verdict"))

    tab.focus("Last day")
    for digit in "07102026".chars { tab.press("{digit}") }
    expect period_in(tab) == "Up to Jul 10, 2026" and totals_in(tab)[0] == "6"
  })
}
