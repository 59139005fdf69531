// Reads a pond's screen back, and compares it with figures that were worked out by hand.
import test_server
import test_tabs { BrowserTab, css }
import server/scenarios { becomes_true }
import ./helpers/accounts { joined, second_admin }
import ./helpers/club { add_listing, ann_gets_lucky, new_club, rename_listing }
import ./helpers/reports { correct_fish, go_fishing, latest_entry, take_back }
import ./helpers/screens { column, fill_in, verdict_in }
import ./listings
import ./main { play }
import ./sessions { Report }

with scenarios, test_tabs

// The style of one part of a bait's row, which counts from 1.
fn style_of(tab: BrowserTab, row: Int, part: Str) -> Text? {
  tab.attribute(css(".bait-chart li:nth-child({row}) {part}"), "style")
}

test "the chart pools everyone's hours, and names the anglers that the lead depends on" {
  play(() => {
    club = new_club()
    tab = ann_gets_lucky(club).open_tab("/ponds/{club.mill}")
    expect verdict_in(tab) == [
      "One person's luck or skill",
      "Corn",
      "It tops the chart, but loses its outright lead without Ann or Cy.",
    ]
    expect tab.texts(css(".bait-chart strong")) == ["Corn", "Worm", "Bread"]
    expect tab.texts(css(".tone-luck .leader strong")) == ["Corn"]
    expect tab.texts(css(".rate")) == ["2.00", "1.50", "0.50"]
    expect tab.texts(css(".bait-chart small"))
      == ["16 fish in 8 h, 2.5 h empty", "6 fish in 4 h", "1 fish in 2 h"]
    expect tab.texts(css(".stats dd")) == ["6", "23", "14", "2.5 of them empty", "1.64"]

    // The full width is 14 fish in 3 hours, which is corn's rate without Bo.
    expect style_of(tab, 1, ".bar") == "width: 42.9%;"
      and style_of(tab, 3, ".bar") == "width: 10.7%;"
    expect tab.count(css(".dot")) == 4
    expect style_of(tab, 1, `[data-tip="0.40 without Ann"]`) == "left: 8.6%;"
    expect style_of(tab, 1, `[data-tip="4.67 without Bo"]`) == "left: 100%;"
  })
}

test "picking an angler redraws the chart without them" {
  play(() => {
    club = new_club()
    tab = ann_gets_lucky(club).open_tab("/ponds/{club.mill}")
    expect tab.texts(css(".who")) == ["With everyone", "Without Ann", "Without Cy", "Without Bo"]
    expect tab.texts(css("[role=tab] .badge"))
      == ["Corn on top", "Worm on top", "A tie", "Corn on top"]
    expect tab.texts(css("[role=tab] .warning")) == ["Worm on top", "A tie"]

    tab.click(css(".who", text: "Without Ann"))
    expect tab.is_visible("Fish per hour, without Ann")
      and tab.is_visible("Nobody else has tried it")
    expect tab.texts(css(".rate")) == ["0.40", "1.50", "–"]
    expect tab.texts(css(".leader strong")) == ["Worm"]
    expect style_of(tab, 1, ".bar") == "width: 8.6%;"
      and style_of(tab, 1, ".outline") == "width: 42.9%;"
  })
}

test "an empty session unlocks the chart, and its hours are in it at once" {
  play(() => {
    club = new_club()
    _ = ann_gets_lucky(club)
    tab = joined("Di").open_tab("/ponds/{club.mill}")
    expect tab.is_visible("Report a session here to see the chart. An empty one counts.")
    expect not tab.has_text(css("main"), "Corn")

    tab.click("Report a session")
    fill_in(tab, "Corn", hours: "8", fish: "0")
    tab.click("Save session")
    expect tab.texts(css(".bait-chart strong")) == ["Worm", "Corn", "Bread"]
    expect tab.texts(css(".rate")) == ["1.50", "1.00", "0.50"]
    expect tab.texts(css(".who"))[1] == "Without Di"
  })
}

test "an open chart follows what others report and withdraw" {
  play(() => {
    (club, ann, bo, cy) = (new_club(), joined("Ann"), joined("Bo"), joined("Cy"))
    go_fishing(ann, club.mill, club.corn, hours: 2, fish: 4)
    go_fishing(bo, club.mill, club.corn, hours: 2, fish: 4)
    tab = ann.open_tab("/ponds/{club.mill}")
    expect verdict_in(tab) == [
      "Club recommendation",
      "Corn",
      "It stays on top whichever of the 2 anglers is left out. No other bait has been tried here.",
    ]
    expect tab.is_visible("Not tried here yet: Bread and Worm.")
    club.secretary.send(Server.listings.set_retired(club.bread, true))
    expect becomes_true(15s, () => tab.is_visible("Not tried here yet: Worm."))

    go_fishing(cy, club.mill, club.worm, hours: 48, fish: 1)
    expect becomes_true(15s, () => verdict_in(tab)[2].ends_with("Only Cy has tried another bait."))
    expect tab.texts(css(".rate")) == ["2.00", "0.021"]

    tab.click(css(".who", text: "Without Bo"))
    take_back(bo, latest_entry(bo))
    expect becomes_true(15s, () => verdict_in(tab)[0] == "One person's luck or skill")
    expect tab.is_visible("Fish per hour, with everyone")
  })
}

test "nothing is recommended while there are no fish, or the best baits are tied" {
  play(() => {
    (club, ann) = (new_club(), joined("Ann"))
    go_fishing(ann, club.mill, club.corn, hours: 2, fish: 0)
    tab = ann.open_tab("/ponds/{club.mill}")
    expect verdict_in(tab)
      == ["No bait in the lead", "No fish", "Every hour here has been empty so far."]
    expect tab.texts(css("[role=tab] .badge")) == ["No fish", "No sessions"]

    go_fishing(ann, club.mill, club.corn, hours: 1, fish: 3)
    go_fishing(ann, club.mill, club.worm, hours: 1, fish: 1)
    tab.reload()
    expect verdict_in(tab)[1] == "A tie" and tab.count(css(".leader")) == 0
  })
}

test "a season's only fish doesn't show as a rate of zero" {
  play(() => {
    (club, ann) = (new_club(), joined("Ann"))
    for _ in 0..13 { go_fishing(ann, club.mill, club.corn, hours: 168, fish: 0) }
    go_fishing(ann, club.mill, club.corn, hours: 16, fish: 1)
    go_fishing(ann, club.mill, club.worm, hours: 16, fish: 0)
    expect ann.open_tab("/ponds/{club.mill}").texts(css(".rate")) == ["0.00045", "0.00"]
  })
}

test "a pond's log has everyone's sessions there, and says which were corrected" {
  play(() => {
    club = new_club()
    ann = ann_gets_lucky(club)
    correct_fish(ann, latest_entry(ann), 3)

    // Saving a session as it was isn't a correction.
    correct_fish(ann, ann.send(Server.sessions.mine()).entries[1], 14)
    tab = ann.open_tab("/ponds/{club.mill}")
    expect column(tab, 2) == ["Ann", "Ann", "Bo", "Bo", "Bo", "Cy"]
    expect column(tab, 3) == ["Bread", "Corn", "Worm", "Corn", "Corn", "Worm"]
    expect column(tab, 4) == ["2", "3", "1", "2.5", "2.5", "3"]
    expect column(tab, 5) == ["3", "14", "2", "Empty", "2", "4"]
    expect column(tab, 6) == ["Corrected First reported as 1 fish", "", "", "", "", ""]
  })
}

test "a chart is drawn even if its pond's log doesn't come" {
  play(() => {
    club = new_club()
    tab = ann_gets_lucky(club).open_tab("/")
    tab.set_network(:lost_reply(99), only: "/_calls/ponds/log")
    tab.click("Mill Pond")
    expect becomes_true(5s, () => tab.texts(css(".rate")) == ["2.00", "1.50", "0.50"])
  })
}

test "a log that never comes says so under its chart, until it does" {
  play(() => {
    tab = ann_gets_lucky(new_club()).open_tab("/")
    tab.set_network(:lost_request(test_server.every_time), only: "/_calls/ponds/log")
    tab.click("Mill Pond")
    expect becomes_true(2m, () => tab.is_visible("The log couldn't be loaded."))
    expect tab.texts(css(".rate")) == ["2.00", "1.50", "0.50"]
    tab.set_network(:ok)
    expect becomes_true(2m, () => tab.count(css("tbody tr")) == 6)
  })
}

test "the first screen sums up the ponds that an angler has fished, and locks the rest" {
  play(() => {
    club = new_club()
    tab = ann_gets_lucky(club).open_tab("/")
    expect tab.texts(css(".pond-card h2")) == ["Mill Pond", "Long Lake"]
    expect verdict_in(tab) == ["One person's luck or skill", "Corn", "From 6 sessions by 3 anglers"]
    expect tab.texts(css(".name")) == ["Corn Few hours", "Worm Few hours", "Bread Few hours"]
    expect tab.texts(css(".rate")) == ["2.00 fish/h", "1.50 fish/h", "0.50 fish/h"]
    expect style_of(tab, 2, ".bar") == "width: 75%;" and tab.count(css(".locked")) == 1

    for id in [club.mill, club.lake] { club.secretary.send(Server.listings.set_retired(id, true)) }
    tab.reload()
    expect tab.texts(css(".pond-card h2")) == ["Mill Pond"]
    tab.click("Mill Pond")
    expect tab.is_visible("Leave one angler out") and not tab.is_visible("Report a session")
  })
}

test "a chart uses an angler's new name" {
  play(() => {
    club = new_club()
    go_fishing(club.secretary, club.mill, club.corn, hours: 2, fish: 4)
    tab = club.secretary.open_tab("/account")
    tab.type("Your name on the charts", "Sam")
    tab.click("Save name")
    tab.visit("/ponds/{club.mill}")
    expect tab.texts(css(".who")) == ["With everyone", "Without Sam"]
  })
}

test "a pond's log is in order of the day fished, and has each angler's note" {
  play(() => {
    (club, ann) = (new_club(), joined("Ann"))
    go_fishing(ann, club.mill, club.corn, hours: 2, fish: 4)
    go_fishing(joined("Bo"), club.mill, club.worm, 1, 0, day: "2026-12-31", note: "Iced over")
    tab = ann.open_tab("/ponds/{club.mill}")
    expect column(tab, 1) == ["Feb 28, 2027", "Dec 31, 2026"]
    expect column(tab, 6) == ["", "Iced over"]
  })
}

// Corn has 8 fish in 8 hours, and 6 in 7 without any of the four who caught on it. Worm's rate of
// 0.9 is between the two.
test "a narrow lead can depend on each of several anglers, and a card has only three baits" {
  play(() => {
    (club, ed) = (new_club(), joined("Ed"))
    for name in ["Ann", "Bo", "Cy", "Di"] {
      go_fishing(joined(name), club.mill, club.corn, hours: 1, fish: 2)
    }

    go_fishing(ed, club.mill, club.corn, hours: 4, fish: 0)
    go_fishing(ed, club.mill, club.worm, hours: 10, fish: 9)
    go_fishing(ed, club.mill, club.bread, hours: 1, fish: 0)
    go_fishing(ed, club.mill, add_listing(club.secretary, :bait, "Hemp"), hours: 2, fish: 1)

    tab = ed.open_tab("/")
    expect verdict_in(tab)[2] == "From 8 sessions by 5 anglers"
    expect tab.texts(css(".name")) == ["Corn Few hours", "Worm", "Hemp Few hours"]
    tab.click("Mill Pond")
    expect verdict_in(tab)[2].ends_with("without any one of 4 anglers.")
  })
}

// Counted as one angler, they would be the only one to have caught on corn.
test "two anglers with one name are counted apart" {
  play(() => {
    club = new_club()
    go_fishing(club.secretary, club.mill, club.corn, hours: 2, fish: 6)
    go_fishing(second_admin(), club.mill, club.corn, hours: 2, fish: 2)
    tab = club.secretary.open_tab("/")
    expect verdict_in(tab) == ["Club recommendation", "Corn", "From 2 sessions by 2 anglers"]

    tab.click("Mill Pond")
    expect tab.texts(css(".who")) == ["With everyone", "Without Admin", "Without Admin"]
    for (position, rate) in [(2, "1.00"), (3, "3.00"), (1, "2.00")] {
      tab.click(css("[role=tab]:nth-child({position})"))
      expect tab.texts(css(".rate")) == [rate]
    }
  })
}

test "a session follows its bait to a new name, even if another bait takes the old one" {
  play(() => {
    club = new_club()
    ann = ann_gets_lucky(club)
    rename_listing(club.secretary, club.corn, "Corn", "Maize")
    rename_listing(club.secretary, club.bread, "Bread", "Corn")
    tab = ann.open_tab("/ponds/{club.mill}")
    expect verdict_in(tab)[1] == "Maize"
    expect tab.texts(css(".bait-chart strong")) == ["Maize", "Worm", "Corn"]
    expect tab.texts(css(".rate")) == ["2.00", "1.50", "0.50"]
  })
}
