// Reads back each bait's line about other ponds, and compares it with figures worked out by hand.
import test_server
import test_tabs { BrowserTab, css }
import server/scenarios { becomes_true }
import ./helpers/club { new_club, rename_listing, three_ponds_are_fished }
import ./helpers/reports { correct_fish, go_fishing, latest_entry, take_back }
import ./helpers/screens { bars_in, totals_in, verdict_in }
import ./listings
import ./main { play }

with scenarios, test_tabs

const corn = "Elsewhere: 1.00 fish/h, 12 fish in 12 h at 2 ponds"
const worm = "Elsewhere: 5.00 fish/h, 20 fish in 4 h at 1 pond Few hours"
const bread = "Elsewhere: 0.50 fish/h, 3 fish in 6 h at 1 pond Few hours"
const caveat = "Other ponds only count if you can see their charts."

// Each line comes after the name of the bait that it's drawn with.
fn lines_in(tab: BrowserTab) -> List<Text> {
  tab.texts(css(":is(li, .untried-bait):has(> .elsewhere) strong, .elsewhere"))
}

fn has_mills_own_figures(tab: BrowserTab) -> Bool {
  verdict_in(tab)[..2] == ["Club recommendation", "Corn"]
    and tab.texts(css(".rate")) == ["2.00", "1.00"]
    and bars_in(tab) == ["8 fish in 4 h", "4 fish in 4 h"]
    and totals_in(tab) == ["4", "12", "8"]
}

test "a bait that's been fished elsewhere has a line, which stays when an angler is left out" {
  play(() => {
    club = new_club()
    tab = three_ponds_are_fished(club).0.open_tab("/ponds/{club.mill}")
    expect has_mills_own_figures(tab) and tab.is_visible("Not tried here yet: Bread and Hemp.")
    expect lines_in(tab) == ["Corn", corn, "Worm", worm, "Bread", bread]
    tab.click(css(".who", text: "Without Bo"))
    expect bars_in(tab) == ["4 fish in 2 h", "2 fish in 2 h"]
    expect lines_in(tab) == ["Corn", corn, "Worm", worm, "Bread", bread]
  })
}

test "each pond's lines leave out its own sessions" {
  play(() => {
    club = new_club()
    (ann, _, weir) = three_ponds_are_fished(club)
    tab = ann.open_tab("/ponds/{club.lake}")
    expect lines_in(tab) == [
      "Worm",
      "Elsewhere: 1.00 fish/h, 4 fish in 4 h at 1 pond Few hours",
      "Corn",
      "Elsewhere: 1.25 fish/h, 10 fish in 8 h at 2 ponds Few hours",
      "Bread",
      bread,
    ]

    tab.visit("/ponds/{weir}")
    expect tab.texts(css(".bait-chart strong")) == ["Bread", "Corn"]
    expect lines_in(tab) == [
      "Corn",
      "Elsewhere: 1.50 fish/h, 18 fish in 12 h at 2 ponds",
      "Worm",
      "Elsewhere: 3.00 fish/h, 24 fish in 8 h at 2 ponds Few hours",
    ]
  })
}

test "the lines keep to the period, and there are none where this pond has no sessions" {
  play(() => {
    club = new_club()
    (ann, _, _) = three_ponds_are_fished(club)
    tab = ann.open_tab("/ponds/{club.mill}")
    tab.click("July")
    expect lines_in(tab)
      == ["Corn", "Elsewhere: 1.71 fish/h, 12 fish in 7 h at 2 ponds Few hours", "Worm", worm]

    tab.visit("/ponds/{club.mill}?months=1")
    expect tab.texts(css(".bait-chart strong")) == ["Worm"]
    expect tab.is_visible("Not tried in this period: Bread, Corn, and Hemp.")
    expect lines_in(tab)
      == ["Bread", bread, "Corn", "Elsewhere: 0.00 fish/h, no fish in 5 h at 1 pond Few hours"]

    // Only the other ponds have sessions after 10 July.
    for period in ["months=5", "from=2026-07-11"] {
      tab.visit("/ponds/{club.mill}?{period}")
      expect tab.is_visible("There are no sessions that count in this period.")
      expect lines_in(tab).is_empty() and not tab.is_visible(caveat)
    }
  })
}

test "the lines follow reports, withdrawals and corrections elsewhere, and the chart doesn't" {
  play(() => {
    club = new_club()
    (ann, bo, _) = three_ponds_are_fished(club)
    (tab, worm_at_lake) = (ann.open_tab("/ponds/{club.mill}"), latest_entry(bo))
    go_fishing(bo, club.lake, club.corn, hours: 3, fish: 0, day: "2026-07-13")
    expect becomes_true(
      15s,
      () => lines_in(tab)[1] == "Elsewhere: 0.80 fish/h, 12 fish in 15 h at 2 ponds",
    )
    expect has_mills_own_figures(tab)

    take_back(bo, latest_entry(bo))
    expect becomes_true(15s, () => lines_in(tab)[1] == corn) and has_mills_own_figures(tab)

    correct_fish(bo, worm_at_lake, 2)
    corrected = "Elsewhere: 0.50 fish/h, 2 fish in 4 h at 1 pond Few hours"
    expect becomes_true(
      15s,
      () => lines_in(tab) == ["Corn", corn, "Worm", corrected, "Bread", bread],
    )
    expect has_mills_own_figures(tab)
  })
}

test "a retired pond still counts, and a retired bait only keeps its line if it has a bar" {
  play(() => {
    club = new_club()
    (ann, _, weir) = three_ponds_are_fished(club)
    club.secretary.send(Server.listings.set_retired(weir, true))
    rename_listing(club.secretary, club.corn, "Corn", "Sweetcorn")
    tab = ann.open_tab("/ponds/{club.mill}")
    expect lines_in(tab) == ["Sweetcorn", corn, "Worm", worm, "Bread", bread]

    for id in [club.bread, club.worm] { club.secretary.send(Server.listings.set_retired(id, true)) }
    tab.reload()
    expect tab.is_visible("Not tried here yet: Hemp.")
    expect lines_in(tab) == ["Sweetcorn", corn, "Worm", worm]
  })
}

test "a pond is only in an angler's lines while they can see its chart, and the screen says so" {
  play(() => {
    club = new_club()
    (_, bo, weir) = three_ponds_are_fished(club)
    tab = bo.open_tab("/ponds/{club.mill}")
    lake_alone: List<Text> = [
      "Corn",
      "Elsewhere: 1.25 fish/h, 10 fish in 8 h at 1 pond Few hours",
      "Worm",
      worm,
    ]
    expect lines_in(tab) == lake_alone and tab.is_visible(caveat)

    go_fishing(bo, weir, club.bread, hours: 4, fish: 0, day: "2026-05-01")
    ten_hours = "Elsewhere: 0.30 fish/h, 3 fish in 10 h at 1 pond"
    expect becomes_true(
      15s,
      () => lines_in(tab) == ["Corn", corn, "Worm", worm, "Bread", ten_hours],
    )
    take_back(bo, latest_entry(bo))
    expect becomes_true(15s, () => lines_in(tab) == lake_alone)

    tab.visit("/ponds/{weir}")
    expect tab.is_visible(css(".locked")) and lines_in(tab).is_empty()
  })
}

test "the chart doesn't wait for its lines, and says so if they never come" {
  play(() => {
    club = new_club()
    tab = three_ponds_are_fished(club).0.open_tab("/")
    tab.set_network(:lost_request(test_server.every_time), only: "/ponds/elsewhere")
    tab.visit("/ponds/{club.mill}")
    expect has_mills_own_figures(tab) and lines_in(tab).is_empty()
    expect becomes_true(2m, () => tab.is_visible("The figures for other ponds couldn't be loaded."))
    expect has_mills_own_figures(tab)
  })
}

// This needs layout, so it runs in Chromium.
test "on a phone, each line can be read whole beside its own bait, and the bars still line up" {
  set_time_limit(5m)
  play(() => {
    club = new_club()
    (ann, _, _) = three_ponds_are_fished(club)
    rename_listing(club.secretary, club.bread, "Bread", "W".repeat(60))
    tab = ann.open_tab("/ponds/{club.mill}")
    tab.resize(390, 800)
    expect lines_in(tab) == ["Corn", corn, "Worm", worm, "W".repeat(60), bread]
    expect not tab.overflows_horizontally(css("html, main, .card, .untried-bait, .elsewhere"))

    (tracks, lines) = (tab.bounding_boxes(css(".track")), tab.bounding_boxes(css(".elsewhere")))
    names = tab.bounding_boxes(css(":is(.bait-chart, .untried-bait) strong"))
    expect tracks[0].x == tracks[1].x and tracks[0].width == tracks[1].width
    expect lines.all(line => line.x >= 0.0 and line.x + line.width <= 390.0)

    // A line is just under its own bar or name, and much further from the next bait.
    for i, above in [tracks[0], tracks[1], names[2]] {
      expect 0.0 <= lines[i].y - (above.y + above.height) < 6.0
      if i < 2 {
        expect names[i + 1].y - (lines[i].y + lines[i].height) > 12.0
      }
    }
  })
}
