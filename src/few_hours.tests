// A bar or a verdict says so if it rests on under 10 hours.
import test_tabs { BrowserTab, css }
import server/scenarios
import ./helpers/accounts { joined }
import ./helpers/club { baits_have_seasons, new_club }
import ./helpers/reports { go_fishing }
import ./main { play }

with scenarios, test_tabs

fn marked_bars(tab: BrowserTab) -> List<Text> {
  tab.texts(css(".bait-chart li:has(.few-hours) strong"))
}

fn is_verdict_marked(tab: BrowserTab) -> Bool { tab.count(css(".verdict .few-hours")) == 1 }

test "a bar goes by the hours that it shows, and a verdict by everyone's in its period" {
  play(() => {
    club = new_club()
    tab = baits_have_seasons(club).0.open_tab("/ponds/{club.mill}")
    expect marked_bars(tab).is_empty() and not is_verdict_marked(tab)
    tab.click(css(".who", text: "Without Ann"))
    expect tab.texts(css(".bait-chart .few-hours")) == ["Few hours", "Few hours"]
    expect not is_verdict_marked(tab)

    tab.visit("/ponds/{club.mill}?months=1,2,3,11,12")
    expect marked_bars(tab) == ["Worm", "Corn"] and is_verdict_marked(tab)
    tab.visit("/ponds/{club.mill}?from=2026-01-15&to=2026-07-10")
    expect marked_bars(tab).is_empty() and not is_verdict_marked(tab)
    tab.type("First day", "2026-01-16")
    expect marked_bars(tab) == ["Corn", "Worm"] and is_verdict_marked(tab)
  })
}

test "over all time, and on a card, it's the bait's own hours that have to reach 10" {
  play(() => {
    (club, ann) = (new_club(), joined("Ann"))
    go_fishing(ann, club.mill, club.corn, hours: 9.99, fish: 20)
    go_fishing(ann, club.mill, club.worm, hours: 40, fish: 1)
    tab = ann.open_tab(if each(false, true) { "/" } else { "/ponds/{club.mill}" })
    expect is_verdict_marked(tab) and tab.count(css(".bait-chart .few-hours")) == 1
    expect tab.count(css(".leader .few-hours")) == 1

    go_fishing(ann, club.mill, club.corn, hours: 0.01, fish: 0)
    tab.reload()
    expect tab.count(css(".few-hours")) == 0
  })
}

test "a verdict with no bait isn't marked, though its bars are" {
  play(() => {
    (club, ann) = (new_club(), joined("Ann"))
    go_fishing(ann, club.mill, club.corn, hours: 1, fish: 0)
    tab = ann.open_tab("/ponds/{club.mill}")
    expect marked_bars(tab) == ["Corn"] and not is_verdict_marked(tab)
  })
}
