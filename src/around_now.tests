// A card's line on last month, this month and next.
import test_tabs { BrowserTab, css }
import server/scenarios { wait }
import ./helpers/accounts { joined }
import ./helpers/club { baits_have_seasons, new_club }
import ./helpers/reports { date }
import ./helpers/screens { period_in, verdict_in }
import ./listings
import ./main { play }

with scenarios, test_tabs

fn lines_in(tab: BrowserTab) -> List<Text> { tab.texts(css(".around-now > span")) }

fn wait_until(day: Str) { wait(date(day).start_of_day() - Clock.now()) }

test "in January a card has the winter's verdict too, and opens that period" {
  set_time_limit(5m)
  play(() => {
    wait_until("2028-01-12")
    club = new_club()
    tab = baits_have_seasons(club).0.open_tab("/")
    expect verdict_in(tab) == ["Club recommendation", "Corn", "From 8 sessions by 2 anglers"]
    expect lines_in(tab) == ["Worm is recommended for December to February Few hours"]

    club.secretary.send(Server.listings.set_retired(club.worm, true))
    tab.reload()
    expect lines_in(tab) == ["Worm Retired is recommended for December to February Few hours"]

    // This needs layout, so it runs in Chromium, where the card's own link could cover the line.
    tab.resize(390, 800)
    expect not tab.overflows_horizontally(css("html, .card"))
    tab.click(css(".around-now"))
    expect tab.address() == "/ponds/{club.mill}?months=1,2,12"
    expect period_in(tab) == "December to February" and verdict_in(tab)[1] == "Worm Retired"

    outsider = joined("Di").open_tab("/")
    expect outsider.count(css(".locked")) == 2 and lines_in(outsider).is_empty()
  })
}

test "the months go by the angler's own date, even on a screen that's left open" {
  set_time_limit(5m)
  play(() => {
    wait_until("2027-03-31")
    wait(23h + 57m)
    (ann, bo) = baits_have_seasons(new_club())
    bo.open_tab("/", browser: "phone").close()
    (in_utc, in_sydney) = (ann.open_tab("/"), test_tabs.open_blank_tab("phone"))
    in_sydney.set_time_zone("Australia/Sydney")
    in_sydney.visit("/")
    expect lines_in(in_sydney) == ["March to May has no sessions"]
    expect lines_in(in_utc) == ["February to April has no sessions"]
    wait(5m)
    expect lines_in(in_utc) == ["March to May has no sessions"]
  })
}
