// Screens that are left open keep up with the club, and don't keep the server busy.
import calls
import test_server
import test_tabs { BrowserTab, css }
import server/scenarios { becomes_true, kill, start, wait }
import ./helpers/accounts { id_of, joined, rename, signed_in }
import ./helpers/club { add_listing, corn_is_recommended, new_club, rename_listing }
import ./helpers/reports { correct_fish, go_fishing, latest_entry, take_back }
import ./helpers/screens { verdict_in }
import ./listings
import ./main { play }
import ./people

with scenarios, test_tabs

fn is_behind(tab: BrowserTab) -> Bool { tab.screen().contains("couldn't be brought up to date") }

fn charts_sent_to(tab: BrowserTab) -> Int { tab.received_text().split_text("tallies").size - 1 }

// A query that reads a pond may be too slow for the server to follow, and the page would then ask
// for it over and over. That takes a large club, so this tests that neither happens in a small one.
test "no screen follows a chart, or asks for one again, until something that it shows changes" {
  set_time_limit(5m)
  play(() => {
    (club, cy) = (new_club(), joined("Cy"))
    _ = corn_is_recommended(club)
    go_fishing(club.secretary, club.mill, club.corn, hours: 1, fish: 1)
    addresses: List<Text> = [
      "/",
      "/ponds/{club.mill}",
      "/ponds/{club.mill}?months=2",
      "/report",
      "/logbook",
      "/lists",
      "/people",
      "/account",
    ]
    tab = club.secretary.open_tab(addresses[each(0..8)])
    wait(5s)
    sent = charts_sent_to(tab)
    if sent == 0 { return }

    // The page would say so if it asked.
    tab.set_network(:lost_request(test_server.every_time), only: "/_calls/ponds/")
    go_fishing(cy, club.lake, club.corn, hours: 1, fish: 1)
    _ = signed_in("cy")
    wait(1m)
    expect not is_behind(tab)

    go_fishing(cy, club.mill, club.bread, hours: 1, fish: 1)
    expect becomes_true(1m, () => is_behind(tab) or charts_sent_to(tab) > sent)
    expect charts_sent_to(tab) == sent
  })
}

type Angler = ann | bo
type Pond = mill | lake

type Change =
  | reports(Angler, Pond)
  | corrects(Angler)
  | withdraws(Angler)
  | is_renamed(Angler)
  | bait_is_renamed
  | bait_is_retired
  | pond_is_listed
  | ann_is_promoted
  | restart

type Changes = List<Change> where it.size <= 3

test "after any change, an open screen soon shows what a new one does" (changes: Changes) {
  set_time_limit(5m)
  keep_up_with(changes)
}

test "an open screen keeps up with each kind of change" {
  set_time_limit(5m)
  keep_up_with([
    :reports(:bo, :lake), :reports(:ann, :lake), :reports(:bo, :mill), :corrects(:bo),
    :corrects(:bo), :restart, :withdraws(:bo), :is_renamed(:bo), :is_renamed(:ann),
    :bait_is_renamed, :bait_is_retired, :pond_is_listed, :ann_is_promoted, :withdraws(:ann),
  ])
}

fn keep_up_with(changes: [Change]) {
  play(() => {
    club = new_club()
    (anglers, ponds) = ([corn_is_recommended(club), signed_in("bo")], [club.mill, club.lake])
    addresses: List<Text> = ["/", "/ponds/{club.mill}", "/ponds/{club.lake}"]
    tabs = addresses.map(address => anglers[0].open_tab(address, browser: address))
    var worm = Text("Worm")
    for i, change in changes {
      match change {
        :reports(who, pond) => go_fishing(anglers[Int(who)], ponds[Int(pond)], club.worm, 1, 3)
        :corrects(who) | :withdraws(who) => {
          (angler, entry) = (anglers[Int(who)], latest_entry(anglers[Int(who)]))
          if entry.is_withdrawn { continue }
          if change is :corrects(_) {
            correct_fish(angler, entry, entry.report.fish + 1)
          } else {
            take_back(angler, entry)
          }
        }
        :is_renamed(who) => rename(anglers[Int(who)], "Name {i}")
        :bait_is_renamed => {
          rename_listing(club.secretary, club.worm, worm, "Worm {i}")
          worm = "Worm {i}"
        }
        :bait_is_retired => club.secretary.send(Server.listings.set_retired(club.corn, true))
        :pond_is_listed => _ = add_listing(club.secretary, :pond, "Pond {i}")
        :ann_is_promoted =>
          club.secretary.send(Server.people.set_role(id_of(club.secretary, "ann"), :secretary))
        :restart => {
          kill()
          start([])
        }
      }

      wait(3s)
      for at, address in addresses {
        fresh = anglers[0].open_tab(address)
        expect tabs[at].screen() == fresh.screen()
        fresh.close()
      }
    }
  })
}

test "a pond's open screens show that it's been retired, whether or not it's locked" {
  play(() => {
    club = new_club()
    anns = corn_is_recommended(club).open_tab("/ponds/{club.mill}")
    cys = joined("Cy").open_tab("/ponds/{club.mill}")
    wait(5s)
    expect anns.is_visible("Report a session") and cys.is_visible("Report a session")

    club.secretary.send(Server.listings.set_retired(club.mill, true))
    for tab in [anns, cys] {
      expect becomes_true(3s, () => tab.texts(css("main > header .badge")) == ["Retired"])
      expect not tab.is_visible("Report a session")
    }

    expect cys.is_visible("This pond is retired, and only those who fished it can see its chart.")
    expect verdict_in(anns)[..2] == ["Club recommendation", "Corn"]
  })
}

test "an open chart says when it can't reach the server, and then catches up" {
  play(() => {
    club = new_club()
    tab = corn_is_recommended(club).open_tab("/")
    wait(5s)
    kill()
    expect becomes_true(10s, () => is_behind(tab))
    start([])
    go_fishing(signed_in("bo"), club.mill, club.corn, hours: 1, fish: 1)
    expect becomes_true(
      20s,
      () => tab.is_visible("From 5 sessions by 2 anglers") and not is_behind(tab),
    )
  })
}

test "an open chart is hidden once its angler is disabled" {
  play(() => {
    club = new_club()
    tab = corn_is_recommended(club).open_tab("/")
    wait(5s)
    club.secretary.send(Server.people.set_disabled(id_of(club.secretary, "ann"), true))
    expect becomes_true(3s, () => not tab.is_visible("From 4 sessions by 2 anglers"))
  })
}
