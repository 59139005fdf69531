// What people write has to fit the screen. These need layout, so they run in Chromium.
import calls { Edit }
import test_tabs { BrowserTab, css }
import server/scenarios
import ./helpers/accounts { rename, signed_in }
import ./helpers/club { add_listing, new_club }
import ./helpers/reports { correct_to, go_fishing, latest_entry, report_of, take_back }
import ./listings { Details }
import ./main { play }
import ./sessions { Report }

with scenarios, test_tabs

test "a link in a pond's note, and a long bait's name, aren't cut off" {
  set_time_limit(5m)
  play(() => {
    club = new_club()
    (name, link) = ("Mill Pond", "https://example.com/maps/place/Mill+Pond/@51.5,0.12,17z/data=3m1")
    change = Edit.of(Details { name }, Details { name, note: link })
    _ = club.secretary.send(Server.listings.update(club.mill, change))
    boilie =
      add_listing(club.secretary, :bait, "Pineapple pop-up boilie, 15 mm, with a bag of pellets")
    go_fishing(club.secretary, club.mill, boilie, hours: 1, fish: 1)

    tab = club.secretary.open_tab("/ponds/{club.mill}")
    tab.resize(1280, 800)
    expect not tab.overflows_horizontally(css("[role=tab]"))
    tab.resize(390, 800)
    expect not tab.overflows_horizontally(css("html"))
  })
}

test "every screen fits, with each name and note as wide as it can be" {
  set_time_limit(5m)
  play(() => {
    (admin, widest) = (signed_in("admin"), Details { name: "W".repeat(60), note: "W".repeat(300) })
    rename(admin, "W".repeat(100))
    pond_id = admin.send(Server.listings.add(:pond, widest))
    bait_id = admin.send(Server.listings.add(:bait, widest))
    _ = add_listing(admin, :bait, "M".repeat(60))
    first_bait_id = add_listing(admin, :bait, "Q".repeat(60))
    for is_withdrawn in [false, true] {
      go_fishing(admin, pond_id, first_bait_id, hours: 167.25, fish: 9_999)
      correct_to(admin, latest_entry(admin), Report {
        ..report_of(bait_id, 1, 1),
        note: widest.note,
      })

      if is_withdrawn { take_back(admin, latest_entry(admin)) }
    }

    tab = admin.open_tab("/")
    for width in [390, 1280] {
      tab.resize(width, 800)
      admin.send(Server.listings.set_retired(bait_id, false))
      tab.visit("/report")
      tab.type("Bait", widest.name)
      expect fits(tab)

      admin.send(Server.listings.set_retired(bait_id, true))
      for address in ["/", "/logbook", "/lists", "/people", "/account"] {
        tab.visit(address)
        expect fits(tab)
      }

      tab.visit("/ponds/{pond_id}")
      tab.click(css("[role=tab]:nth-child(2)"))
      expect fits(tab)
    }
  })
}

// A table, and a phone's row of recounts, may scroll sideways inside these.
fn fits(tab: BrowserTab) -> Bool {
  not tab.overflows_horizontally(css("html, main, .card, li, [role=tab]"))
}
