// What people write has to fit the screen. These need layout, so they run in Chromium.
import calls { Edit }
import test_tabs { css }
import server/scenarios
import ./club { add_listing, go_fishing, new_club }
import ./listings { Details }
import ./main { play }

with scenarios, test_tabs

test "a link in a pond's note, and a long bait's name, aren't cut off" {
  set_time_limit(5m)
  play(() => {
    club = new_club()
    (name, link) = ("Mill Pond", "https://example.com/maps/place/Mill+Pond/@51.5,0.12,17z/data=3m1")
    change = Edit.of(Details { name }, Details { name, note: link })
    _ = club.secretary.send(Server.listings.update(club.mill, change))
    boilie =
      add_listing(club.secretary, :bait, "Pineapple pop-up boilie, 15 mm, with a bag of pellets")
    go_fishing(club.secretary, club.mill, boilie, hours: 1, fish: 1)

    tab = club.secretary.open_tab("/ponds/{club.mill}")
    tab.resize(1280, 800)
    expect not tab.overflows_horizontally(css("[role=tab]"))
    tab.resize(390, 800)
    expect not tab.overflows_horizontally(css("html"))
  })
}
