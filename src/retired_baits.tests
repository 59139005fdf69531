// A chart and its verdict say which baits have been retired.
import test_tabs { css }
import server/scenarios { becomes_true }
import ./helpers/accounts { joined }
import ./helpers/club { ann_gets_lucky, corn_is_recommended, new_club, rename_listing }
import ./helpers/screens { verdict_in }
import ./listings
import ./main { play }

with scenarios, test_tabs

test "a recommended bait is marked for as long as it's retired, and its figures stay" {
  play(() => {
    club = new_club()
    (ann, outsider) = (corn_is_recommended(club), joined("Cy").open_tab("/"))
    (pond, cards, locked) =
      (ann.open_tab("/ponds/{club.mill}"), ann.open_tab("/"), outsider.screen())
    club.secretary.send(Server.listings.set_retired(club.corn, true))
    for tab in [pond, cards] {
      expect becomes_true(
        15s,
        () => verdict_in(tab)[..2] == ["Club recommendation", "Corn Retired"],
      )

      // The third mark is on February, or on the card's months around now.
      expect tab.texts(css(".leader .retired")) == ["Retired"]
      expect becomes_true(15s, () => tab.count(css(".retired")) == 3)
    }

    expect pond.texts(css(".rate")) == ["2.00", "1.00"]
    expect cards.texts(css(".rate")) == ["2.00 fish/h", "1.00 fish/h"]
    outsider.reload()
    expect outsider.screen() == locked

    club.secretary.send(Server.listings.set_retired(club.corn, false))
    for tab in [pond, cards] {
      expect becomes_true(15s, () => not tab.screen().contains("Retired"))
    }
  })
}

test "a verdict of luck is marked too, but only if it's the leader that's retired" {
  play(() => {
    club = new_club()
    ann = ann_gets_lucky(club)

    // A retired pond may have a bait's name.
    rename_listing(club.secretary, club.lake, "Long Lake", "Corn")
    for id in [club.lake, club.worm] { club.secretary.send(Server.listings.set_retired(id, true)) }
    tab = ann.open_tab(if each(false, true) { "/" } else { "/ponds/{club.mill}" })
    expect verdict_in(tab)[1] == "Corn"
      and tab.texts(css(".name:has(.retired)")) == ["Worm Retired Few hours"]

    club.secretary.send(Server.listings.set_retired(club.corn, true))
    tab.reload()
    expect verdict_in(tab)[..2] == ["One person's luck or skill", "Corn Retired"]
  })
}
