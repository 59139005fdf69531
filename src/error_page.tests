// What takes a screen's place when its address leads nowhere, or isn't for that member.
import test_tabs { css }
import server/scenarios
import ./helpers/accounts { joined }
import ./helpers/club { new_club }
import ./main { play }

with scenarios, test_tabs

test "an address that can't be shown says why, and links to the ponds" {
  play(() => {
    (club, ann) = (new_club(), joined("Ann"))
    for (address, message) in [
      (Text("/nowhere"), "There's nothing at this address."),
      ("/ponds/nope", "That pond isn't on the club's list."),
      ("/ponds/{club.corn}", "That pond isn't on the club's list."),
      ("/people", "You don't have permission to do that."),
    ] {
      tab = ann.open_tab(address)
      expect tab.texts(css("h1")) == [message]
      tab.click("Go to the ponds")
      expect tab.texts(css(".pond-card h2")) == ["Long Lake", "Mill Pond"]
    }
  })
}
