// The club that the scenes share, and the sessions that several of them begin with.
import calls { Edit }
import server/scenarios { TestClient }
import ../listings { Details, Kind }
import ../state { ListingName }
import ./accounts { joined, signed_in }
import ./reports { go_fishing }

// The ids of its two ponds and three baits.
pub data Club { secretary: TestClient, mill: Text, lake: Text, bread: Text, corn: Text, worm: Text }

pub fn new_club() -> Club {
  secretary = signed_in("admin")
  Club {
    mill: add_listing(secretary, :pond, "Mill Pond"),
    lake: add_listing(secretary, :pond, "Long Lake"),
    worm: add_listing(secretary, :bait, "Worm"),
    corn: add_listing(secretary, :bait, "Corn"),
    bread: add_listing(secretary, :bait, "Bread"),
    secretary,
  }
}

pub fn add_listing(secretary: TestClient, kind: Kind, name: ListingName) -> Text {
  secretary.send(Server.listings.add(kind, Details { name }))
}

pub fn rename_listing(secretary: TestClient, id: Str, was: ListingName, name: ListingName) {
  _ = secretary.send(Server.listings.update(id, Edit.of(Details { name: was }, Details { name })))
}

pub fn listed_names(client: TestClient, kind: Kind) -> List<Text> {
  client.send(Server.listings.list(kind)).map(listing => Text(listing.details.name))
}

// At Mill Pond, corn is better in July, and worm in winter. Returns Ann and Bo.
pub fn baits_have_seasons(club: Club) -> (TestClient, TestClient) {
  (ann, bo) = (joined("Ann"), joined("Bo"))
  for (angler, winter_day) in [(ann, "2026-01-15"), (bo, "2026-12-20")] {
    go_fishing(angler, club.mill, club.corn, hours: 2, fish: 0, day: winter_day)
    go_fishing(angler, club.mill, club.worm, hours: 2, fish: 2, day: winter_day)
    go_fishing(angler, club.mill, club.corn, hours: 4, fish: 12, day: "2026-07-10")
    go_fishing(angler, club.mill, club.worm, hours: 4, fish: 4, day: "2026-07-10")
  }

  (ann, bo)
}

// At Mill Pond, Ann and Bo each have 4 fish in 2 hours on corn, and 2 in 2 on worm. Returns Ann.
pub fn corn_is_recommended(club: Club) -> TestClient {
  ann = joined("Ann")
  for angler in [ann, joined("Bo")] {
    go_fishing(angler, club.mill, club.corn, hours: 2, fish: 4)
    go_fishing(angler, club.mill, club.worm, hours: 2, fish: 2)
  }

  ann
}

// Corn has 16 fish in 8 hours, worm has 6 in 4, and bread has 1 in 2. Without Ann, corn falls to 2
// in 5, and nobody has tried bread. Without Cy, worm ties with corn. Returns Ann.
pub fn ann_gets_lucky(club: Club) -> TestClient {
  (cy, bo, ann) = (joined("Cy"), joined("Bo"), joined("Ann"))
  go_fishing(cy, club.mill, club.worm, hours: 3, fish: 4)
  go_fishing(bo, club.mill, club.corn, hours: 2.5, fish: 2)
  go_fishing(bo, club.mill, club.corn, hours: 2.5, fish: 0)
  go_fishing(bo, club.mill, club.worm, hours: 1, fish: 2)
  go_fishing(ann, club.mill, club.corn, hours: 3, fish: 14)
  go_fishing(ann, club.mill, club.bread, hours: 2, fish: 1)
  go_fishing(bo, club.lake, club.bread, hours: 1, fish: 50)
  ann
}

// Lists a third pond, Weir, and Hemp, which nobody fishes with. Ann unlocks all three ponds, and Bo
// all but Weir. Returns Ann, Bo and Weir's id.
pub fn three_ponds_are_fished(club: Club) -> (TestClient, TestClient, Text) {
  (ann, bo, weir) = (joined("Ann"), joined("Bo"), add_listing(club.secretary, :pond, "Weir"))
  _ = add_listing(club.secretary, :bait, "Hemp")
  go_fishing(ann, club.mill, club.corn, hours: 2, fish: 4, day: "2026-07-10")
  go_fishing(bo, club.mill, club.corn, hours: 2, fish: 4, day: "2026-07-10")
  go_fishing(ann, club.mill, club.worm, hours: 2, fish: 2, day: "2026-07-10")
  go_fishing(bo, club.mill, club.worm, hours: 2, fish: 2, day: "2026-01-15")
  go_fishing(ann, club.lake, club.corn, hours: 3, fish: 10, day: "2026-07-12")
  go_fishing(bo, club.lake, club.corn, hours: 5, fish: 0, day: "2026-01-20")
  go_fishing(bo, club.lake, club.worm, hours: 4, fish: 20, day: "2026-07-12")
  go_fishing(ann, weir, club.corn, hours: 4, fish: 2, day: "2026-07-14")
  go_fishing(ann, weir, club.bread, hours: 6, fish: 3, day: "2026-01-18")
  (ann, bo, weir)
}
