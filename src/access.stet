// Who may see and do what. Queries and mutations get their rows from these functions, and don't
// test the user themselves.
import calls
import server/backend { Staff, User }
import ./state { Kind, Listing, State }

// Everyone in the club may read the lists of ponds and baits. Each comes with its id.
pub fn listings(db: State, _user: User, kind: Kind) -> List<(Text, Listing)> {
  db.listings.all().to_list().filter(((_, listing)) => listing.kind == kind)
}

pub fn listing_to_change(db: State, _secretary: Staff, id: Str) -> Listing {
  db.listings.get(id) else fail calls.not_found("That isn't on the club's lists.")
}
