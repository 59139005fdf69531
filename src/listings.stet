// The club's lists of ponds and baits, which a secretary keeps.
import calls { Edit }
import unicode
import extra/text_order
import server/backend { Staff, Tx, User }
import ./access
import ./state { ListingName, Note, State }

pub type Kind = state.Kind

// What a secretary writes about a pond or a bait.
pub data Details { name: ListingName, note: Note = "" }

pub data Listing { key id: Text, details: Details, is_retired: Bool }

pub fn Listing.new(id: Str, saved: state.Listing) -> Listing {
  Listing {
    id,
    details: Details { name: saved.name, note: saved.note },
    is_retired: saved.is_retired,
  }
}

// Gives them in the order of their names.
export query list(user: User, db: State, kind: Kind) -> List<Listing> {
  var found = access.listings(db, user, kind).map(((id, saved)) => Listing(id, saved))
  text_order.sort_by(edit found, listing => listing.details.name)
  found
}

export mutation add(_: Staff, edit db: State, edit tx: Tx, kind: Kind, details: Details) -> Text {
  id = tx.new_id()
  name = free_name(db, kind, details.name, id)
  db.listings.insert(id, state.Listing { kind, name, note: details.note })
  id
}

export mutation update(staff: Staff, edit db: State, id: Text, change: Edit<Details>) -> Details {
  saved = access.listing_to_change(db, staff, id)
  typed = change.over(Listing(id, saved).details)
  name = free_name(db, saved.kind, typed.name, id)
  db.listings.put(id, state.Listing { ..saved, name, note: typed.note })
  Details { name, note: typed.note }
}

export mutation set_retired(staff: Staff, edit db: State, id: Text, is_retired: Bool) {
  saved = access.listing_to_change(db, staff, id)
  db.listings.put(id, state.Listing { ..saved, is_retired })
}

// Returns the name without the spaces around it, and refuses it if any listing but `id` has it.
fn free_name(db: State, kind: Kind, typed: ListingName, id: Str) -> ListingName {
  if state.as_seen(typed).is_empty() { fail calls.invalid("Enter a name.", field: "name") }
  name = ListingName.of(unicode.trim(typed)) else panic("trimming leaves what can be seen")
  if db.listings.find(it => it.name, state.name_key(kind, name)) is some((other_id, other))
      and other_id != id {
    fail calls.invalid("{other.name} is already on the list.", field: "name")
  }

  name
}
