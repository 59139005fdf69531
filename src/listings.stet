// The club's lists of ponds and baits, which a secretary keeps.
import calls { Edit }
import unicode
import extra/text_order
import server/backend { Staff, Tx, User }
import ./access
import ./name_text
import ./state { ListingName, Note, State }

pub type Kind = state.Kind

// What a secretary writes about a pond or a bait.
pub data Details { name: ListingName, note: Note = "" }

pub data Listing { key id: Text, details: Details, is_retired: Bool }

pub fn Listing.new(id: Str, saved: state.Listing) -> Listing {
  Listing {
    id,
    details: Details { name: saved.name, note: saved.note },
    is_retired: saved.is_retired,
  }
}

// Gives them in the order of their names.
export query list(user: User, db: State, kind: Kind) -> List<Listing> {
  var found = access.listings(db, user, kind).map(((id, saved)) => Listing(id, saved))
  text_order.sort_by(edit found, listing => listing.details.name)
  found
}

export mutation add(_: Staff, edit db: State, edit tx: Tx, kind: Kind, details: Details) -> Text {
  id = tx.new_id()
  name = free_name(db, kind, details.name, id)
  db.listings.insert(id, state.Listing { kind, name, note: details.note })
  id
}

export mutation update(staff: Staff, edit db: State, id: Text, change: Edit<Details>) -> Details {
  saved = access.listing_to_change(db, staff, id)
  typed = change.over(Listing(id, saved).details)
  name = free_name(db, saved.kind, typed.name, id)
  db.listings.put(id, state.Listing { ..saved, name, note: typed.note })
  Details { name, note: typed.note }
}

export mutation set_retired(staff: Staff, edit db: State, id: Text, is_retired: Bool) {
  saved = access.listing_to_change(db, staff, id)
  db.listings.put(id, state.Listing { ..saved, is_retired })
}

// Returns the name without the spaces around it. Unless `id` already has that, it's refused if it
// can't be read, or reads as another listing's.
fn free_name(db: State, kind: Kind, typed: ListingName, id: Str) -> ListingName {
  name = ListingName.of(unicode.trim(typed)) else panic("trimming leaves what isn't blank")
  if db.listings.get(id)?.name == name { return name }
  name_text.check_readable(name)
  if db.listing_namesake(kind, id, name) is some(other) {
    fail calls.invalid("{other} is already on the list.", field: "name")
  }

  name
}
