// What `State.rules` asks of each change to a name. A unique index won't do, since namesakes that
// are already saved keep their names.
part of state

fn new_names_are_free(before: State, after: State, user_id: Str, rank: Int) -> Bool {
  after.names.all_changes(before.names, (member_id, old_name, new_name) => {
    name = new_name else return true
    if old_name is some(was) and is_respelling(was, name) { return true }

    // Only an admin whom the server's settings add arrives by a change of their own.
    if old_name is none and member_id == user_id and rank >= Role.admin.rank() { return true }

    after.is_name_free(member_id, name)
  })
}

// If "Bread" and "bread" were both listed, one bait's hours would be split between two bars.
fn new_listings_are_free(before: State, after: State) -> Bool {
  after.listings.all_changes(before.listings, (listing_id, old_listing, new_listing) => {
    Listing { kind, name, .. } = new_listing else return true
    old_listing?.name == name
      or (is_readable(name) and after.listed_namesake(kind, listing_id, name) is none)
  })
}

// Whether that member may take it as a new name.
pub fn State.is_name_free(self, member_id: Str, name: Str) -> Bool {
  claim result
    == (is_readable(name) and every id: Text { id == member_id or not @is_called(id, name) })

  is_readable(name) and not @is_name_taken(member_id, name)
}

// Whether it reads as the name of anyone but that member.
fn State.is_name_taken(self, member_id: Str, name: Str) -> Bool {
  claim result == any id: Text { id != member_id and @is_called(id, name) }

  wanted = as_read(name)
  for (id, other) in @names.all().to_list() {
    if id != member_id and as_read(other) == wanted {
      prove @names.row(id) == other
      prove @is_called(id, name)
      return true
    }
  }

  false
}

// Returns the name of another listing of that kind that reads the same.
pub fn State.listed_namesake(self, kind: Kind, listing_id: Str, name: Str) -> Text? {
  claim (result is not none) == any id: Text { id != listing_id and @is_listed_as(kind, id, name) }

  wanted = as_read(name)
  for (id, other) in @listings.all().to_list() {
    if id != listing_id and other.kind == kind and as_read(other.name) == wanted {
      prove @listings.row(id) == other
      prove @is_listed_as(kind, id, name)
      return other.name
    }
  }

  none
}

// ## What the claims mean

pub spec fn State.is_called(self, id: Str, name: Str) -> Bool {
  @names.row(id) is some(saved) and as_read(saved) == as_read(name)
}

spec fn State.is_listed_as(self, kind: Kind, id: Str, name: Str) -> Bool {
  @listings.row(id) is some(saved) and saved.kind == kind and as_read(saved.name) == as_read(name)
}
