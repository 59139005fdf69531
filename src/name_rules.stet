// What `State.rules` asks of each change to a name. A unique index won't do, since namesakes that
// are already saved keep their names.
part of state

fn new_names_are_free(before: State, after: State, user_id: Str, rank: Int) -> Bool {
  after.names.all_changes(before.names, (member_id, old_name, new_name) => {
    name = new_name else return true
    if old_name is some(was) and is_respelling(was, name) { return true }

    // Only an admin whom the server's settings add arrives by a change of their own.
    if old_name is none and member_id == user_id and rank >= Role.admin.rank() { return true }

    after.is_name_free(member_id, name)
  })
}

// If "Bread" and "bread" were both listed, one bait's hours would be split between two bars.
fn new_listings_are_free(before: State, after: State) -> Bool {
  after.listings.all_changes(before.listings, (listing_id, old_listing, new_listing) => {
    Listing { kind, name, .. } = new_listing else return true
    old_listing?.name == name
      or (is_readable(name) and after.listing_namesake(kind, listing_id, name) is none)
  })
}

// Whether that member may take it as a new name.
pub fn State.is_name_free(self, member_id: Str, name: Str) -> Bool {
  claim result
    == (is_readable(name) and every id: Text { id == member_id or not @is_called(id, name) })

  is_readable(name) and @member_namesake(member_id, name) is none
}

// Returns another member's name that reads the same.
fn State.member_namesake(self, member_id: Str, name: Str) -> Text? {
  claim (result is not none) == any id: Text { id != member_id and @is_called(id, name) }

  everyone = @names.all().to_list()
  prove every row in everyone { @is_called(row.0, name) == (as_read(row.1) == as_read(name)) }
  namesake_among(everyone, member_id, name, other => other)
}

// Returns another pond's or another bait's name that reads the same.
pub fn State.listing_namesake(self, kind: Kind, listing_id: Str, name: Str) -> Text? {
  claim (result is not none) == any id: Text { id != listing_id and @is_listed_as(kind, id, name) }

  of_that_kind = @listings.all().to_list().filter(row => row.1.kind == kind)
  prove every row in of_that_kind {
    @is_listed_as(kind, row.0, name) == (as_read(row.1.name) == as_read(name))
  }

  namesake_among(of_that_kind, listing_id, name, other => other.name)
}

// Each row comes with its id.
fn namesake_among<Row>(
  rows: [(Text, Row)],
  own_id: Str,
  name: Str,
  name_of: pure fn(Row) -> Str,
) -> Text? {
  claim (result is not none)
    == any row in rows { row.0 != own_id and as_read(name_of(row.1)) == as_read(name) }

  wanted = as_read(name)
  for (id, row) in rows {
    if id != own_id and as_read(name_of(row)) == wanted { return name_of(row) }
  }

  none
}

// ## What the claims mean

pub spec fn State.is_called(self, id: Str, name: Str) -> Bool {
  @names.row(id) is some(saved) and as_read(saved) == as_read(name)
}

spec fn State.is_listed_as(self, kind: Kind, id: Str, name: Str) -> Bool {
  @listings.row(id) is some(saved) and saved.kind == kind and as_read(saved.name) == as_read(name)
}
