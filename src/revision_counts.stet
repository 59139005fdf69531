// Counts the changes that an open screen has to show. revisions.stet sends it the counts.
part of state

fn count_revisions(before: State, edit after: State) {
  for pond_id in changed_ponds(before, after) {
    after.pond_revisions.put(pond_id, (after.pond_revisions.get(pond_id) else 0) + 1)
  }

  if not changed_ids(before.listings, after.listings).is_empty() { after.lists_revision += 1 }
}

fn changed_ponds(before: State, after: State) -> Set<Text> {
  var pond_ids = Set<Text>()

  // The rules let no session be removed, or leave its pond.
  for id in changed_ids(before.sessions, after.sessions) {
    if after.sessions.get(id) is some(stored) { pond_ids.add(opened(stored).pond_id) }
  }

  // A new name shows wherever its angler has a session.
  for member_id in changed_ids(before.names, after.names) {
    for row in after.sessions.all_with_key(it => it.angler, member_id) {
      pond_ids.add(opened(row.value()).pond_id)
    }
  }

  pond_ids
}

// The rows that this change added, edited or removed. A table has no list of those, but
// `all_changes` tests each of them and no other, so a test that always passes is shown them all.
fn changed_ids<Row: Equal + Copy + Owned, By: store.Indexes<Text, Row>>(
  before: store.Table<Text, Row, store.InMemory, By>,
  after: store.Table<Text, Row, store.InMemory, By>,
) -> List<Text> {
  var ids = List<Text>()
  _ = after.all_changes(before, (id, _, _) => {
    ids.push(id)
    true
  })

  ids
}
