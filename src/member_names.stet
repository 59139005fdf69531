// What `State.rules` asks of each change to members' names. A unique index won't do, since
// namesakes that are already saved keep their names.
part of state

fn new_names_are_free(before: State, after: State, user_id: Str, rank: Int) -> Bool {
  after.names.all_changes(before.names, (member_id, old_name, new_name) => {
    name = new_name else return true
    if old_name is some(was) and as_read(was) == as_read(name) { return true }

    // Only an admin whom the server's settings add arrives by a change of their own.
    if old_name is none and member_id == user_id and rank >= Role.admin.rank() { return true }

    everyone = after.names.all().to_list()
    not as_seen(name).is_empty()
      and everyone.all(((id, other)) => id == member_id or as_read(other) != as_read(name))
  })
}
