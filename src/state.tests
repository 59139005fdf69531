// These tests break each rule in `State.rules` on purpose. The mutations never do, so nothing else
// would notice if a rule were weakened or removed.

fn sample_state() -> State {
  var sample = State {}
  sample.listings.insert("mill", Listing { kind: :pond, name: "Mill Pond", note: "" })
  sample
}

// Returns whether the rules let `user_id` make this edit to the sample.
fn is_allowed(user_id: Str, role: Int = 0, make_edit: fn(edit State)) -> Bool {
  before = sample_state()
  var after = copy before, tx = saved_state.fake_tx(user_id, Moment.epoch(), role)
  make_edit(edit after)
  saved_state.run_rules(before, after, edit tx)
  tx.broken_rule is none  // It's an Error, whose text() is the rule's message, or else its name.
}

test "only a secretary can set someone else's name" {
  expect is_allowed("ann", current => current.names.put("ann", "Ann"))
  expect not is_allowed("bo", current => current.names.put("ann", "Ann"))
  expect is_allowed("bo", Role.secretary.rank(), current => current.names.put("ann", "Ann"))
}

test "only a secretary can change the lists of ponds and baits" {
  (id, lake) = (each("mill", "new"), Listing { kind: :pond, name: "Long Lake", note: "" })
  expect is_allowed("sam", Role.secretary.rank(), current => current.listings.put(id, lake))
  expect not is_allowed("ann", current => current.listings.put(id, lake))
}

test "a pond is never deleted, or turned into a bait" {
  bait = Listing { kind: :bait, name: "Mill Pond", note: "" }
  expect not is_allowed("sam", Role.admin.rank(), current => current.listings.remove("mill"))
  expect not is_allowed("sam", Role.admin.rank(), current => current.listings.put("mill", bait))
}
