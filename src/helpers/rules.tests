// Tries a change on `State.rules` and `State.invariants`, with no server.
import server/saved_state
import ../state { State }

pub fn keeps_the_rules(
  before: State,
  after: State,
  user_id: Str,
  role: Int,
  now: Moment = Moment.epoch(),
) -> Bool {
  var tx = saved_state.fake_tx(user_id, now, role)
  saved_state.run_rules(before, after, edit tx)
  tx.broken_rule is none  // It's an Error, whose text() is the rule's message, or else its name.
}
