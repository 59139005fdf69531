// What `State.rules` asks of the invitations that are still waiting.
part of state

// Nobody who sent one has since been disabled or demoted.
fn senders_still_stand(after: State, tx: saved_state.Tx) -> Bool {
  after.senders.all().to_list().all(((invited_id, sender)) => {
    is_waiting = tx.members.get(invited_id)?.invited == true
    not is_waiting or still_stands(sender, tx)
  })
}

fn still_stands(sender: Sender, tx: saved_state.Tx) -> Bool {
  member = tx.members.get(sender.id) else return false
  not member.disabled and member.role >= sender.rank
}
