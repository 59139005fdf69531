// What's true of the saved rows at all times, which `State.invariants` proves.
part of state

pub spec fn State.is_valid(self) -> Bool { @has_distinct_names() and @has_listed_sessions() }

pub proof fn new_state_is_valid() { claim State {}.is_valid() }

// A chart tells baits apart by name, so it rests on this.
spec fn State.has_distinct_names(self) -> Bool {
  every id: Text {
    every other_id: Text {
      if @listings.row(id) is some(one)
          and @listings.row(other_id) is some(other)
          and id != other_id {
        one.kind != other.kind or one.name != other.name
      }
    }
  }
}

spec fn State.has_listed_sessions(self) -> Bool {
  every id: Text {
    if @sessions.row(id) is some(stored) {
      @is_listed(:pond, opened(stored).pond_id)
        and @is_listed(:bait, opened(stored).report.bait_id)
        and @is_listed(:bait, opened(stored).first_figures().bait_id)
    }
  }
}

pub fn State.is_listed(self, kind: Kind, id: Str) -> Bool { @listings.get(id)?.kind == kind }

// ## Testing the rows that a release starts with

fn State.has_valid_rows(self) -> Bool {
  claim result == @is_valid()

  names_are_distinct(self) and sessions_are_listed(self)
}

fn names_are_distinct(saved: State) -> Bool {
  claim result == saved.has_distinct_names()

  rows = saved.listings.all().to_list()
  rows.all(((id, one)) => {
    rows.all(
      ((other_id, other)) => id == other_id or one.kind != other.kind or one.name != other.name
    )
  })
}

fn sessions_are_listed(saved: State) -> Bool {
  claim result == saved.has_listed_sessions()

  for row in saved.sessions.all() {
    stored = row.value()
    session = opened(stored)
    if not saved.is_listed(:pond, session.pond_id) { return false }
    if not saved.is_listed(:bait, session.report.bait_id) { return false }
    if not saved.is_listed(:bait, session.first_figures().bait_id) { return false }
  }

  true
}
