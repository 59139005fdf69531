// What `State.rules` asks of each change to the sessions.
part of state

fn changes_only_own(before: State, after: State, user_id: Str) -> Bool {
  after.sessions.all_old_rows(before.sessions, stored => stored.owner == user_id)
    and after.sessions.all_new_values(before.sessions, stored => stored.owner, id => id == user_id)
}

// A session keeps the pond and the bait that it has, even once they're retired.
fn picks_from_lists(before: State, after: State) -> Bool {
  after.sessions.all_new_values(
    before.sessions,
    stored => opened(stored).pond_id,
    id => after.is_in_use(:pond, id),
  )
    and after.sessions.all_new_values(
      before.sessions,
      stored => opened(stored).report.bait_id,
      id => after.is_in_use(:bait, id),
    )
}

fn State.is_in_use(self, kind: Kind, id: Str) -> Bool {
  @listings.get(id) is some(listing) and listing.kind == kind and not listing.is_retired
}

fn days_have_begun(before: State, after: State, now: Moment) -> Bool {
  after.sessions.all_new_values(
    before.sessions,
    stored => opened(stored).report.day,
    day => has_begun(day, now),
  )
}

// The server doesn't know the club's time zone, so it goes by the one that's furthest ahead.
pub fn has_begun(day: time.Date, now: Moment) -> Bool { day <= time.date(now + 14h) }

// A correction can't restart the clock either.
fn stay_at_their_ponds(before: State, after: State) -> Bool {
  after.sessions.all_changes(before.sessions, (_, old_row, new_row) => {
    was = opened(old_row else return true)
    session = opened(new_row else return false)
    session.pond_id == was.pond_id and session.reported_at == was.reported_at
  })
}

fn first_figures_stay(before: State, after: State) -> Bool {
  after.sessions.all_changes(before.sessions, (_, old_row, new_row) => {
    session = opened(new_row else return false)
    was = opened(old_row else return session.first_figures() == session.report.figures())
    session.first_figures() == was.first_figures()
  })
}

fn withdrawals_are_final(before: State, after: State) -> Bool {
  after.sessions.all_old_rows(before.sessions, stored => not opened(stored).is_withdrawn)
}

// This covers sessions with fish too, or an empty one could be given a fish and then shortened.
fn old_hours_stay(before: State, after: State, now: Moment) -> Bool {
  after.sessions.all_changes(before.sessions, (_, old_row, new_row) => {
    was = opened(old_row else return true)
    if can_be_withdrawn(was, now) { return true }
    session = opened(new_row else return false)
    session.is_withdrawn == was.is_withdrawn
      and session.report.bait_id == was.report.bait_id
      and session.report.day == was.report.day
      and session.report.hours >= was.report.hours
  })
}

// Whichever period a session counts in after 48 hours, it still does, on its bait and no shorter.
spec fn old_hours_stay_in_their_periods(before: State, after: State, now: Moment) -> Bool {
  every id: Text {
    if before.sessions.row(id) is some(old_row) and now >= opened(old_row).reported_at + 48h {
      after.sessions.row(id) is some(new_row) and counts_wherever(opened(new_row), opened(old_row))
    }
  }
}

spec fn counts_wherever(session: Session, was: Session) -> Bool {
  every period: Period {
    if periods.is_in(was.report.day, period) and not was.is_withdrawn {
      periods.is_in(session.report.day, period)
        and not session.is_withdrawn
        and session.report.bait_id == was.report.bait_id
        and session.report.hours >= was.report.hours
    }
  }
}

pub fn can_be_withdrawn(session: Session, now: Moment) -> Bool {
  now < session.reported_at + 1h * hours_to_withdraw
}

// Nobody can remove another's sessions, so one account mustn't be able to flood a pond. This leaves
// room to type in years of a paper logbook.
pub const max_reports_per_day = 500

fn are_within_daily_limit(before: State, after: State) -> Bool {
  after.sessions.all_new_values(
    before.sessions,
    stored => (Text(stored.owner), time.date(opened(stored).reported_at)),
    key => after.sessions.count_by(it => it.reported, key) <= max_reports_per_day,
  )
}
