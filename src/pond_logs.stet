// The rows of a pond's log. They're made from whole sessions, withdrawn or not.
part of ponds

// A session as the others who fish that pond see it. `number` counts them in the order reported.
pub data LoggedSession {
  number: Int,
  day: time.Date,
  angler: Text,
  bait: Text,
  hours: Hours,
  fish: Int,
  note: Text,
  is_corrected: Bool,
  is_withdrawn: Bool,
  first: FirstReported,
}

pub LoggedSession is fields.Fields

// Each figure is none unless it differs from the present one. The bait has its present name.
pub data FirstReported { day: time.Date?, bait: Text?, hours: Hours?, fish: Int? }

pub FirstReported is fields.Fields

fn log_row(db: State, user: User, pooled: PooledSession, number: Int) -> LoggedSession {
  claim if db.is_listed(:bait, pooled.session.report.bait_id)
      and db.is_listed(:bait, pooled.session.first_figures().bait_id) {
    succeeds
  }

  claim if succeeds { result.number == number and shows(result, db, pooled) }

  report = pooled.session.report
  LoggedSession {
    number,
    day: report.day,
    angler: account.name_of(db, pooled.angler_id),
    bait: access.listing(db, user, :bait, report.bait_id).name,
    hours: report.hours,
    fish: report.fish,
    note: report.note,
    is_corrected: pooled.session.is_corrected,
    is_withdrawn: pooled.session.is_withdrawn,
    first: first_reported(db, user, pooled.session),
  }
}

fn first_reported(db: State, user: User, session: Session) -> FirstReported {
  claim if db.is_listed(:bait, session.first_figures().bait_id) { succeeds }
  claim if succeeds { shows_first(result, db, session) }

  (first, present) = (session.first_figures(), session.report)
  FirstReported {
    day: if first.day != present.day { first.day } else { none },
    bait: if first.bait_id != present.bait_id {
      access.listing(db, user, :bait, first.bait_id).name
    } else {
      none
    },
    hours: if first.hours != present.hours { first.hours } else { none },
    fish: if first.fish != present.fish { first.fish } else { none },
  }
}
