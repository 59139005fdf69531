// How much memory a query needs, which the proofs leave out. A request that needs too much is
// refused, so this gives each query a small allowance, on a small pond.
import tasks
import server/backend { User, fake_user }
import server/private_rows { Private }
import ./helpers/reports { date, report_of }
import ./periods { Period }
import ./ponds
import ./state { Listing, Note, Report, Session, State }

const crowd = 3_000

// Ann has unlocked Mill and Lake. Bo has unlocked Mill, and has withdrawn his session at Lake.
fn crowded_lake(note: Note) -> State {
  var db = State {}
  for (id, kind) in [
    ("mill", state.Kind.pond),
    ("lake", state.Kind.pond),
    ("corn", state.Kind.bait),
  ] {
    db.listings.insert(id, Listing { kind, name: id, note: "" })
  }

  at_lake = Session {
    pond_id: "lake",
    report: report_of("corn", 2, 1),
    reported_at: Moment.epoch(),
  }

  for angler in ["ann", "bo"] {
    db.sessions.insert("{angler} mill", Private(angler, Session { ..at_lake, pond_id: "mill" }))
    db.sessions.insert("{angler} lake", Private(angler, Session {
      ..at_lake,
      is_withdrawn: angler == "bo",
    }))
  }

  noted = Session { ..at_lake, report: Report { ..at_lake.report, note } }
  for i in 0..crowd { db.sessions.insert("{i}", Private("angler {i % 3}", noted)) }
  db
}

type Query = cards | chart | year | elsewhere | log

// The test fails if it needs more.
fn ask_within(memory: Int, db: State, user: User, query: Query, period: Period) {
  tasks.isolated(limits: tasks.Limits { memory }, () => {
    for pond_id in ["mill", "lake"] {
      match query {
        :cards => _ = ponds.cards(user, db, period)
        :chart => _ = ponds.one(user, db, pond_id, period)
        :year => _ = ponds.year(user, db, pond_id, period)
        :elsewhere => _ = ponds.elsewhere(user, db, pond_id, period)
        :log => _ = ponds.log(user, db, pond_id, period)
      }
    }
  })
}

type NoteLength = Int where 0 <= it <= 300

test "a locked pond takes no memory, and only a log's own notes take any" (length: NoteLength) {
  set_time_limit(5m)
  db = crowded_lake("🐟".repeat(length))
  (ann, bo, later) = (fake_user("ann"), fake_user("bo"), Period { first_day: date("2027-07-01") })
  for query in Query.all {
    for period in [Period {}, later] {
      // That's too little for even the ids of Lake's sessions.
      ask_within(64_000, db, bo, query, period)
      if query is not :log or period == later { ask_within(crowd * 600, db, ann, query, period) }
    }
  }
}
