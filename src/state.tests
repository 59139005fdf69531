// These tests break each rule in `State.rules` on purpose. The mutations never do, so nothing else
// would notice if a rule were weakened or removed.
import ./helpers/rules { keeps_the_rules }

// Ann has reported one empty session, on corn at Mill Pond.
fn sample_state() -> State {
  var sample = State {}
  for (id, kind, is_retired) in [
    ("mill", Kind.pond, false),
    ("lake", Kind.pond, false),
    ("moat", Kind.pond, true),
    ("corn", Kind.bait, false),
    ("worm", Kind.bait, false),
    ("hemp", Kind.bait, true),
  ] {
    sample.listings.insert(id, Listing { kind, name: id, note: "", is_retired })
  }

  sample.sessions.insert("1", session_by("ann"))
  sample
}

fn session_by(
  angler: Str,
  pond_id: Str = "mill",
  bait_id: Str = "corn",
  at: Moment = Moment.epoch(),
  hours: SessionHours = 2,
) -> Private<Session> {
  report = Report { bait_id, day: time.date(at), hours, fish: 0 }
  Private(angler, Session { pond_id, report, reported_at: at })
}

// The sample's session, once Ann has corrected it.
fn corrected(bait_id: Str = "corn", hours: SessionHours = 2) -> Private<Session> {
  (first, typed) = (session_by("ann"), session_by("ann", bait_id: bait_id, hours: hours))
  Private("ann", Session {
    ..opened(typed),
    is_corrected: true,
    before_corrections: opened(first).report.figures(),
  })
}

fn withdrawn(stored: Private<Session>) -> Private<Session> {
  Private(stored.owner, Session { ..opened(stored), is_withdrawn: true })
}

// Returns whether the rules let `user_id` make this edit to the sample.
fn is_allowed(
  user_id: Str,
  role: Int = 0,
  now: Moment = Moment.epoch(),
  before: State = sample_state(),
  make_edit: fn(edit State),
) -> Bool {
  var after = copy before
  make_edit(edit after)
  keeps_the_rules(before, after, user_id, role, now)
}

test "only a secretary can set someone else's name" {
  expect is_allowed("ann", current => current.names.put("ann", "Ann"))
  expect not is_allowed("bo", current => current.names.put("ann", "Ann"))
  expect is_allowed("bo", Role.secretary.rank(), current => current.names.put("ann", "Ann"))
}

test "nobody takes another member's name, or an invisible one" {
  var before = sample_state()
  for id in ["ann", "bo"] { before.names.put(id, id) }
  name: UserName = each("ANN ", "\u{200e}")
  (user_id, role, member_id) = each(
    ("bo", Role.angler, "bo"),
    ("bo", Role.admin, "bo"),
    ("bo", Role.admin, "new"),
    ("new", Role.angler, "new"),
  )
  expect is_allowed(user_id, role.rank(), before: before, it => it.names.put(member_id, "Cy"))
  expect not is_allowed(user_id, role.rank(), before: before, it => it.names.put(member_id, name))
}

test "only a secretary can change the lists of ponds and baits" {
  (id, lake) = (each("mill", "new"), Listing { kind: :pond, name: "Long Lake", note: "" })
  expect is_allowed("sam", Role.secretary.rank(), current => current.listings.put(id, lake))
  expect not is_allowed("ann", current => current.listings.put(id, lake))
}

test "a pond is never deleted, or turned into a bait" {
  bait = Listing { kind: :bait, name: "Mill Pond", note: "" }
  expect not is_allowed("sam", Role.admin.rank(), current => current.listings.remove("mill"))
  expect not is_allowed("sam", Role.admin.rank(), current => current.listings.put("mill", bait))
}

test "only its angler can report, correct or withdraw a session" {
  expect is_allowed("bo", current => current.sessions.put("2", session_by("bo")))
  taken_back = withdrawn(session_by("ann"))
  expect is_allowed("ann", current => current.sessions.put("1", taken_back))

  role = each(Role.angler, Role.admin).rank()
  expect not is_allowed("bo", role, current => current.sessions.put("2", session_by("ann")))
  expect not is_allowed("bo", role, current => current.sessions.put("1", session_by("bo")))
  expect not is_allowed("bo", role, current => current.sessions.remove("1"))
  expect not is_allowed("bo", role, current => current.sessions.put("1", taken_back))
}

test "a session is for a pond and a bait that are in use" {
  (pond_id, bait_id) =
    each(("moat", "corn"), ("mill", "hemp"), ("corn", "corn"), ("mill", "mill"), ("sea", "corn"))
  expect not is_allowed(
    "bo",
    current => current.sessions.put("2", session_by("bo", pond_id, bait_id)),
  )
}

test "no session is in the future" {
  tomorrows = session_by("bo", at: Moment.epoch() + 24h)
  expect not is_allowed("bo", current => current.sessions.put("2", tomorrows))
}

test "a day begins when it does in the zone that's furthest ahead" {
  tomorrow = time.date(Moment.epoch() + 24h)
  expect has_begun(tomorrow, Moment.epoch() + 10h)
  expect not has_begun(tomorrow, Moment.epoch() + 10h - 1ms)
}

test "a session stays at its pond for good" {
  deadline = Moment.epoch() + 48h
  expect not is_allowed("ann", now: deadline - 1ms, current => current.sessions.remove("1"))
  expect not is_allowed("ann", now: deadline, current => current.sessions.remove("1"))

  saved = session_by("ann")
  restarted = Private("ann", Session { ..opened(saved), reported_at: deadline })
  altered = each(session_by("ann", pond_id: "lake"), restarted)
  expect not is_allowed("ann", now: deadline, current => current.sessions.put("1", altered))
}

test "a correction can't lose what a session was first reported as" {
  var before = sample_state()
  before.sessions.put("1", each(session_by("ann"), corrected(hours: 3)))
  (keeps, forgets) = (corrected(hours: 4), session_by("ann", hours: 4))
  expect is_allowed("ann", before: before, current => current.sessions.put("1", keeps))
  expect not is_allowed("ann", before: before, current => current.sessions.put("1", forgets))
}

test "no session, old or new, can be given first figures that it wasn't reported with" {
  saved = session_by("ann")
  first = opened(saved).report.figures()
  made_up = each(
    Figures { ..first, bait_id: "worm" },
    Figures { ..first, day: time.date(Moment.epoch() - 24h) },
    Figures { ..first, hours: 3 },
    Figures { ..first, fish: 1 },
  )

  (id, forged) =
    (each("1", "2"), Private("ann", Session { ..opened(saved), before_corrections: made_up }))
  expect not is_allowed("ann", current => current.sessions.put(id, forged))
}

test "a withdrawn session never changes" {
  var before = sample_state()
  before.sessions.put("1", withdrawn(session_by("ann")))
  altered = each(session_by("ann"), withdrawn(corrected(hours: 3)))
  expect not is_allowed("ann", before: before, current => current.sessions.put("1", altered))
}

test "a bait never loses hours that are too old to withdraw" {
  (deadline, longer) = (Moment.epoch() + 48h, corrected(hours: 3))
  expect is_allowed("ann", now: deadline, current => current.sessions.put("1", longer))

  altered = each(corrected(hours: 1.99), corrected(bait_id: "worm"), withdrawn(session_by("ann")))
  expect is_allowed("ann", now: deadline - 1ms, current => current.sessions.put("1", altered))
  expect not is_allowed("ann", now: deadline, current => current.sessions.put("1", altered))
}

test "hours that are too old to withdraw stay on their day" {
  (deadline, saved) = (Moment.epoch() + 48h, corrected())
  report = Report { ..opened(saved).report, day: time.date(Moment.epoch() + each(-24h, 24h)) }
  moved = Private("ann", Session { ..opened(saved), report })
  expect is_allowed("ann", now: deadline - 1ms, current => current.sessions.put("1", moved))
  expect not is_allowed("ann", now: deadline, current => current.sessions.put("1", moved))
}

test "no angler reports too many sessions in one day" {
  (last, is_within_limit) = each(
    (session_by("bo", pond_id: "lake", at: Moment.epoch() + 24h - 1ms), false),
    (session_by("bo", at: Moment.epoch() + 24h), true),
  )

  earlier = each(session_by("bo"), withdrawn(session_by("bo")))
  expect is_within_limit == is_allowed("bo", now: Moment.epoch() + 24h, current => {
    for i in 0..500 { current.sessions.put("bo {i}", earlier) }
    current.sessions.put("last", last)
  })
}

// A release that starts on saved rows compares them with an empty State too.
fn may_start_on(saved: State) -> Bool {
  keeps_the_rules(State {}, saved, "ann", Role.secretary.rank())
}

test "saved rows are refused if two baits share a name, though a pond and a bait may" {
  var saved = sample_state()
  saved.listings.insert("field", Listing { kind: :pond, name: "corn", note: "" })
  expect may_start_on(saved)
  saved.listings.insert("maize", Listing { kind: :bait, name: "corn", note: "" })
  expect not may_start_on(saved)
}

test "saved rows aren't valid if a session's pond or bait isn't listed" {
  (pond_id, bait_id) = each(("sea", "corn"), ("corn", "corn"), ("mill", "fly"), ("mill", "mill"))
  var saved = sample_state()
  saved.sessions.insert("2", session_by("bo", "moat", "hemp"))
  expect saved.has_valid_rows()
  saved.sessions.insert("3", session_by("bo", pond_id, bait_id))
  expect not saved.has_valid_rows()
}

test "saved rows aren't valid if a session's first bait isn't listed" {
  var saved = sample_state()
  saved.sessions.put("1", corrected(bait_id: "worm"))
  expect saved.has_valid_rows()
  saved.listings.remove("corn")
  expect not saved.has_valid_rows()
}
