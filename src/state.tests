// These tests break each rule in `State.rules` on purpose. The mutations never do, so nothing else
// would notice if a rule were weakened or removed.
import unicode

// Ann has reported one empty session, on corn at Mill Pond.
fn sample_state() -> State {
  var sample = State {}
  for (id, kind, is_retired) in [
    ("mill", Kind.pond, false),
    ("lake", Kind.pond, false),
    ("moat", Kind.pond, true),
    ("corn", Kind.bait, false),
    ("worm", Kind.bait, false),
    ("hemp", Kind.bait, true),
  ] {
    sample.listings.insert(id, Listing { kind, name: id, note: "", is_retired })
  }

  sample.sessions.insert("1", session_by("ann"))
  sample
}

fn session_by(
  angler: Str,
  pond_id: Str = "mill",
  bait_id: Str = "corn",
  at: Moment = Moment.epoch(),
  hours: SessionHours = 2,
) -> Private<Session> {
  report = Report { bait_id, day: time.date(at), hours, fish: 0 }
  Private(angler, Session { pond_id, report, reported_at: at })
}

// The sample's session, once Ann has corrected it.
fn corrected(bait_id: Str = "corn", hours: SessionHours = 2) -> Private<Session> {
  (first, typed) = (session_by("ann"), session_by("ann", bait_id: bait_id, hours: hours))
  Private("ann", Session {
    ..opened(typed),
    is_corrected: true,
    before_corrections: opened(first).report.figures(),
  })
}

fn withdrawn(stored: Private<Session>) -> Private<Session> {
  Private(stored.owner, Session { ..opened(stored), is_withdrawn: true })
}

// Returns whether the rules let `user_id` make this edit to the sample.
fn is_allowed(
  user_id: Str,
  role: Int = 0,
  now: Moment = Moment.epoch(),
  before: State = sample_state(),
  make_edit: fn(edit State),
) -> Bool {
  var after = copy before, tx = saved_state.fake_tx(user_id, now, role)
  make_edit(edit after)
  saved_state.run_rules(before, after, edit tx)
  tx.broken_rule is none  // It's an Error, whose text() is the rule's message, or else its name.
}

test "only a secretary can set someone else's name" {
  expect is_allowed("ann", current => current.names.put("ann", "Ann"))
  expect not is_allowed("bo", current => current.names.put("ann", "Ann"))
  expect is_allowed("bo", Role.secretary.rank(), current => current.names.put("ann", "Ann"))
}

test "nobody takes another member's name, or an invisible one" {
  var before = sample_state()
  for id in ["ann", "bo"] { before.names.put(id, id) }
  name: UserName = each("ANN ", "\u{200e}")
  (user_id, role, member_id) = each(
    ("bo", Role.angler, "bo"),
    ("bo", Role.admin, "bo"),
    ("bo", Role.admin, "new"),
    ("new", Role.angler, "new"),
  )
  expect is_allowed(user_id, role.rank(), before: before, it => it.names.put(member_id, "Cy"))
  expect not is_allowed(user_id, role.rank(), before: before, it => it.names.put(member_id, name))
}

test "only a secretary can change the lists of ponds and baits" {
  (id, lake) = (each("mill", "new"), Listing { kind: :pond, name: "Long Lake", note: "" })
  expect is_allowed("sam", Role.secretary.rank(), current => current.listings.put(id, lake))
  expect not is_allowed("ann", current => current.listings.put(id, lake))
}

test "a pond is never deleted, or turned into a bait" {
  bait = Listing { kind: :bait, name: "Mill Pond", note: "" }
  expect not is_allowed("sam", Role.admin.rank(), current => current.listings.remove("mill"))
  expect not is_allowed("sam", Role.admin.rank(), current => current.listings.put("mill", bait))
}

test "only its angler can report, correct or withdraw a session" {
  expect is_allowed("bo", current => current.sessions.put("2", session_by("bo")))
  taken_back = withdrawn(session_by("ann"))
  expect is_allowed("ann", current => current.sessions.put("1", taken_back))

  role = each(Role.angler, Role.admin).rank()
  expect not is_allowed("bo", role, current => current.sessions.put("2", session_by("ann")))
  expect not is_allowed("bo", role, current => current.sessions.put("1", session_by("bo")))
  expect not is_allowed("bo", role, current => current.sessions.remove("1"))
  expect not is_allowed("bo", role, current => current.sessions.put("1", taken_back))
}

test "a session is for a pond and a bait that are in use" {
  (pond_id, bait_id) =
    each(("moat", "corn"), ("mill", "hemp"), ("corn", "corn"), ("mill", "mill"), ("sea", "corn"))
  expect not is_allowed(
    "bo",
    current => current.sessions.put("2", session_by("bo", pond_id, bait_id)),
  )
}

test "no session is in the future" {
  tomorrows = session_by("bo", at: Moment.epoch() + 24h)
  expect not is_allowed("bo", current => current.sessions.put("2", tomorrows))
}

test "a day begins when it does in the zone that's furthest ahead" {
  tomorrow = time.date(Moment.epoch() + 24h)
  expect has_begun(tomorrow, Moment.epoch() + 10h)
  expect not has_begun(tomorrow, Moment.epoch() + 10h - 1ms)
}

test "a session stays at its pond for good" {
  deadline = Moment.epoch() + 48h
  expect not is_allowed("ann", now: deadline - 1ms, current => current.sessions.remove("1"))
  expect not is_allowed("ann", now: deadline, current => current.sessions.remove("1"))

  saved = session_by("ann")
  restarted = Private("ann", Session { ..opened(saved), reported_at: deadline })
  altered = each(session_by("ann", pond_id: "lake"), restarted)
  expect not is_allowed("ann", now: deadline, current => current.sessions.put("1", altered))
}

test "a correction can't lose what a session was first reported as" {
  var before = sample_state()
  before.sessions.put("1", each(session_by("ann"), corrected(hours: 3)))
  (keeps, forgets) = (corrected(hours: 4), session_by("ann", hours: 4))
  expect is_allowed("ann", before: before, current => current.sessions.put("1", keeps))
  expect not is_allowed("ann", before: before, current => current.sessions.put("1", forgets))
}

test "no session, old or new, can be given first figures that it wasn't reported with" {
  saved = session_by("ann")
  first = opened(saved).report.figures()
  made_up = each(
    Figures { ..first, bait_id: "worm" },
    Figures { ..first, day: time.date(Moment.epoch() - 24h) },
    Figures { ..first, hours: 3 },
    Figures { ..first, fish: 1 },
  )

  (id, forged) =
    (each("1", "2"), Private("ann", Session { ..opened(saved), before_corrections: made_up }))
  expect not is_allowed("ann", current => current.sessions.put(id, forged))
}

test "a withdrawn session never changes" {
  var before = sample_state()
  before.sessions.put("1", withdrawn(session_by("ann")))
  altered = each(session_by("ann"), withdrawn(corrected(hours: 3)))
  expect not is_allowed("ann", before: before, current => current.sessions.put("1", altered))
}

test "a bait never loses hours that are too old to withdraw" {
  (deadline, longer) = (Moment.epoch() + 48h, corrected(hours: 3))
  expect is_allowed("ann", now: deadline, current => current.sessions.put("1", longer))

  altered = each(corrected(hours: 1.99), corrected(bait_id: "worm"), withdrawn(session_by("ann")))
  expect is_allowed("ann", now: deadline - 1ms, current => current.sessions.put("1", altered))
  expect not is_allowed("ann", now: deadline, current => current.sessions.put("1", altered))
}

test "hours that are too old to withdraw stay on their day" {
  (deadline, saved) = (Moment.epoch() + 48h, corrected())
  report = Report { ..opened(saved).report, day: time.date(Moment.epoch() + each(-24h, 24h)) }
  moved = Private("ann", Session { ..opened(saved), report })
  expect is_allowed("ann", now: deadline - 1ms, current => current.sessions.put("1", moved))
  expect not is_allowed("ann", now: deadline, current => current.sessions.put("1", moved))
}

test "no angler reports too many sessions in one day" {
  (last, is_within_limit) = each(
    (session_by("bo", pond_id: "lake", at: Moment.epoch() + 24h - 1ms), false),
    (session_by("bo", at: Moment.epoch() + 24h), true),
  )

  earlier = each(session_by("bo"), withdrawn(session_by("bo")))
  expect is_within_limit == is_allowed("bo", now: Moment.epoch() + 24h, current => {
    for i in 0..500 { current.sessions.put("bo {i}", earlier) }
    current.sessions.put("last", last)
  })
}

// A release that starts on saved rows compares them with an empty State too.
fn may_start_on(saved: State) -> Bool {
  var tx = saved_state.fake_tx("ann", Moment.epoch(), Role.secretary.rank())
  saved_state.run_rules(State {}, saved, edit tx)
  tx.broken_rule is none
}

test "saved rows are refused if two baits share a name, though a pond and a bait may" {
  var saved = sample_state()
  saved.listings.insert("field", Listing { kind: :pond, name: "corn", note: "" })
  expect may_start_on(saved)
  saved.listings.insert("maize", Listing { kind: :bait, name: "corn", note: "" })
  expect not may_start_on(saved)
}

test "saved rows aren't valid if a session's pond or bait isn't listed" {
  (pond_id, bait_id) = each(("sea", "corn"), ("corn", "corn"), ("mill", "fly"), ("mill", "mill"))
  var saved = sample_state()
  saved.sessions.insert("2", session_by("bo", "moat", "hemp"))
  expect saved.has_valid_rows()
  saved.sessions.insert("3", session_by("bo", pond_id, bait_id))
  expect not saved.has_valid_rows()
}

test "saved rows aren't valid if a session's first bait isn't listed" {
  var saved = sample_state()
  saved.sessions.put("1", corrected(bait_id: "worm"))
  expect saved.has_valid_rows()
  saved.listings.remove("corn")
  expect not saved.has_valid_rows()
}

// What may be typed or pasted into a name, and what a reader takes it for.
table Piece         | typed: Str       | read_as: Str {
  letter            | "e"              | "e"
  capital           | "E"              | "e"
  accented          | "\u{e9}"         | "\u{e9}"
  letter_and_accent | "e\u{301}"       | "\u{e9}"
  digit             | "8"              | "8"
  space             | " "              | " "
  tab               | "\t"             | " "
  no_break_space    | "\u{a0}"         | " "
  thin_space        | "\u{2009}"       | " "
  soft_hyphen       | "\u{ad}"         | ""
  zero_width_space  | "\u{200b}"       | ""
  direction_mark    | "\u{200e}"       | ""
  byte_order_mark   | "\u{feff}"       | ""
  joiner            | "\u{200c}"       | ""
  small_i           | "i"              | "i"
  capital_i         | "I"              | "i"
  dotless_i         | "\u{131}"        | "i"
  dotted_capital_i  | "\u{130}"        | "i"
  capital_i_and_dot | "I\u{307}"       | "i"
  accented_i        | "\u{ed}"         | "\u{ed}"
  accented_dotless  | "\u{131}\u{301}" | "\u{ed}"
  dotted_z          | "\u{17c}"        | "\u{17c}"
  plain_z           | "z"              | "z"
  control           | "\u{1}"          | ""
  override          | "\u{202e}"       | ""
  isolate           | "\u{2067}"       | ""
  blank_braille     | "\u{2800}"       | " "
  hangul_filler     | "\u{3164}"       | ""
  annotation_anchor | "\u{fff9}"       | ""
  missing_object    | "\u{fffc}"       | ""
  unassigned        | "\u{fb37}"       | ""
}

const refused_pieces: [Piece] = [
  :control, :override, :isolate, :blank_braille, :hangul_filler, :annotation_anchor,
  :missing_object, :unassigned,
]

fn text_of(name: [Piece]) -> Text { name.map(piece => piece.typed).join("") }

fn key_of(name: [Piece]) -> Text { as_read(text_of(name)) }

fn reading_of(name: [Piece]) -> Text {
  name.map(piece => piece.read_as).join("").words().list().join(" ")
}

test "two names have one key exactly when they read the same" (
  one: List<Piece>,
  other: List<Piece>,
) {
  expect key_of(one) == as_read(reading_of(one))
  expect (key_of(one) == key_of(other)) == (reading_of(one) == reading_of(other))
}

test "every letter reads the same in capitals and in lower case" {
  for code in 0..0x20000 {
    letter = "a{Char.of(code) else continue}"
    expect as_read(unicode.upper(letter)) == as_read(letter)
    expect as_read(unicode.lower(letter)) == as_read(letter)
  }
}

type Named = member | pond | bait

fn give_name(edit saved: State, named: Named, id: Str, name: ListingName) {
  match named {
    :member => saved.names.put(id, name)
    :pond => saved.listings.put(id, Listing { kind: :pond, name, note: "" })
    :bait => saved.listings.put(id, Listing { kind: :bait, name, note: "" })
  }
}

// The name that's already there may be any that an earlier release saved.
test "a new name is allowed exactly when it can be read, and reads as no other" {
  named: Named = each(:member, :pond, :bait)
  for one in Piece.all {
    saved: List<Piece> = [:letter, one]
    var before = State {}
    give_name(edit before, named, "first", text_of(saved))
    for other in Piece.all {
      names: List<List<Piece>> = [[other], [:capital, other], [other, :letter, one]]
      for typed in names {
        name = ListingName.of(text_of(typed)) else continue
        is_readable = not typed.any(piece => refused_pieces.has(piece)) and reading_of(typed) != ""
        is_saved = is_allowed(
          "sam",
          Role.secretary.rank(),
          before: before,
          it => give_name(edit it, named, "second", name),
        )
        expect (typed, is_saved) == (typed, is_readable and reading_of(typed) != reading_of(saved))
      }
    }
  }
}
