// Which names can be read, and which read the same, for members, ponds and baits alike.
import server/scenarios
import ./helpers/accounts { all_names, invite, joined, rename, signed_in }
import ./helpers/club { add_listing, listed_names, rename_listing }
import ./helpers/rules { keeps_the_rules }
import ./listings { Details }
import ./main { play }
import ./roles { Role }
import ./state { Kind, Listing, ListingName, State }

// ## By the functions and the rules

// What may be typed or pasted into a name, and what a reader takes it for.
table Piece         | typed: Str       | read_as: Str {
  letter            | "e"              | "e"
  capital           | "E"              | "e"
  accented          | "\u{e9}"         | "\u{e9}"
  letter_and_accent | "e\u{301}"       | "\u{e9}"
  digit             | "8"              | "8"
  space             | " "              | " "
  tab               | "\t"             | " "
  no_break_space    | "\u{a0}"         | " "
  thin_space        | "\u{2009}"       | " "
  soft_hyphen       | "\u{ad}"         | ""
  zero_width_space  | "\u{200b}"       | ""
  direction_mark    | "\u{200e}"       | ""
  byte_order_mark   | "\u{feff}"       | ""
  joiner            | "\u{200c}"       | ""
  small_i           | "i"              | "i"
  capital_i         | "I"              | "i"
  dotless_i         | "\u{131}"        | "i"
  dotted_capital_i  | "\u{130}"        | "i"
  capital_i_and_dot | "I\u{307}"       | "i"
  accented_i        | "\u{ed}"         | "\u{ed}"
  accented_dotless  | "\u{131}\u{301}" | "\u{ed}"
  dotted_z          | "\u{17c}"        | "\u{17c}"
  plain_z           | "z"              | "z"
  control           | "\u{1}"          | ""
  override          | "\u{202e}"       | ""
  isolate           | "\u{2067}"       | ""
  blank_braille     | "\u{2800}"       | " "
  hangul_filler     | "\u{3164}"       | ""
  annotation_anchor | "\u{fff9}"       | ""
  missing_object    | "\u{fffc}"       | ""
  unassigned        | "\u{fb37}"       | ""
}

const refused_pieces: [Piece] = [
  :control, :override, :isolate, :blank_braille, :hangul_filler, :annotation_anchor,
  :missing_object, :unassigned,
]

fn text_of(name: [Piece]) -> Text { name.map(piece => piece.typed).join("") }

fn key_of(name: [Piece]) -> Text { as_read(text_of(name)) }

fn reading_of(name: [Piece]) -> Text {
  name.map(piece => piece.read_as).join("").words().list().join(" ")
}

test "two names have one key exactly when they read the same" (
  one: List<Piece>,
  other: List<Piece>,
) {
  expect key_of(one) == as_read(reading_of(one))
  expect (key_of(one) == key_of(other)) == (reading_of(one) == reading_of(other))
}

test "every letter reads the same in capitals and in lower case" {
  for code in 0..0x20000 {
    letter = "a{Char.of(code) else continue}"
    expect as_read(unicode.upper(letter)) == as_read(letter)
    expect as_read(unicode.lower(letter)) == as_read(letter)
  }
}

type Named = member | pond | bait

fn give_name(edit saved: State, named: Named, id: Str, name: ListingName) {
  match named {
    :member => saved.names.put(id, name)
    :pond => saved.listings.put(id, Listing { kind: :pond, name, note: "" })
    :bait => saved.listings.put(id, Listing { kind: :bait, name, note: "" })
  }
}

// The name that's already there may be any that an earlier release saved.
test "a new name is allowed exactly when it can be read, and reads as no other" {
  named: Named = each(:member, :pond, :bait)
  for one in Piece.all {
    saved: List<Piece> = [:letter, one]
    var before = State {}
    give_name(edit before, named, "first", text_of(saved))
    for other in Piece.all {
      names: List<List<Piece>> = [[other], [:capital, other], [other, :letter, one]]
      for typed in names {
        name = ListingName.of(text_of(typed)) else continue
        can_be_read = not typed.any(piece => refused_pieces.has(piece)) and reading_of(typed) != ""
        var after = copy before
        give_name(edit after, named, "second", name)
        is_saved = keeps_the_rules(before, after, "sam", Role.secretary.rank())
        expect (typed, is_saved) == (typed, can_be_read and reading_of(typed) != reading_of(saved))
      }
    }
  }
}

// ## By the server

test "no member, pond or bait gets a name with a character that can't be read" with scenarios {
  play(() => {
    (admin, _, bo) = (signed_in("admin"), joined("Ann"), joined("Bo"))
    kind: Kind = each(:pond, :bait)
    (_, worm_id) = (add_listing(admin, kind, "Corn"), add_listing(admin, kind, "Worm"))
    unreadable: [Str] = [
      "\u{2800}", "Ann\u{2800}", "Ann\u{fffc}", "Ann\u{1}", "\u{202e}nnA", "Corn\u{2800}",
      "\u{202e}Bo", "\u{202e}Worm",
    ]
    for name in unreadable {
      expect rename(bo, name) fails e and e.field == "name"
      expect invite(admin, name, mailbox: "new") fails e and e.field == "name"
      expect add_listing(admin, kind, name) fails e and e.field == "name"
      expect rename_listing(admin, worm_id, "Worm", name) fails e and e.field == "name"
    }

    expect all_names(admin) == ["Admin", "Ann", "Bo"]
    expect listed_names(admin, kind) == ["Corn", "Worm"]
  })
}

test "a name may be in any script, with an emoji or a joiner" with scenarios {
  play(() => {
    (admin, bo) = (signed_in("admin"), joined("Bo"))
    readable: [Str] = ["Zoë", "李明", "שרה", "Bo 🐟", "علی\u{200c}رضا"]
    for i, name in readable {
      rename(bo, name)
      rename(bo, "Bo")
      _ = invite(admin, name, mailbox: "new{i}")
      _ = (add_listing(admin, :pond, name), add_listing(admin, :bait, name))
    }

    expect all_names(admin).size == 7
  })
}

test "i is one letter in a name, with or without its dot, but other accents count" with scenarios {
  play(() => {
    (admin, ann, bo) = (signed_in("admin"), joined("Ann"), joined("Bo"))
    corn_id = add_listing(admin, :bait, "Mısır")
    for twin in ["MISIR", "misir"] {
      expect add_listing(admin, :bait, twin) fails e
        and e.message == "Mısır is already on the list."
    }

    rename_listing(admin, corn_id, "Mısır", "MISIR")
    _ = add_listing(admin, :pond, "İznik")
    expect add_listing(admin, :pond, "iznik") fails e and e.field == "name"
    rename(ann, "Işık")
    expect rename(bo, "IŞIK") fails e and e.message == "Another member already has that name."
    expect invite(admin, "IŞIK", mailbox: "new") fails e
      and e.message == "Another member already has that name."

    _ = (add_listing(admin, :bait, "Köder"), add_listing(admin, :bait, "Koder"))
    expect admin.send(Server.listings.list(:bait)).size == 3
  })
}

test "a name can't be on one list twice in any spelling" with scenarios {
  play(() => {
    admin = signed_in("admin")
    _ = admin.send(Server.listings.add(:bait, Details { name: " Bread " }))
    expect admin.send(Server.listings.add(:bait, Details { name: "BREAD\u{a0}" })) fails e
      and e.message == "Bread is already on the list."
    _ = admin.send(Server.listings.add(:pond, Details { name: "Bread" }))
    expect listed_names(admin, :bait) == ["Bread"] and listed_names(admin, :pond) == ["Bread"]
  })
}

test "a name that looks just like another, or like none at all, is refused" with scenarios {
  play(() => {
    admin = signed_in("admin")
    _ = add_listing(admin, :bait, "Sweet corn")
    worm_id = add_listing(admin, :bait, "Worm")
    twins: [ListingName] = ["Sweet  corn", "Sweet\u{a0}corn", "Sweet corn\u{200b}"]
    for twin in twins {
      refusal = "Sweet corn is already on the list."
      expect add_listing(admin, :bait, twin) fails e and e.message == refusal
      expect rename_listing(admin, worm_id, "Worm", twin) fails e and e.message == refusal
    }

    expect add_listing(admin, :bait, "\u{200e}") fails e and e.message == "Enter a name."
    expect listed_names(admin, :bait) == ["Sweet corn", "Worm"]
  })
}
