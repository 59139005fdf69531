// How a member's, a pond's or a bait's name is read, and which can't be. A name has three forms:
// - `as_seen` is what a page shows of it. If that's nothing, the name is refused.
// - `as_read` is that without its capitals. It tells whether a name is someone else's.
// - `as_spelled` has no capitals either, but keeps the misleading characters, which those two drop.
//   It tells whether a member has only respelled their own name, which is never refused. If that
//   went by `as_read`, Bo could put U+202E before his name, and be shown as "oB".
import calls
import unicode

// Only a new name has to be. Those that are already saved stay as they are.
pub fn is_readable(name: Str) -> Bool { not has_misleading(name) and not as_seen(name).is_empty() }

pub fn check_readable(name: Str) {
  claim succeeds == is_readable(name)

  if has_misleading(name) {
    fail calls.invalid(
      "That name has a hidden or blank character. Type it afresh, without pasting.",
      field: "name",
    )
  }

  if as_seen(name).is_empty() { fail calls.invalid("Enter a name.", field: "name") }
}

// Whether they differ only in capitals, spacing, or invisible characters that a name may have.
pub fn is_respelling(was: Str, name: Str) -> Bool { as_spelled(was) == as_spelled(name) }

// ## The three forms

// A page shows any run of spaces or blanks as one, and some characters as nothing.
fn as_seen(name: Str) -> Text {
  spaced = unicode.split_where(name, is_blank).join(" ")
  single_spaced(without(spaced, c => unicode.is_default_ignorable(c) or is_misleading(c)))
}

pub fn as_read(name: Str) -> Text { without_capitals(as_seen(name)) }

fn as_spelled(name: Str) -> Text {
  kept = without(name, c => unicode.is_default_ignorable(c) and not is_misleading(c))
  without_capitals(single_spaced(kept))
}

fn without(name: Str, is_dropped: fn(Char) -> Bool) -> Text {
  unicode.split_where(name, is_dropped).join("")
}

fn single_spaced(name: Str) -> Text { unicode.words(name).join(" ") }

// Turkish pairs ı with I and i with İ, and other languages pair i with I, so all four are one.
fn without_capitals(name: Str) -> Text {
  var key = "", is_on_i = false
  for c in unicode.nfd(unicode.name_key(name)).chars {
    if unicode.mark_category(c) is none { is_on_i = c is 'i' | 'ı' }
    if is_on_i and c == dot_above { continue }
    key.push_char(if c == 'ı' { 'i' } else { c })
  }

  key
}

const dot_above: Char = '\u{307}'

// ## Misleading characters

fn has_misleading(name: Str) -> Bool { unicode.split_where(name, is_misleading).size > 1 }

// Joiners and the like are invisible too, but Persian and emoji need them.
fn is_misleading(c: Char) -> Bool {
  (unicode.category(c) is :control and not c.is_space())
    or sets_direction(c)
    or is_blank(c)
    or is_placeholder(c)
}

fn sets_direction(c: Char) -> Bool { Int(c) is 0x202a..=0x202e | 0x2066..=0x2069 }

// Unicode doesn't call these spaces, but they're drawn as one. They're from Braille, Chinese,
// hieroglyphs and music.
fn is_blank(c: Char) -> Bool { Int(c) is 0x2800 | 0x303f | 0x13441 | 0x13442 | 0x1d159 }

// These are the Korean and Khitan fillers, and what stands for an annotation, an object or a lost
// character. Some fonts also draw nothing for a code that has no character.
fn is_placeholder(c: Char) -> Bool {
  Int(c) is 0x115f | 0x1160 | 0x3164 | 0xffa0 | 0x16fe4 | 0xfff9..=0xfffd
    or unicode.category(c) is :unassigned
}
