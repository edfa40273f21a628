// Tells names apart as a reader would. A page draws any run of spaces as one, and doesn't draw some
// characters at all. Letters that look alike, such as a Latin and a Cyrillic a, still differ.
// naming.stet says which names have to be told apart.
import unicode

// Names that have the same key can be mistaken for each other.
pub fn key(name: Str) -> Text {
  var drawn = ""
  for c in name.chars {
    if leaves_a_mark(c) { drawn.push_char(c) }
  }

  unicode.name_key(drawn)
}

// Unicode counts these as letters, marks or symbols. They're the placeholder for an object, and the
// blanks of braille, hieroglyphs, Khitan and music.
const blanks = ['\u{fffc}', '\u{2800}', '\u{13441}', '\u{13442}', '\u{16fe4}', '\u{1d159}']

// These include the room that's set aside for newer emoji.
const emoji_ranges: List<Int> =
  unicode.property_ranges("Extended_Pictographic") else panic("it's a property")

fn leaves_a_mark(c: Char) -> Bool {
  match unicode.category(c) {
    :control | :format | :private_use => false
    :unassigned => emoji_ranges.chunks(2).any(it => it is [first, last] and first <= Int(c) <= last)
    else => not (c.is_space() or unicode.is_default_ignorable(c) or blanks.has(c))
  }
}

pub fn is_readable(name: Str) -> Bool {
  name.chars.any(leaves_a_mark) and name.chars.all(c => leaves_a_mark(c) or may_go_unseen(c))
}

// Names need spaces, and the joiners and selectors of scripts and emoji. Anything else that isn't
// drawn could have the characters around it drawn backwards.
fn may_go_unseen(c: Char) -> Bool {
  if is_direction_mark(c) or is_thin_space(c) { return false }
  match unicode.category(c) {
    :space_separator => true
    :control => c is '\t' | '\n' | '\r'  // These are drawn as spaces.
    :format | :nonspacing_mark => unicode.is_default_ignorable(c)
    else => false
  }
}

fn is_direction_mark(c: Char) -> Bool {
  c is '\u{61c}' | '\u{200e}' | '\u{200f}' | '\u{202a}'..='\u{202e}' | '\u{2066}'..='\u{2069}'
}

// In a name that's written right to left, a space swaps two digits, and these leave no gap to see.
fn is_thin_space(c: Char) -> Bool { c is '\u{2006}' | '\u{2009}' | '\u{200a}' }

// An earlier release saved names that may be drawn in another order than they were typed in. Such a
// name is taken to look like any with the same letters.
pub fn are_alike(one: Str, other: Str) -> Bool {
  (one_key, other_key) = (key(one), key(other))
  one_key == other_key
    or (not (is_readable(one) and is_readable(other))
      and one_key.chars.list().sorted() == other_key.chars.list().sorted())
}
