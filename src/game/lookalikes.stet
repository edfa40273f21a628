// Tells names apart as a reader would. A page draws any run of spaces as one, and doesn't draw some
// characters at all. Letters that look alike, such as a Latin and a Cyrillic a, still differ.
import unicode

// Names that have the same key can be mistaken for each other.
pub fn key(name: Str) -> Text {
  var drawn = ""
  for c in name.chars {
    if leaves_a_mark(c) { drawn.push_char(c) }
  }

  unicode.name_key(drawn)
}

// Unicode counts these as letters, marks or symbols. They're the placeholder for an object, and the
// blanks of braille, hieroglyphs, Khitan and music.
const blanks = ['\u{fffc}', '\u{2800}', '\u{13441}', '\u{13442}', '\u{16fe4}', '\u{1d159}']

// These include the room that's set aside for newer emoji.
const emoji_ranges: List<Int> =
  unicode.property_ranges("Extended_Pictographic") else panic("it's a property")

fn leaves_a_mark(c: Char) -> Bool {
  match unicode.category(c) {
    :control | :format | :private_use => false
    :unassigned => emoji_ranges.chunks(2).any(range => range[0] <= Int(c) <= range[1])
    else => not (c.is_space() or unicode.is_default_ignorable(c) or blanks.has(c))
  }
}

// A direction override can draw a name backwards, and the rest of its sentence too.
pub fn is_readable(name: Str) -> Bool {
  name.chars.any(leaves_a_mark) and not name.chars.any(c => c is '\u{202d}' | '\u{202e}')
}

// Returns a name in `now` that's new, and can't be read or looks like another. Those that were
// there `before` are let off, so that a day from an earlier release can still be edited.
pub fn first_unclear(before: [Text], now: [Text]) -> Text? {
  now.first_where(name => {
    not before.has(name) and (not is_readable(name) or now.count(it => key(it) == key(name)) > 1)
  })
}

pub const unreadable = "That name can't be read. Try typing it again."
