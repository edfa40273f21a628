// Tells names apart as a reader would. A page draws any run of spaces as one, and doesn't draw some
// characters at all. Letters that look alike, such as a Latin and a Cyrillic a, still differ.
import unicode

// Names that have the same key can be mistaken for each other.
pub fn key(name: Str) -> Text {
  var drawn = ""
  for c in name.chars {
    if leaves_a_mark(c) { drawn.push_char(c) }
  }

  unicode.name_key(drawn)
}

const blank_braille = '\u{2800}'

fn leaves_a_mark(c: Char) -> Bool {
  not (c.is_space()
    or c == blank_braille
    or unicode.is_default_ignorable(c)
    or unicode.category(c) is :control)
}

// A direction override can draw a name backwards, and the rest of its sentence too.
pub fn is_readable(name: Str) -> Bool {
  name.chars.any(leaves_a_mark) and not name.chars.any(c => c is '\u{202d}' | '\u{202e}')
}

// Returns a name in `now` that's new, and can't be read or looks like another. Those that were
// there `before` are let off, so that a day from an earlier release can still be edited.
pub fn first_unclear(before: [Text], now: [Text]) -> Text? {
  now.first_where(name => {
    not before.has(name) and (not is_readable(name) or now.count(it => key(it) == key(name)) > 1)
  })
}

pub const unreadable = "That name can't be read. Try typing it again."
