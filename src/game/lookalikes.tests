import ./naming

// Spaces of several widths, and characters that aren't drawn.
pub const fillers: List<Text> = [
  " ", "\t", "\n", "\u{0}", "\u{7f}", "\u{a0}", "\u{ad}", "\u{34f}", "\u{200a}", "\u{200b}",
  "\u{200d}", "\u{200e}", "\u{202a}", "\u{2060}", "\u{2800}", "\u{3164}", "\u{fe0f}", "\u{e0041}",
  "\u{fb37}", "\u{fff9}", "\u{fffb}", "\u{fffc}", "\u{13441}", "\u{16fe4}", "\u{1d159}",
]

// Each of these can be read, and told from the others.
pub const clear_names: List<Text> = [
  "Zia Maria",
  "Zia Marta",
  "Jose",
  "José",
  "Nonna \u{2764}\u{fe0f}",
  "Nonna",
  "🍅",
  "🌿",
  "Pot 1",
  "Pot 2",
  "علی\u{200c}رضا",
  "奶奶",
  "سلمى",
  "שרה",
  "Zia سلمى",
  "Zoë",
  "👩\u{200d}🍳 Pia",
  "ज्ञानी",
  "할머니",
  "\u{1f3f4}\u{e0067}\u{e0062}\u{e0073}\u{e0063}\u{e0074}\u{e007f}",
  "Newer \u{1faff}",
]

test "no filler disguises a name, wherever it goes" (insertions: List<(u8, u8)>) {
  name = copy clear_names[each(0..clear_names.size)]
  var pieces = name.chars.list().map(c => "{c}")
  for (place, choice) in insertions {
    pieces.insert(Int(place) % (pieces.size + 1), fillers[Int(choice) % fillers.size])
  }

  expect key(pieces.join("")) == key(name)
}

test "fillers don't make a name" (choices: List<u8>) {
  expect not is_readable(choices.map(it => copy fillers[Int(it) % fillers.size]).join(""))
}

fn chars_with(property: Str) -> List<Char> {
  ranges = unicode.property_ranges(property) else panic("it's a property")
  var found = List<Char>()
  for range in ranges.chunks(2) {
    for code in range[0]..=range[1] { found.push(Char.of(code) else continue) }
  }

  found
}

// Chromium draws nothing for U+FB37, which is unassigned. The blocks for emoji are still filling
// up.
test "no character disguises a name or makes one, if Unicode gives it no shape" {
  set_time_limit(2m)
  emoji = Set.of(chars_with("Extended_Pictographic"))
  shapeless = chars_with(each("Other", "Separator", "Default_Ignorable_Code_Point"))
  missed = shapeless.first_where(c => {
    not emoji.has(c) and (key("Sal{c}") != key("Sal") or is_readable("{c}"))
  })

  expect missed.map(c => Int(c).hex(4)) is none
}

test "every emoji is welcome, and tells two names apart" {
  for c in chars_with("Extended_Pictographic") {
    expect is_readable("{c}") and key("Sal{c}") != key("Sal")
  }
}

// Each character that isn't drawn was put between two letters or digits in Chromium. Besides the
// marks that are meant to, these swapped them with little or no gap, in a Hebrew name.
const swappers =
  "\u{b}\u{1c}\u{1d}\u{1e}\u{1f}\u{85}\u{70f}\u{115f}\u{1160}\u{2006}\u{2009}\u{200a}"
    + "\u{2028}\u{2029}\u{2800}\u{3164}\u{ffa0}\u{fff9}\u{fffa}\u{fffb}\u{fffc}\u{110bd}\u{13430}"

test "nothing unseen can change the order that a name is drawn in, wherever it goes" {
  pieces = clear_names[each(0..clear_names.size)].chars.list().map(c => "{c}")
  for c in chars_with("Bidi_Control") + swappers.chars.list() {
    for at in 0..=pieces.size {
      expect not is_readable("{pieces[..at].join("")}{c}{pieces[at..].join("")}")
    }
  }
}

expect is_readable(
  "Zia{each(" ", "\t", "\n", "\u{a0}", "\u{202f}", "\u{3000}", "\u{ad}", "\u{200b}")}Maria"
)

expect not is_readable("\u{202e}airaM aiZ")
expect naming.first_unclear([], clear_names) is none
