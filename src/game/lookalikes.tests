// Spaces of several widths, and characters that aren't drawn.
pub const fillers: List<Text> = [
  " ", "\t", "\n", "\u{0}", "\u{7f}", "\u{a0}", "\u{ad}", "\u{34f}", "\u{200a}", "\u{200b}",
  "\u{200d}", "\u{200e}", "\u{202a}", "\u{2060}", "\u{2800}", "\u{3164}", "\u{fe0f}", "\u{e0041}",
]

// Each of these can be read, and told from the others.
pub const clear_names: List<Text> = [
  "Zia Maria", "Zia Marta", "Jose", "José", "Nonna \u{2764}\u{fe0f}", "Nonna", "🍅", "🌿", "Pot 1",
  "Pot 2", "علی\u{200c}رضا", "奶奶",
]

test "no filler disguises a name, wherever it goes" (insertions: List<(u8, u8)>) {
  name = copy clear_names[each(0..clear_names.size)]
  var pieces = name.chars.list().map(c => "{c}")
  for (place, choice) in insertions {
    pieces.insert(Int(place) % (pieces.size + 1), fillers[Int(choice) % fillers.size])
  }

  expect key(pieces.join("")) == key(name)
}

test "fillers don't make a name" (choices: List<u8>) {
  expect not is_readable(choices.map(it => copy fillers[Int(it) % fillers.size]).join(""))
}

expect not is_readable("\u{202e}airaM aiZ")
expect first_unclear([], clear_names) is none
