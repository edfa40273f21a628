// What the server and the page both say about a finishing time.

// `finish` is that of an attempt which counts, and is none if its lists got stuck. No lists can go
// below `floor`, so none can beat a time that has reached it.
pub fn is_unbeatable(finish: Int?, floor: Int) -> Bool {
  finish is some(minutes) and minutes <= floor
}

expect is_unbeatable(60, 60) and not is_unbeatable(61, 60) and not is_unbeatable(none, 60)
