// A list keeps a place for each chore that has been deleted from it, until that's claimed back.

// `index` counts from 0, and counts the list's other kept places as well as its chores.
pub data Place { chore_id: Int, index: Size }

// The list as it would be with all those chores back. Any that are past its end come last.
pub fn filled_in(take list: List<Int>, places: [Place]) -> List<Int> {
  // An earlier release could give two chores one index. They go in the order that they're listed.
  var earliest = 0
  for place in places.sorted_by(it => (it.index, it.chore_id)) {
    at = min(max(place.index, earliest), list.size)
    list.insert(at, place.chore_id)
    earliest = at + 1
  }

  list
}
