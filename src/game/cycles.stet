// Finds circles, both among chores that come after each other and among people who wait.

// `arrows` says where each node leads. Returns the nodes on a shortest way from `start` back to
// itself, beginning with `start`.
pub fn shortest_through(start: Int, arrows: Map<Int, List<Int>>) -> List<Int>? {
  var paths = Deque<List<Int>>(), seen = Set<Int>()
  paths.push_back([start])
  while paths.pop_front() is some(path) {
    for next in arrows.get(path[path.size - 1]) else [] {
      if next == start { return path }
      if seen.has(next) { continue }
      seen.add(next)
      paths.push_back(path + [next])
    }
  }

  none
}

test "it takes the short way round, and ignores a circle that the start only leads into" {
  var arrows = Map<Int, List<Int>>()
  arrows[0] = [1]
  arrows[1] = [2, 3]
  arrows[2] = [3, 5]
  arrows[3] = [1]
  arrows[4] = [4]
  expect shortest_through(1, arrows) == some([1, 3])
  expect shortest_through(2, arrows) == some([2, 3, 1])
  expect shortest_through(4, arrows) == some([4])
  expect shortest_through(each(0, 5), arrows) is none
}
