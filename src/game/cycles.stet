// Finds circles, both among chores that come after each other and among people who wait.

// `arrows` says where each node leads. Returns the nodes on a shortest way from `start` back to
// itself, beginning with `start`.
pub fn shortest_through(start: Int, arrows: Map<Int, List<Int>>) -> List<Int>? {
  claim if result is some(way) {
    is_way_round(way, start, arrows) and way.all_distinct(it => it)
  } else {
    every way: List<Int> { not is_way_round(way, start, arrows) }
  }

  var paths = Deque<List<Int>>(), seen = Set<Int>()
  paths.push_back([start])
  while paths.pop_front() is some(path) {
    invariant not seen.has(start)
    invariant every queued in paths.items() { is_traced(queued, start, seen, arrows) }
    invariant every node: Int {
      if node == start or seen.has(node) {
        is_queued(node, paths.items()) or is_explored(node, seen, arrows)
      }
    }

    last = path[path.size - 1]
    onward = arrows.get(last) else []
    for at, next in onward {
      invariant not seen.has(start) and is_traced(path, start, seen, arrows)
      invariant every queued in paths.items() { is_traced(queued, start, seen, arrows) }
      invariant every earlier in onward[..at] { seen.has(earlier) }
      invariant every node: Int {
        if node != last and (node == start or seen.has(node)) {
          is_queued(node, paths.items()) or is_explored(node, seen, arrows)
        }
      }

      if next == start { return path }
      if seen.has(next) { continue }
      seen.add(next)
      paths.push_back(path + [next])
    }
  }

  prove every way: List<Int> { not is_way_round(way, start, arrows) } by {
    if is_way_from(way, start, arrows) { never_leaves(way, start, seen, arrows) }
  }

  none
}

// ## What's proved

pub spec fn is_way_round(way: [Int], start: Int, arrows: Map<Int, List<Int>>) -> Bool {
  is_way_from(way, start, arrows) and leads(way[way.size - 1], start, arrows)
}

pub spec fn is_way_from(way: [Int], start: Int, arrows: Map<Int, List<Int>>) -> Bool {
  way.first() == start and every i in 1..way.size { leads(way[i - 1], way[i], arrows) }
}

pub spec fn leads(from: Int, to: Int, arrows: Map<Int, List<Int>>) -> Bool {
  arrows.get(from) is some(onward) and onward.has(to)
}

spec fn is_traced(path: [Int], start: Int, seen: Set<Int>, arrows: Map<Int, List<Int>>) -> Bool {
  is_way_from(path, start, arrows)
    and path.all_distinct(it => it)
    and every node in path { node == start or seen.has(node) }
}

spec fn is_queued(node: Int, paths: [List<Int>]) -> Bool {
  any path in paths { path.last() == node }
}

spec fn is_explored(node: Int, seen: Set<Int>, arrows: Map<Int, List<Int>>) -> Bool {
  if arrows.get(node) is some(onward) {
    every next in onward { seen.has(next) }
  }
}

// Once the search has run out, no way from the start leads to a node that it hasn't seen.
proof fn never_leaves(way: [Int], start: Int, seen: Set<Int>, arrows: Map<Int, List<Int>>) {
  require is_way_from(way, start, arrows) and is_explored(start, seen, arrows)
  require every node: Int {
    if seen.has(node) { is_explored(node, seen, arrows) }
  }

  claim is_explored(way[way.size - 1], seen, arrows)

  if way.size > 1 { never_leaves(way[..way.size - 1], start, seen, arrows) }
}

test "it takes the short way round, and ignores a circle that the start only leads into" {
  var arrows = Map<Int, List<Int>>()
  arrows[0] = [1]
  arrows[1] = [2, 3]
  arrows[2] = [3, 5]
  arrows[3] = [1]
  arrows[4] = [4]
  expect shortest_through(1, arrows) == some([1, 3])
  expect shortest_through(2, arrows) == some([2, 3, 1])
  expect shortest_through(4, arrows) == some([4])
  expect shortest_through(each(0, 5), arrows) is none
}
