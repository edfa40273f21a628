test "a list is filled in as it was, whichever chores were taken out" (are_deleted: List<Bool>) {
  whole = List.filled_by(are_deleted.size, i => 1000 - i)
  var left = List<Int>(), places = List<Place>()
  for index, chore_id in whole {
    if are_deleted[index] {
      places.insert(0, Place { chore_id, index })
    } else {
      left.push(chore_id)
    }
  }

  expect filled_in(left, places) == whole
}

test "places past the end of a list keep their order" {
  places = [Place { chore_id: 2, index: 6 }, Place { chore_id: 3, index: 4 }]
  expect filled_in([1], places) == [1, 3, 2]
}

test "two chores that have one index go in the order that they're listed" {
  places = [Place { chore_id: 3, index: 1 }, Place { chore_id: 2, index: 1 }]
  expect filled_in([1, 4], places) == [1, 2, 3, 4]
}
