import random
import ./plans { burner, chore, mill, plan_of, plan_with, random_plan }

// When each chore starts, in the order of their ids.
fn starts(lists: [List<Chore>]) -> List<Int> {
  play(plan_of(lists)).sorted_by(it => it.chore.id).map(it => it.start)
}

expect starts([]).is_empty() and starts([[], []]).is_empty()

test "two burners take two jobs, and the third waits for the first that's free" {
  expect starts([[chore(1, 30, [burner])], [chore(2, 20, [burner])], [chore(3, 5, [burner])]])
    == [0, 0, 20]
}

test "nobody skips ahead on their list, even if they could be useful" {
  expect starts([[chore(1, 30)], [chore(2, 5, after: [1]), chore(3, 5)]]) == [0, 30, 35]
}

test "the mill goes to whoever has waited longest" {
  expect starts([
    [chore(1, 30, [mill])],
    [chore(2, 20), chore(3, 5, [mill])],
    [chore(4, 10), chore(5, 5, [mill])],
  ]) == [0, 0, 35, 0, 30]
}

test "a tie goes to the chore that was listed first, whoever has it" {
  expect starts([[chore(2, 10, [mill])], [chore(1, 30, [mill])]]) == [0, 30]
}

test "someone who is waiting for a burner doesn't hold the mill meanwhile" {
  expect starts([
    [chore(1, 10, [burner])],
    [chore(2, 10, [burner])],
    [chore(3, 5, [mill, burner])],
    [chore(4, 15, [mill])],
  ]) == [0, 0, 15, 0]
}

test "a cooking chore frees its person, but keeps its pot and holds up what comes after it" {
  expect starts([
    [chore(1, 60, [mill], hands_on: 10), chore(2, 5), chore(3, 20, after: [1])],
    [chore(4, 15, [mill])],
  ]) == [0, 10, 60, 60]
}

test "one person can have several chores cooking, and waits when their own pots are in the way" {
  pots = List.filled_by(3, i => chore(i, 60, [burner], hands_on: 10))
  expect starts([pots]) == [0, 10, 60]
}

test "someone is in line for the mill once their hands are free, though their last chore cooks on" {
  expect starts([
    [chore(1, 30, [mill])],
    [chore(2, 20), chore(3, 10, [mill])],
    [chore(4, 60, hands_on: 5), chore(5, 10, [mill])],
  ]) == [0, 0, 40, 0, 30]
}

test "they aren't in line until an earlier chore has finished cooking" {
  expect starts([
    [chore(1, 30, [mill])],
    [chore(2, 20), chore(3, 10, [mill])],
    [chore(4, 25, hands_on: 5), chore(5, 10, [mill], after: [4])],
  ]) == [0, 0, 30, 0, 40]
}

// A slow, plain model that ticks through the day, with a line that people join as they get ready.
// Returns when each chore starts, by its id.
fn minute_by_minute(plan: Plan) -> Map<Int, Int> {
  var to_do = plan.workers.map(it => copy it.chores)
  var doing = List<(Int, Chore)>(), line = List<(Int, Chore)>()
  var started = Map<Int, Int>(), done = Set<Int>()
  for now in 0..plan.recipe().chores.sum(it => Int(it.minutes)) {
    for (_, current) in doing {
      if started.get(current.id) == now - current.minutes { done.add(current.id) }
    }

    doing.retain(((_, current)) => not done.has(current.id))
    var arrivals = List<(Int, Chore)>()
    for worker in 0..to_do.size {
      has_hands_full = doing.any(((other, current)) => {
        other == worker and now - started[current.id] < (current.hands_on else current.minutes)
      })

      if has_hands_full or line.any(((other, _)) => other == worker) { continue }
      if to_do[worker].first()?.after.all(id => done.has(id)) == true {
        arrivals.push((worker, to_do[worker].remove(0)))
      }
    }

    for (worker, next) in replace(edit line, []) + arrivals.sorted_by(it => it.1.id) {
      has_room = plan.equipment.all(kind => {
        not next.needs.has(kind.id) or doing.count(it => it.1.needs.has(kind.id)) < kind.count
      })

      if has_room { started[next.id] = now }
      if has_room { doing.push((worker, next)) } else { line.push((worker, next)) }
    }
  }

  started
}

test "it agrees with a model that ticks through the day" (seed: u32) {
  drawn = random_plan(seed)
  expect Map.of(play(drawn), job => (job.chore.id, job.start)) == minute_by_minute(drawn)
}

// That's why an attempt can count for whoever is in the day now.
test "lists take as long whoever has them, and however many people stand by" (seed: u32) {
  (drawn, idle) = (random_plan(seed), List<Chore>())
  var rng = random.new(seed)
  var lists = drawn.workers.map(it => copy it.chores).filter(it => not it.is_empty())
  lists.append(List.filled(rng.below(3), idle))
  rng.shuffle(edit lists)
  expect Map.of(play(plan_with(drawn.equipment, lists)), job => (job.chore.id, job.start))
    == Map.of(play(drawn), job => (job.chore.id, job.start))
}
