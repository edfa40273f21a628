// Plans for the game's tests.
import random
import /share/plan { Plan, Worker }
import /share/recipe { Chore, Equipment, HandsOn, Recipe }
import ./flaws

pub const mill = 101
pub const burner = 102

pub fn chore(
  id: Int,
  minutes: Int,
  needs: List<Int> = [],
  after: List<Int> = [],
  hands_on: HandsOn? = none,
) -> Chore {
  Chore { id, name: "Chore {id}", minutes, needs, after, hands_on }
}

// The family has one mill and two burners.
pub fn plan_of(lists: [List<Chore>]) -> Plan {
  equipment = [
    Equipment { id: mill, name: "Mill", count: 1 },
    Equipment { id: burner, name: "Burner", count: 2 },
  ]

  plan_with(equipment, lists)
}

pub fn plan_with(equipment: [Equipment], lists: [List<Chore>]) -> Plan {
  Plan {
    equipment,
    workers: List.filled_by(lists.size, i => Worker {
      id: "{i}",
      name: "No. {i}",
      color: i,
      chores: lists[i],
    }),
  }
}

// Most days are small, with short chores and little equipment, so that ties and queues are common.
fn limit(edit rng: random.Rng, usual: Int, most: Int) -> Int {
  if rng.below(6) == 0 { most } else { usual }
}

// Any recipe that an organizer could write with this many chores. They're returned in an order that
// they can be done in, which has nothing to do with their ids.
pub fn random_recipe(edit rng: random.Rng, chore_count: Int) -> Recipe {
  var ids = List.filled_by(100, i => Int(i) + 1)
  rng.shuffle(edit ids)

  var equipment = List<Equipment>(), chores = List<Chore>()
  kind_count = rng.below(limit(edit rng, 3, 12) + 1)
  for id in ids[chore_count..chore_count + kind_count].sorted() {
    equipment.push(Equipment {
      id,
      name: "Kind {id}",
      count: 1 + rng.below(limit(edit rng, 2, 12)),
    })
  }

  longest = limit(edit rng, 5, 480)
  need_odds = 2 + rng.below(1 + kind_count / 2)
  after_odds = 2 + rng.below(1 + chore_count)
  cooking_share = rng.below(3)  // in halves, so on a third of the days nothing cooks
  for at, id in ids[..chore_count] {
    needs = some_of(edit rng, equipment.map(it => it.id), need_odds)
    after = some_of(edit rng, ids[..at].sorted(), after_odds)
    minutes = 1 + rng.below(longest)
    cooks = minutes > 1 and rng.below(2) < cooking_share
    hands_on = if cooks { HandsOn.of(1 + rng.below(minutes - 1)) } else { none }
    chores.push(chore(id, minutes, needs: needs, after: after, hands_on: hands_on))
  }

  Recipe { equipment, chores }
}

// Keeps about one id in every `odds`.
fn some_of(edit rng: random.Rng, ids: [Int], odds: Int) -> List<Int> {
  var kept = List<Int>()
  for id in ids {
    if rng.below(odds) == 0 { kept.push(id) }
  }

  kept
}

// Any plan that a family could play. About half have their lists shuffled, and may get stuck.
pub fn random_plan(seed: u32) -> Plan {
  var rng = random.new(seed)
  var lists = List.filled(1 + rng.below(limit(edit rng, 5, 12)), List<Chore>())
  chore_count = rng.below(limit(edit rng, 14, 60) + 1)
  drawn = random_recipe(edit rng, chore_count)
  for next in drawn.chores {
    owner = rng.below(lists.size)
    lists[owner].push(next)
  }

  if rng.below(2) == 0 {
    for edit list in lists { rng.shuffle(edit list) }
  }

  plan_with(drawn.equipment, lists)
}

test "the generated days are ones that the app accepts, and they reach its limits" {
  drawn = List.filled_by(1000, seed => random_plan(u32(seed)))
  recipes = drawn.map(it => it.recipe())
  expect recipes.all(it => flaws.find(it) is none)
  expect drawn.any(it => it.workers.size == 12)
  expect recipes.any(it => it.chores.size == 60) and recipes.any(it => it.equipment.size == 12)
  expect recipes.flat_map(it => copy it.equipment).any(it => it.count == 12)

  chores = recipes.flat_map(it => copy it.chores)
  expect chores.any(it => it.minutes == 480) and chores.any(it => it.after.any(id => id > it.id))
  expect chores.any(it => it.hands_on == 1) and chores.any(it => it.hands_on == it.minutes - 1)
  expect recipes.count(it => it.chores.size > 5 and not it.chores.any(next => next.cooks())) > 100
}

// Otherwise the proofs about waits and circles could be true of no real day.
test "every generated day has what the proofs take as given" (seed: u32) {
  drawn = random_plan(seed)
  claim drawn.lists_nothing_twice() and drawn.has_all_it_needs()
}
