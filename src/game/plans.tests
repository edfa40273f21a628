// Plans for the game's tests.
import random
import /share/plan { Plan, Worker }
import /share/recipe { Chore, Equipment }

pub const mill = 101
pub const burner = 102

pub fn chore(id: Int, minutes: Int, needs: List<Int> = [], after: List<Int> = []) -> Chore {
  Chore { id, name: "Chore {id}", minutes, needs, after }
}

// The family has one mill and two burners.
pub fn plan_of(lists: [List<Chore>]) -> Plan {
  Plan {
    equipment: [
      Equipment { id: mill, name: "Mill", count: 1 },
      Equipment { id: burner, name: "Burner", count: 2 },
    ],
    workers: List.filled_by(lists.size, i => Worker {
      id: "{i}",
      name: "No. {i}",
      color: i,
      chores: lists[i],
    }),
  }
}

// The chores are short, so that ties are common. About half of the plans have their lists shuffled,
// and may get stuck.
pub fn random_plan(seed: u32) -> Plan {
  var rng = random.new(seed)
  var lists = List.filled(1 + rng.below(5), List<Chore>())
  for id in 0..rng.below(14) {
    var needs = List<Int>(), after = List<Int>()
    for kind in [mill, burner] {
      if rng.below(2) == 0 { needs.push(kind) }
    }

    for earlier in 0..id {
      if rng.below(6) == 0 { after.push(earlier) }
    }

    owner = rng.below(lists.size)
    lists[owner].push(chore(id, 1 + rng.below(5), needs: needs, after: after))
  }

  if rng.below(2) == 0 {
    for edit list in lists { rng.shuffle(edit list) }
  }

  plan_of(lists)
}
