// A time that no lists can beat, so that a family knows how much is left to win. It isn't always
// possible to reach it.
import /share/recipe { Chore, Recipe }

// Some minutes of a chore, with the least time that has to pass before them and after them.
data Timing { chore: Chore, lead: Int, minutes: Int, trail: Int }

pub fn minutes(recipe: Recipe, head_count: Int) -> Int {
  require head_count > 0

  all = timings(recipe)
  longest_chain = all.map(it => it.lead + it.minutes + it.trail).max() else 0
  by_equipment = recipe.equipment.map(kind => {
    least_when_shared(all.filter(it => it.chore.needs.has(kind.id)), kind.count)
  })

  by_hands = least_when_shared(all.map(hands_on_part), head_count)
  max(max(longest_chain, by_hands), by_equipment.max() else 0)
}

// The minutes that a chore cooks for need nobody, but still have to pass.
fn hands_on_part(whole: Timing) -> Timing {
  work = whole.chore.work()
  Timing {
    lead: whole.lead,
    minutes: work,
    trail: whole.minutes - work + whole.trail,
    chore: whole.chore,
  }
}

// Any group of chores that share `count` pots or people needs time for the first to get going, for
// all of their work, and for whatever follows the last. Each group here adds the next longest
// trail.
fn least_when_shared(sharing: [Timing], count: Int) -> Int {
  var lead = Int.max_value(), work = 0, least = 0
  for timing in sharing.sorted_by(it => -it.trail) {
    lead = min(lead, timing.lead)
    work += timing.minutes
    least = max(least, lead + work.ceil_div(count) + timing.trail)
  }

  least
}

fn timings(recipe: Recipe) -> List<Timing> {
  var by_id = Map.of(
    recipe.chores,
    chore => (chore.id, Timing { chore, lead: 0, minutes: chore.minutes, trail: 0 }),
  )
  ordered = earlier_chores_first(recipe.chores)
  for chore in ordered {
    by_id[chore.id].lead =
      chore.after.map(id => by_id[id].lead + by_id[id].chore.minutes).max() else 0
  }

  for chore in ordered.reversed() {
    rest = chore.minutes + by_id[chore.id].trail
    for id in chore.after { by_id[id].trail = max(by_id[id].trail, rest) }
  }

  by_id.values()
}

fn earlier_chores_first(take left: List<Chore>) -> List<Chore> {
  var ordered = List<Chore>(), placed = Set<Int>()
  while left.find_where(it => it.after.all(id => placed.has(id))) is some(at) {
    placed.add(left[at].id)
    ordered.push(left.remove(at))
  }

  ordered
}
