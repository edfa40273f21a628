import random
import ./plans { burner, chore, mill, plan_of, plan_with, random_plan, random_recipe }
import ./schedule
import ./scoring

fn floor_of(chores: List<Chore>, head_count: Int) -> Int {
  minutes(plan_of([chores]).recipe(), head_count)
}

expect floor_of([], 1) == 0

test "it's set by the longest chain, by the hands or by the equipment" {
  expect floor_of([chore(1, 10, after: [3]), chore(2, 25), chore(3, 20)], 3) == 30
  expect floor_of([chore(1, 10), chore(2, 10), chore(3, 11)], 2) == 16
  expect floor_of([chore(1, 10, [burner]), chore(2, 10, [burner]), chore(3, 10, [burner])], 3) == 15
}

test "a queue for the mill counts what comes before and after it" {
  milling: List<Chore> = [chore(2, 30, [mill], after: [1]), chore(3, 20, [mill], after: [1])]
  expect floor_of(milling + [chore(1, 10), chore(4, 5, after: [2, 3])], 4) == 65
}

test "people share only hands-on minutes, while equipment and later chores wait for all of them" {
  simmer = chore(1, 60, [mill], hands_on: 10)
  expect floor_of([simmer, chore(2, 30), chore(3, 40)], 1) == 80
  expect floor_of([simmer, chore(2, 40, [mill], hands_on: 5)], 1) == 100
  expect floor_of([simmer, chore(2, 20, after: [1])], 2) == 80
}

test "the pot that's started last still has to cook" {
  expect floor_of([chore(1, 60, hands_on: 10), chore(2, 60, hands_on: 10)], 1) == 70
}

test "no lists ever beat it" (seed: u32) {
  drawn = random_plan(seed)
  finish = scoring.finish(drawn, schedule.play(drawn)) else return
  expect minutes(drawn.recipe(), drawn.workers.size) <= finish
}

// Tries every way to add the chores that are `left` to these lists, and returns the best finish.
fn best_finish(recipe: Recipe, edit lists: List<List<Chore>>, left: [Chore]) -> Int? {
  next = left.first() else {
    whole = plan_with(recipe.equipment, lists)
    return scoring.finish(whole, schedule.play(whole))
  }

  var finishes = List<Int>()
  for owner in 0..lists.size {
    for position in 0..=lists[owner].size {
      lists[owner].insert(position, next)
      if best_finish(recipe, edit lists, left[1..]) is some(finish) { finishes.push(finish) }
      _ = lists[owner].remove(position)
    }

    if lists[owner].is_empty() { break }  // One empty list is as good as another.
  }

  finishes.min()
}

test "the best lists for a small day don't beat it" (seed: u32) {
  var rng = random.new(seed)
  (chore_count, head_count) = (1 + rng.below(6), 1 + rng.below(4))
  drawn = random_recipe(edit rng, chore_count)
  var lists = List.filled(head_count, List<Chore>())
  best = best_finish(drawn, edit lists, drawn.chores) else panic("some lists finish")
  least = minutes(plan_with(drawn.equipment, [drawn.chores]).recipe(), head_count)
  expect least <= best

  // A floor of 0 would pass that. It's exact when nothing has to be shared, and for someone alone
  // unless they may have to wait for a chore that cooks.
  shares_nothing = head_count >= chore_count and drawn.equipment.all(kind => {
    drawn.chores.count(it => it.needs.has(kind.id)) <= kind.count
  })

  may_wait = drawn.chores.any(it => {
    it.cooks() and (not it.needs.is_empty() or drawn.chores.any(later => later.after.has(it.id)))
  })

  if (head_count == 1 and not may_wait) or shares_nothing { expect least == best }
}

test "with a person for each chore and no equipment, it's the finishing time" (seed: u32) {
  lists: List<List<Chore>> =
    random_plan(seed).recipe().chores.map(it => List.filled(1, Chore { ..it, needs: [] }))
  drawn = plan_with([], lists)
  finish = scoring.finish(drawn, schedule.play(drawn)) else return
  expect minutes(drawn.recipe(), lists.size) == finish
}
