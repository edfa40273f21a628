import ./plans { burner, chore, mill, plan_of, random_plan }
import ./schedule
import ./scoring

fn floor_of(chores: List<Chore>, head_count: Int) -> Int {
  minutes(plan_of([chores]).recipe(), head_count)
}

expect floor_of([], 1) == 0

test "it's set by the longest chain, by the hands or by the equipment" {
  expect floor_of([chore(1, 10, after: [3]), chore(2, 25), chore(3, 20)], 3) == 30
  expect floor_of([chore(1, 10), chore(2, 10), chore(3, 11)], 2) == 16
  expect floor_of([chore(1, 10, [burner]), chore(2, 10, [burner]), chore(3, 10, [burner])], 3) == 15
}

test "a queue for the mill counts what comes before and after it" {
  milling: List<Chore> = [chore(2, 30, [mill], after: [1]), chore(3, 20, [mill], after: [1])]
  expect floor_of(milling + [chore(1, 10), chore(4, 5, after: [2, 3])], 4) == 65
}

test "no lists ever beat it" (seed: u32) {
  drawn = random_plan(seed)
  finish = scoring.finish(drawn, schedule.play(drawn)) else return
  expect minutes(drawn.recipe(), drawn.workers.size) <= finish
}
