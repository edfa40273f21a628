import /share/recipe { Chore }
import ./plans { chore, plan_of, random_plan }

fn circles_in(lists: [List<Chore>]) -> List<Text> {
  found = find(plan_of(lists), schedule.play(plan_of(lists)))
  found.map(circle => circle.holdups.map(it => "{it.worker}").join(">"))
}

test "two people wait on each other, and a third who is only stuck behind them isn't blamed" {
  drawn = plan_of([
    [chore(5, 5, after: [1])],
    [chore(6, 5), chore(3, 5, after: [2, 6]), chore(1, 5)],
    [chore(4, 5, after: [1]), chore(2, 5)],
  ])

  holdups: List<Holdup> = [
    Holdup { worker: 1, chore: "Chore 3", owner: 2, awaited: "Chore 2" },
    Holdup { worker: 2, chore: "Chore 4", owner: 1, awaited: "Chore 1" },
  ]

  expect find(drawn, schedule.play(drawn)) == [Circle { holdups }]
}

test "someone can be a circle all by themselves" {
  expect circles_in([[chore(2, 5, after: [1]), chore(1, 5)]]) == ["0"]
}

test "a circle isn't hidden by another that it's also waiting for" {
  expect circles_in([
    [chore(4, 5, after: [1]), chore(1, 5)],
    [chore(5, 5, after: [1, 3]), chore(2, 5)],
    [chore(6, 5, after: [2]), chore(3, 5)],
  ]) == ["0", "1>2"]
}

test "the lists get stuck just when there's a circle, and each step of it is true" (seed: u32) {
  drawn = random_plan(seed)
  jobs = schedule.play(drawn)
  found = find(drawn, jobs)
  expect found.is_empty() == (jobs.size == drawn.workers.sum(it => it.chores.size))

  undone =
    drawn.workers.map(worker => worker.chores.filter(it => not jobs.any(job => job.chore == it)))
  for circle in found {
    for i, holdup in circle.holdups {
      next = undone[holdup.worker][0]
      expect holdup.chore == next.name
      expect undone[holdup.owner].any(it => it.name == holdup.awaited and next.after.has(it.id))
      expect holdup.owner == circle.holdups[(i + 1) % circle.holdups.size].worker
    }
  }
}

// Whether each person is waiting on each other one, either directly or through others.
fn waiting_on(plan: Plan, jobs: [Job]) -> List<List<Bool>> {
  undone =
    plan.workers.map(worker => worker.chores.filter(it => not jobs.any(job => job.chore == it)))
  var waits = undone.map(mine => {
    undone.map(theirs => theirs.any(it => mine.first()?.after.has(it.id) == true))
  })

  for through in 0..undone.size {
    for from in 0..undone.size {
      for to in 0..undone.size {
        if waits[from][through] and waits[through][to] { waits[from][to] = true }
      }
    }
  }

  waits
}

test "everyone who is in a circle is named, nobody else is, and nobody twice in one" (seed: u32) {
  drawn = random_plan(seed)
  jobs = schedule.play(drawn)
  named = find(drawn, jobs).map(circle => circle.holdups.map(it => it.worker))
  expect named.all(workers => Set.of(workers).size == workers.size)
  for worker, waits in waiting_on(drawn, jobs) {
    expect named.any(workers => workers.has(worker)) == waits[worker]
  }
}

test "two circles that share a person are both reported" {
  expect circles_in([
    [chore(4, 5, after: [2, 3]), chore(1, 5)],
    [chore(5, 5, after: [1]), chore(2, 5)],
    [chore(6, 5, after: [1]), chore(3, 5)],
  ]) == ["0>1", "2>0"]
}

test "a circle can go round the largest family" {
  var lists = List<List<Chore>>()
  for i in 0..12 {
    lists.push([chore(20 + i, 5, after: [(i + 1) % 12]), chore(i, 5)])
  }

  expect circles_in(lists) == ["0>1>2>3>4>5>6>7>8>9>10>11"]
}
