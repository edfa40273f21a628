import /share/recipe { Chore }
import ./plans { burner, chore, mill, plan_of, random_plan }
import ./schedule

test "a wait is split by its causes, and the chain follows the last of them" {
  drawn = plan_of([
    [chore(1, 30, [mill])],
    [chore(2, 10)],
    [chore(3, 20, [mill], after: [2]), chore(4, 5)],
    [chore(5, 1, after: [2, 4])],
  ])

  jobs = schedule.play(drawn)
  expect find(drawn, jobs) == [
    Wait { job: 2, blocker: 1, equipment: none, start: 0, end: 10 },
    Wait { job: 2, blocker: 0, equipment: mill, start: 10, end: 30 },
    Wait { job: 4, blocker: 3, equipment: none, start: 0, end: 55 },
  ]

  expect chain(jobs, find(drawn, jobs)) == [
    Link { job: 0, cause: :start_of_day, end: 30 },
    Link { job: 2, cause: :equipment(mill), end: 50 },
    Link { job: 3, cause: :own_list, end: 55 },
    Link { job: 4, cause: :earlier_chore, end: 56 },
  ]
}

test "a burner isn't blamed while another is free" {
  drawn = plan_of([[chore(1, 90, [burner])], [chore(2, 10, [mill])], [chore(3, 5, [mill, burner])]])
  expect find(drawn, schedule.play(drawn))
    == [Wait { job: 2, blocker: 1, equipment: mill, start: 0, end: 10 }]
}

test "a wait for your own pot starts when your hands come free, and its link is the whole chore" {
  (next, equipment, cause) = each<(Chore, Int?, Cause)>(
    (chore(2, 20, [mill]), some(mill), Cause.equipment(mill)),
    (chore(2, 20, after: [1]), none, Cause.earlier_chore),
  )

  drawn = plan_of([[chore(1, 60, [mill], hands_on: 10), next]])
  jobs = schedule.play(drawn)
  expect find(drawn, jobs) == [Wait { job: 1, blocker: 0, equipment, start: 10, end: 60 }]
  expect chain(jobs, find(drawn, jobs))
    == [Link { job: 0, cause: :start_of_day, end: 60 }, Link { job: 1, cause, end: 80 }]
}

test "a link ends when the hands come free if the next only came next, and the last is whole" {
  drawn = plan_of([[chore(1, 60, hands_on: 10), chore(2, 70, hands_on: 5), chore(3, 5)]])
  jobs = schedule.play(drawn)
  expect find(drawn, jobs).is_empty()
  expect chain(jobs, [])
    == [Link { job: 0, cause: :start_of_day, end: 10 }, Link { job: 1, cause: :own_list, end: 80 }]
}

fn hands_off(job: Job) -> Int { job.start + (job.chore.hands_on else job.chore.minutes) }

test "until their list is done, everyone is either working or waiting" (seed: u32) {
  drawn = random_plan(seed)
  jobs = schedule.play(drawn)
  for worker in 0..drawn.workers.size {
    working = jobs.filter(it => it.worker == worker).map(it => (it.start, hands_off(it)))
    waiting =
      find(drawn, jobs).filter(it => jobs[it.job].worker == worker).map(it => (it.start, it.end))
    var now = 0
    for (start, end) in (working + waiting).sorted() {
      expect start == now and end > start
      now = end
    }
  }
}

test "the chain covers the day with no gap, and each cause is true" (seed: u32) {
  drawn = random_plan(seed)
  jobs = schedule.play(drawn)
  var previous: Job? = none, now = 0
  for link in chain(jobs, find(drawn, jobs)) {
    job = jobs[link.job]
    expect job.start == now
    if previous is some(last) {
      expect now == if link.cause is :own_list { hands_off(last) } else { last.end }
    }

    expect match (link.cause, previous) {
      (:start_of_day, none) => true
      (:own_list, some(last)) =>
        last.worker == job.worker and not job.chore.after.has(last.chore.id)
      (:earlier_chore, some(last)) => job.chore.after.has(last.chore.id)
      (:equipment(kind), some(last)) => job.chore.needs.has(kind) and last.chore.needs.has(kind)
      else => false
    }

    previous = job
    now = link.end
  }

  expect previous?.end == jobs.map(it => it.end).max() and now == (previous?.end else 0)
}

// What keeps a job from starting at `minute`, and the minute at which each of those clears. Earlier
// chores come first, since nobody is in line for equipment until those are done.
fn obstacles(plan: Plan, jobs: [Job], job: Job, minute: Int) -> List<(Int?, Int)> {
  unfinished = jobs.filter(it => job.chore.after.has(it.chore.id) and it.end > minute)
  if not unfinished.is_empty() { return unfinished.map(it => (none, it.end)) }

  var found = List<(Int?, Int)>()
  for kind in plan.equipment.filter(it => job.chore.needs.has(it.id)) {
    holders = jobs.filter(it => it.start <= minute < it.end and holds(it, kind.id))
    if holders.size == kind.count { found.push((kind.id, holders.map(it => it.end).sorted()[0])) }
  }

  found
}

fn holds(job: Job, kind: Int) -> Bool { job.pieces.any(it => it.kind == kind) }

test "every wait blames a job that was in its way, and the one that cleared last" (seed: u32) {
  drawn = random_plan(seed)
  jobs = schedule.play(drawn)
  for wait in find(drawn, jobs) {
    (job, blocker) = (jobs[wait.job], jobs[wait.blocker])
    expect blocker.end == wait.end
    expect blocker.worker != job.worker or hands_off(blocker) <= wait.start
    expect match wait.equipment {
      none => job.chore.after.has(blocker.chore.id)
      some(kind) => holds(blocker, kind) and blocker.start <= wait.start
    }

    in_the_way = obstacles(drawn, jobs, job, wait.start)
    expect in_the_way.has((wait.equipment, wait.end))
    expect in_the_way.all(((_, cleared)) => cleared <= wait.end)
  }
}
