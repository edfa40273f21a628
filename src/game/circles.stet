// Finds the people who are waiting on each other, when the lists can't be played to their end.
// Nobody holds equipment while they wait, so only earlier chores can close a circle.
import /share/plan { Circle, Holdup, Job, Plan }
import /share/recipe { Chore }
import ./cycles
import ./schedule

part proofs/circles

pub fn find(plan: Plan, jobs: [Job]) -> List<Circle> {
  claim every circle in result { is_true_circle(circle, plan, jobs) }

  // Everyone who is in any circle is in at least one of these.
  claim every worker in 0..plan.workers.size { is_named_if_in_a_ring(worker, result, plan, jobs) }

  // Lists that get stuck always have a circle to show for it, and those that finish never do.
  claim if plan.has_all_it_needs() and schedule.is_playing(jobs, plan) {
    result.is_empty() == schedule.is_all_done(jobs, plan)
  } by {
    stuck_just_if_there_is_a_circle(result, plan, jobs)
  }

  holdups = all_holdups(plan, jobs)
  arrows = arrows_of(holdups)
  proof arrows_are_waits(arrows, holdups, plan, jobs)

  var circles = List<Circle>()
  for worker in 0..plan.workers.size {
    if circles.any(circle => circle.holdups.any(it => it.worker == worker)) { continue }
    if cycles.shortest_through(worker, arrows) is some(workers) {
      circles.push(circle_of(workers, holdups))
    }
  }

  circles
}

fn all_holdups(plan: Plan, jobs: [Job]) -> List<Holdup> {
  claim every holdup in result { is_true_holdup(holdup, plan, jobs) }
  claim every worker in 0..plan.workers.size { lists_the_waits_of(worker, result, plan, jobs) }

  done = Set.of(jobs.map(it => it.chore.id))
  var holdups = List<Holdup>()
  for worker in 0..plan.workers.size {
    next = schedule.next_chore(plan, jobs, worker) else continue
    for owner, other in plan.workers {
      invariant every earlier in 0..worker { lists_the_waits_of(earlier, holdups, plan, jobs) }
      invariant every earlier in 0..owner {
        if waits_on(worker, earlier, plan, jobs) { has_holdup(holdups, worker, earlier) }
      }

      if other.chores.first_where(it => next.after.has(it.id) and not done.has(it.id))
          is some(awaited) {
        holdups.push(Holdup { worker, chore: next.name, owner, awaited: awaited.name })
      }
    }
  }

  holdups
}

fn arrows_of(holdups: [Holdup]) -> Map<Int, List<Int>> {
  claim are_arrows_of(result, holdups)

  var arrows = Map<Int, List<Int>>()
  for at, holdup in holdups {
    invariant are_arrows_of(arrows, holdups[..at])

    arrows.get_or_insert(holdup.worker, []).push(holdup.owner)
  }

  arrows
}

fn circle_of(workers: [Int], holdups: [Holdup]) -> Circle {
  claim result.holdups.size == workers.size
  claim every i, holdup in result.holdups {
    holdups.has(holdup)
      and holdup.worker == workers[i]
      and holdup.owner == workers[(i + 1) % workers.size]
  }

  Circle {
    holdups: List.filled_by(workers.size, i => {
      owner = workers[(i + 1) % workers.size]
      holdups.first_where(it => it.worker == workers[i] and it.owner == owner)
        else panic("each arrow came from a holdup")
    }),
  }
}

// ## What's proved

// The worker's next chore comes after one on the owner's list that was never started.
spec fn waits_on(worker: Int, owner: Int, plan: Plan, jobs: [Job]) -> Bool {
  schedule.upcoming(plan, jobs, worker) is some(next)
    and plan.workers.get(owner) is some(other)
    and any awaited in other.chores { holds_up(awaited, next, jobs) }
}

spec fn holds_up(awaited: Chore, next: Chore, jobs: [Job]) -> Bool {
  next.after.has(awaited.id) and every job in jobs { job.chore.id != awaited.id }
}

// Each of these workers waits on the next.
spec fn is_line(workers: [Int], plan: Plan, jobs: [Job]) -> Bool {
  workers.size > 0
    and every i in 1..workers.size { waits_on(workers[i - 1], workers[i], plan, jobs) }
}

spec fn is_ring(workers: [Int], plan: Plan, jobs: [Job]) -> Bool {
  is_line(workers, plan, jobs) and waits_on(workers[workers.size - 1], workers[0], plan, jobs)
}

spec fn is_named_if_in_a_ring(worker: Int, circles: [Circle], plan: Plan, jobs: [Job]) -> Bool {
  if any ring: List<Int> { is_ring(ring, plan, jobs) and ring[0] == worker } {
    any circle in circles {
      any holdup in circle.holdups { holdup.worker == worker }
    }
  }
}

// Each step is true and leads to the next, and nobody is in the circle twice.
spec fn is_true_circle(circle: Circle, plan: Plan, jobs: [Job]) -> Bool {
  steps = circle.holdups
  steps.size > 0 and steps.all_distinct(it => it.worker) and every i, step in steps {
    is_true_holdup(step, plan, jobs) and step.owner == steps[(i + 1) % steps.size].worker
  }
}

spec fn is_true_holdup(holdup: Holdup, plan: Plan, jobs: [Job]) -> Bool {
  schedule.upcoming(plan, jobs, holdup.worker) is some(next)
    and holdup.chore == next.name
    and plan.workers.get(holdup.owner) is some(other)
    and any awaited in other.chores {
      holds_up(awaited, next, jobs) and holdup.awaited == awaited.name
    }
}
