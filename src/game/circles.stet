// Finds the people who are waiting on each other, when the lists can't be played to their end.
// Nobody holds equipment while they wait, so only earlier chores can close a circle.
import /share/plan { Circle, Holdup, Job, Plan }
import ./cycles
import ./schedule

// Everyone who is in any circle is in at least one of these.
pub fn find(plan: Plan, jobs: [Job]) -> List<Circle> {
  holdups = all_holdups(plan, jobs)
  var arrows = Map<Int, List<Int>>()
  for holdup in holdups { arrows.get_or_insert(holdup.worker, []).push(holdup.owner) }

  var circles = List<Circle>()
  for worker in 0..plan.workers.size {
    if circles.any(circle => circle.holdups.any(it => it.worker == worker)) { continue }
    if cycles.shortest_through(worker, arrows) is some(workers) {
      circles.push(circle_of(workers, holdups))
    }
  }

  circles
}

fn all_holdups(plan: Plan, jobs: [Job]) -> List<Holdup> {
  done = Set.of(jobs.map(it => it.chore.id))
  var holdups = List<Holdup>()
  for worker in 0..plan.workers.size {
    next = schedule.next_chore(plan, jobs, worker) else continue
    for owner, other in plan.workers {
      for awaited in other.chores.filter(it => next.after.has(it.id) and not done.has(it.id)) {
        holdups.push(Holdup { worker, chore: next.name, owner, awaited: awaited.name })
      }
    }
  }

  holdups
}

fn circle_of(workers: [Int], holdups: [Holdup]) -> Circle {
  Circle {
    holdups: List.filled_by(workers.size, i => {
      owner = workers[(i + 1) % workers.size]
      holdups.first_where(it => it.worker == workers[i] and it.owner == owner)
        else panic("each arrow came from a holdup")
    }),
  }
}
