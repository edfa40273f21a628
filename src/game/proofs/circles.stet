// The lemmas behind circles.stet's claims.
part of circles

spec fn has_holdup(holdups: [Holdup], worker: Int, owner: Int) -> Bool {
  any holdup in holdups { holdup.worker == worker and holdup.owner == owner }
}

spec fn lists_the_waits_of(worker: Int, holdups: [Holdup], plan: Plan, jobs: [Job]) -> Bool {
  every owner in 0..plan.workers.size {
    if waits_on(worker, owner, plan, jobs) { has_holdup(holdups, worker, owner) }
  }
}

spec fn are_arrows_of(arrows: Map<Int, List<Int>>, holdups: [Holdup]) -> Bool {
  every worker: Int {
    every owner: Int {
      cycles.leads(worker, owner, arrows) == has_holdup(holdups, worker, owner)
    }
  }
}

proof fn arrows_are_waits(arrows: Map<Int, List<Int>>, holdups: [Holdup], plan: Plan, jobs: [Job]) {
  require are_arrows_of(arrows, holdups)
  require every worker in 0..plan.workers.size { lists_the_waits_of(worker, holdups, plan, jobs) }
  claim every ring: List<Int> {
    if is_ring(ring, plan, jobs) { cycles.is_way_round(ring, ring[0], arrows) }
  }
}

proof fn stuck_just_if_there_is_a_circle(circles: [Circle], plan: Plan, jobs: [Job]) {
  require plan.has_all_it_needs() and schedule.is_playing(jobs, plan)
  require every circle in circles { is_true_circle(circle, plan, jobs) }
  require every worker in 0..plan.workers.size {
    is_named_if_in_a_ring(worker, circles, plan, jobs)
  }

  claim circles.is_empty() == schedule.is_all_done(jobs, plan)

  if circles.is_empty() {
    prove every ring: List<Int> { not is_ring(ring, plan, jobs) } by {
      if is_ring(ring, plan, jobs) { prove is_named_if_in_a_ring(ring[0], circles, plan, jobs) }
    }

    prove every worker in 0..plan.workers.size {
      schedule.upcoming(plan, jobs, worker) is none
    } by {
      if schedule.upcoming(plan, jobs, worker) is not none {
        line_leads_to_a_ring([worker], plan, jobs)
      }
    }
  }
}

// Whoever is stuck waits on someone who is stuck too. The family is finite, so following those
// waits comes back to someone.
proof fn line_leads_to_a_ring(line: [Int], plan: Plan, jobs: [Job]) {
  require plan.has_all_it_needs() and schedule.is_playing(jobs, plan)
  require is_line(line, plan, jobs) and line.all_distinct(it => it)
  require every worker in line { schedule.upcoming(plan, jobs, worker) is not none }
  require line.size <= plan.workers.size
  decreases plan.workers.size - line.size
  claim any ring: List<Int> { is_ring(ring, plan, jobs) }

  last = line[line.size - 1]
  waits_on_someone_stuck(last, plan, jobs)
  prove every owner in 0..plan.workers.size {
    if waits_on(last, owner, plan, jobs) and schedule.upcoming(plan, jobs, owner) is not none {
      any ring: List<Int> { is_ring(ring, plan, jobs) }
    }
  } by {
    if line.find(owner) is some(at) {
      prove is_ring(line[at..], plan, jobs)
    } else {
      pigeonhole_in_range(line + [owner], it => it, 0, plan.workers.size)
      line_leads_to_a_ring(line + [owner], plan, jobs)
    }
  }
}

proof fn waits_on_someone_stuck(worker: Int, plan: Plan, jobs: [Job]) {
  require plan.has_all_it_needs() and schedule.is_playing(jobs, plan)
  require schedule.upcoming(plan, jobs, worker) is not none
  claim any owner in 0..plan.workers.size {
    waits_on(worker, owner, plan, jobs) and schedule.upcoming(plan, jobs, owner) is not none
  }

  prove every owner in 0..plan.workers.size {
    if waits_on(worker, owner, plan, jobs) { schedule.upcoming(plan, jobs, owner) is not none }
  } by {
    schedule.started_chores_have_jobs(jobs, plan, owner)
  }
}
