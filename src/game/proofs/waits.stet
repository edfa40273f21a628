// The lemmas behind waits.stet's claims.
part of waits

proof fn no_chore_is_done_twice(plan: Plan, jobs: [Job], i: Int, j: Int) {
  require plan.lists_nothing_twice() and schedule.follows_the_lists(jobs, plan)
  require 0 <= i < j < jobs.size
  claim jobs[i].chore.id != jobs[j].chore.id

  count_join(jobs[..i], jobs[i..j], it => it.worker == jobs[i].worker)
}

// Each earlier chore has a job that ended in time, and it has no other job.
proof fn earlier_chores_are_done(plan: Plan, jobs: [Job]) {
  require is_true_day(plan, jobs)
  claim every job in jobs { has_earlier_chores_by(job, jobs, job.start) }

  prove every i, one in jobs {
    every j, other in jobs { i == j or one.chore.id != other.chore.id }
  } by {
    if i != j { no_chore_is_done_twice(plan, jobs, min(i, j), max(i, j)) }
  }
}

proof fn something_is_in_the_way(plan: Plan, jobs: [Job], at: Int, now: Int) {
  require is_true_day(plan, jobs) and 0 <= at < jobs.size
  require free_from(jobs, at) <= now < jobs[at].start
  claim if has_earlier_chores_by(jobs[at], jobs, now) {
    any kind in jobs[at].chore.needs {
      plan.count_of(kind) > 0 and is_used_up(plan, jobs, kind, now)
    }
  }

  (job, earlier) = (jobs[at], jobs[..at])
  prove not can_start(plan, earlier, job.worker, now)
  prove every kind in job.chore.needs {
    if is_used_up(plan, earlier, kind, now) { is_used_up(plan, jobs, kind, now) }
  }
}

// What a wait blames has cleared by the time that its job starts, or that couldn't have started.
proof fn ends_in_time(wait: Wait, plan: Plan, jobs: [Job]) {
  require is_true_day(plan, jobs) and blames_truly(wait, plan, jobs)
  require wait.start < jobs[wait.job].start
  claim wait.end <= jobs[wait.job].start

  (job, earlier) = (jobs[wait.job], jobs[..wait.job])
  if wait.equipment is some(kind) {
    if wait.end > job.start { users_remain(earlier, kind, wait.start, job.start) }
  } else {
    prove every i, other in jobs {
      i == wait.blocker or other.chore.id != jobs[wait.blocker].chore.id
    } by {
      if i != wait.blocker {
        no_chore_is_done_twice(plan, jobs, min(i, wait.blocker), max(i, wait.blocker))
      }
    }
  }
}

proof fn users_remain(jobs: [Job], kind: Int, start: Int, end: Int) {
  require every job in jobs { is_using(job, kind, end) or not is_using(job, kind, start) }
  claim jobs.count(it => is_using(it, kind, start)) <= jobs.count(it => is_using(it, kind, end))

  if jobs.size > 0 { users_remain(jobs[..jobs.size - 1], kind, start, end) }
}

proof fn one_more_is_explained(waits: [Wait], more: [Wait], plan: Plan, jobs: [Job], at: Int) {
  require 0 <= at < jobs.size

  spec is_given = explains(waits, plan, jobs, at)
    and fills(more, free_from(jobs, at), jobs[at].start)
    and every wait in more { wait.job == at and blames_truly(wait, plan, jobs) }
  claim if is_given { explains(waits + more, plan, jobs, at + 1) }

  if is_given {
    prove waits_of(waits, at) == [] and waits_of(more, at) == more
    prove waits_of(waits + more, at) == more
  }
}
