// The lemmas behind schedule.stet's claims.
part of schedule

// ## Moving the clock

proof fn nothing_changes_until(plan: Plan, jobs: [Job], now: Int, next: Int) {
  require is_sound(jobs, plan, now) and is_prompt_until(jobs, plan, now)
  require nobody_can_start(plan, jobs, now)
  require next > now and every job in jobs { job.end <= now or job.end >= next }
  claim is_sound(jobs, plan, next) and is_prompt_until(jobs, plan, next)

  prove every minute in now..next { nobody_can_start(plan, jobs, minute) } by {
    still_nobody_can_start(plan, jobs, now, minute)
  }
}

proof fn still_nobody_can_start(plan: Plan, jobs: [Job], now: Int, minute: Int) {
  require now <= minute and nobody_can_start(plan, jobs, now)
  require every job in jobs { job.start <= now and (job.end <= now or job.end > minute) }
  claim nobody_can_start(plan, jobs, minute)

  prove every kind: Int {
    is_used_up(plan, jobs, kind, now) == is_used_up(plan, jobs, kind, minute)
  } by {
    count_same(jobs, it => is_using(it, kind, now), it => is_using(it, kind, minute))
  }
}

proof fn stuck_if_nobody_is_working(plan: Plan, jobs: [Job], now: Int) {
  require nobody_can_start(plan, jobs, now)
  claim if every job in jobs { job.end <= now } { can_go_no_further(jobs, plan) }

  if every job in jobs { job.end <= now } {
    prove every kind: Int {
      is_used_up(plan, jobs, kind, now) == (plan.count_of(kind) == 0)
    } by {
      count_range(jobs, it => is_using(it, kind, now))
    }

    prove every worker in 0..plan.workers.size { not can_start(plan, jobs, worker, now) }
  }
}

proof fn fewer_are_working(jobs: [Job], now: Int, next: Int) {
  require now < next
  claim jobs.count(it => it.end > next) + Int(jobs.any(it => it.end == next))
    <= jobs.count(it => it.end > now)

  if jobs.size > 0 { fewer_are_working(jobs[..jobs.size - 1], now, next) }
}

// ## Counting equipment

// Counting the jobs that use a kind of equipment tells whether any piece of it is free.
proof fn users_match_pieces(plan: Plan, jobs: [Job], kind: Int, now: Int) {
  require is_sound(jobs, plan, now)
  claim is_used_up(plan, jobs, kind, now) == are_taken(jobs, kind, plan.count_of(kind), now)

  count = plan.count_of(kind)
  one_holder_each(plan, jobs, kind, count, now)
  count_same(jobs, it => is_using(it, kind, now), it => holds_one_below(it, kind, count, now))
}

spec fn are_taken(jobs: [Job], kind: Int, count: Int, now: Int) -> Bool {
  every number in 0..count { is_taken(jobs, kind, number, now) }
}

spec fn is_taken(jobs: [Job], kind: Int, number: Int, now: Int) -> Bool {
  any job in jobs { holds_piece(job, kind, number, now) }
}

spec fn holds_piece(job: Job, kind: Int, number: Int, now: Int) -> Bool {
  job.end > now and any piece in job.pieces { piece.kind == kind and piece.number == number }
}

spec fn holds_one_below(job: Job, kind: Int, count: Int, now: Int) -> Bool {
  job.end > now and any piece in job.pieces { piece.kind == kind and 0 <= piece.number < count }
}

proof fn one_holder_each(plan: Plan, jobs: [Job], kind: Int, count: Int, now: Int) {
  require is_sound(jobs, plan, now) and count >= 0
  decreases count
  claim jobs.count(it => holds_one_below(it, kind, count, now)) <= count
  claim (jobs.count(it => holds_one_below(it, kind, count, now)) == count)
    == are_taken(jobs, kind, count, now)

  if count > 0 {
    one_holder_each(plan, jobs, kind, count - 1, now)
    holders_add_up(jobs, kind, count, now)
    at_most_one_holder(jobs, kind, count - 1, now)
  }
}

proof fn holders_add_up(jobs: [Job], kind: Int, count: Int, now: Int) {
  require count > 0 and every job in jobs { has_one_of_each(job.pieces) }
  claim jobs.count(it => holds_one_below(it, kind, count, now))
    == jobs.count(it => holds_one_below(it, kind, count - 1, now))
      + jobs.count(it => holds_piece(it, kind, count - 1, now))

  if jobs.size > 0 { holders_add_up(jobs[..jobs.size - 1], kind, count, now) }
}

proof fn at_most_one_holder(jobs: [Job], kind: Int, number: Int, now: Int) {
  require every i, a in jobs {
    every j, b in jobs {
      if holds_piece(a, kind, number, now) and holds_piece(b, kind, number, now) { i == j }
    }
  }

  claim jobs.count(it => holds_piece(it, kind, number, now))
    == Int(is_taken(jobs, kind, number, now))

  if jobs.size > 0 { at_most_one_holder(jobs[..jobs.size - 1], kind, number, now) }
}

// ## Counting chores

pub proof fn counting_tells_if_all_is_done(jobs: [Job], plan: Plan) {
  require follows_the_lists(jobs, plan)
  claim jobs.size <= chore_count(plan)
  claim (jobs.size == chore_count(plan)) == is_all_done(jobs, plan)

  first_lists_add_up(jobs, plan, plan.workers.size)
  prove every job in jobs { 0 <= job.worker < plan.workers.size }
}

proof fn first_lists_add_up(jobs: [Job], plan: Plan, count: Int) {
  require follows_the_lists(jobs, plan) and 0 <= count <= plan.workers.size
  decreases count

  spec started = jobs.count(it => 0 <= it.worker < count)
  spec listed = plan.workers[..count].sum(it => it.chores.size)
  claim started <= listed
  claim (started == listed) == every worker in 0..count { upcoming(plan, jobs, worker) is none }

  if count > 0 {
    first_lists_add_up(jobs, plan, count - 1)
    workers_add_up(jobs, count)
    started_chores_have_jobs(jobs, plan, count - 1)
  }
}

proof fn workers_add_up(jobs: [Job], count: Int) {
  require count > 0
  claim jobs.count(it => 0 <= it.worker < count)
    == jobs.count(it => 0 <= it.worker < count - 1) + jobs.count(it => it.worker == count - 1)

  if jobs.size > 0 { workers_add_up(jobs[..jobs.size - 1], count) }
}

pub proof fn started_chores_have_jobs(jobs: [Job], plan: Plan, worker: Int) {
  require follows_the_lists(jobs, plan) and 0 <= worker < plan.workers.size

  spec started = jobs.count(it => it.worker == worker)
  claim started <= plan.workers[worker].chores.size
  claim every at, chore in plan.workers[worker].chores {
    if at < started {
      any job in jobs { job.worker == worker and job.chore == chore }
    }
  }

  if jobs.size > 0 {
    started_chores_have_jobs(jobs[..jobs.size - 1], plan, worker)
  }
}
