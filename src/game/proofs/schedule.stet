// The lemmas behind schedule.stet's claims.
part of schedule

// ## Moving the clock

proof fn nothing_changes_until(plan: Plan, jobs: [Job], now: Int, next: Int) {
  require is_sound(jobs, plan, now) and is_prompt_until(jobs, plan, now)
  require nobody_can_start(plan, jobs, now)
  require next > now and is_quiet_between(jobs, now, next)
  claim is_sound(jobs, plan, next) and is_prompt_until(jobs, plan, next)
}

proof fn stuck_if_nobody_is_working(plan: Plan, jobs: [Job], now: Int) {
  require nobody_can_start(plan, jobs, now)
  claim if every job in jobs { job.end <= now and job.hands_on_until() <= now } {
    can_go_no_further(jobs, plan)
  }
}

// ## Counting equipment

// Counting the jobs that use a kind of equipment tells whether any piece of it is free.
proof fn users_match_pieces(plan: Plan, jobs: [Job], kind: Int, now: Int) {
  require is_sound(jobs, plan, now)
  claim is_used_up(plan, jobs, kind, now) == are_taken(jobs, kind, plan.count_of(kind), now)

  count = plan.count_of(kind)
  one_holder_each(plan, jobs, kind, count, now)
  count_same(jobs, it => is_using(it, kind, now), it => holds_one_below(it, kind, count, now))
}

spec fn are_taken(jobs: [Job], kind: Int, count: Int, now: Int) -> Bool {
  every number in 0..count { is_taken(jobs, kind, number, now) }
}

spec fn is_taken(jobs: [Job], kind: Int, number: Int, now: Int) -> Bool {
  any job in jobs { holds_piece(job, kind, number, now) }
}

spec fn holds_piece(job: Job, kind: Int, number: Int, now: Int) -> Bool {
  job.end > now and any piece in job.pieces { piece.kind == kind and piece.number == number }
}

spec fn holds_one_below(job: Job, kind: Int, count: Int, now: Int) -> Bool {
  job.end > now and any piece in job.pieces { piece.kind == kind and 0 <= piece.number < count }
}

proof fn one_holder_each(plan: Plan, jobs: [Job], kind: Int, count: Int, now: Int) {
  require is_sound(jobs, plan, now) and count >= 0
  decreases count
  claim jobs.count(it => holds_one_below(it, kind, count, now)) <= count
  claim (jobs.count(it => holds_one_below(it, kind, count, now)) == count)
    == are_taken(jobs, kind, count, now)

  if count > 0 {
    one_holder_each(plan, jobs, kind, count - 1, now)
    at_most_one_holder(jobs, kind, count - 1, now)
  }
}

proof fn at_most_one_holder(jobs: [Job], kind: Int, number: Int, now: Int) {
  require every i, a in jobs {
    every j, b in jobs {
      if holds_piece(a, kind, number, now) and holds_piece(b, kind, number, now) { i == j }
    }
  }

  claim jobs.count(it => holds_piece(it, kind, number, now))
    == Int(is_taken(jobs, kind, number, now))

  if jobs.size > 0 { at_most_one_holder(jobs[..jobs.size - 1], kind, number, now) }
}

// ## Counting chores

pub proof fn counting_tells_if_all_is_done(jobs: [Job], plan: Plan) {
  require follows_the_lists(jobs, plan)
  claim jobs.size <= chore_count(plan)
  claim (jobs.size == chore_count(plan)) == is_all_done(jobs, plan)

  first_lists_add_up(jobs, plan, plan.workers.size)
}

proof fn first_lists_add_up(jobs: [Job], plan: Plan, count: Int) {
  require follows_the_lists(jobs, plan) and 0 <= count <= plan.workers.size
  decreases count

  spec started = jobs.count(it => 0 <= it.worker < count)
  spec listed = plan.workers[..count].sum(it => it.chores.size)
  claim started <= listed
  claim (started == listed) == every worker in 0..count { upcoming(plan, jobs, worker) is none }

  if count > 0 {
    first_lists_add_up(jobs, plan, count - 1)
    started_chores_have_jobs(jobs, plan, count - 1)
  }
}

pub proof fn started_chores_have_jobs(jobs: [Job], plan: Plan, worker: Int) {
  require follows_the_lists(jobs, plan) and 0 <= worker < plan.workers.size

  spec started = jobs.count(it => it.worker == worker)
  claim started <= plan.workers[worker].chores.size
  claim every at, chore in plan.workers[worker].chores {
    if at < started {
      any job in jobs { job.worker == worker and job.chore == chore }
    }
  }

  if jobs.size > 0 {
    started_chores_have_jobs(jobs[..jobs.size - 1], plan, worker)
  }
}
