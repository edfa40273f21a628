// Works out who stood waiting for what, and which waits set the finishing time.
import /share/plan { Cause, Job, Link, Plan, Wait }
import ./schedule { can_start, is_done, is_playing, is_used_up, is_using }

part proofs/waits

pub fn find(plan: Plan, jobs: [Job]) -> List<Wait> {
  claim if is_true_day(plan, jobs) { explains(result, plan, jobs, jobs.size) }
  claim if is_true_day(plan, jobs) { leads_up_to_each_job(result, jobs) }

  var waits = List<Wait>()
  for at in 0..jobs.size {
    more = waits_before(plan, jobs, at)
    proof one_more_is_explained(waits, more, plan, jobs, at)
    waits.append(more)
  }

  prove if is_true_day(plan, jobs) {
    every job in jobs { has_earlier_chores_by(job, jobs, job.start) }
  } by {
    if is_true_day(plan, jobs) { earlier_chores_are_done(plan, jobs) }
  }

  waits
}

fn waits_before(plan: Plan, jobs: [Job], at: Int) -> List<Wait> {
  require 0 <= at < jobs.size
  claim if is_true_day(plan, jobs) {
    fills(result, free_from(jobs, at), jobs[at].start)
      and every wait in result { wait.job == at and blames_truly(wait, plan, jobs) }
  }

  var waits = List<Wait>()
  var now = previous_job(jobs, at).map(previous => jobs[previous].hands_free()) else 0
  while now < jobs[at].start {
    invariant if is_true_day(plan, jobs) {
      free_from(jobs, at) <= now <= jobs[at].start
        and fills(waits, free_from(jobs, at), now)
        and every wait in waits { wait.job == at and blames_truly(wait, plan, jobs) }
    }

    wait = wait_from(plan, jobs, at, now) else stood_idle(plan, jobs)
    now = wait.end
    waits.push(wait)
  }

  waits
}

// It's proved that this isn't reached with the jobs that `schedule.play` returns.
fn stood_idle(plan: Plan, jobs: [Job]) -> never {
  proved require not is_true_day(plan, jobs)

  panic("nobody stands idle when they could start")
}

fn wait_from(plan: Plan, jobs: [Job], at: Int, now: Int) -> Wait? {
  require 0 <= at < jobs.size
  claim if is_true_day(plan, jobs) and free_from(jobs, at) <= now < jobs[at].start {
    result is some(wait)
      and wait.job == at
      and wait.start == now
      and blames_truly(wait, plan, jobs)
      and wait.end <= jobs[at].start
  } by {
    something_is_in_the_way(plan, jobs, at, now)
    if result is some(found) { ends_in_time(found, plan, jobs) }
  }

  for_earlier_chore(jobs, at, now) else for_equipment(plan, jobs, at, now)
}

fn previous_job(jobs: [Job], at: Int) -> Int? {
  require 0 <= at < jobs.size
  claim if result is some(previous) {
    0 <= previous < at and jobs[previous].worker == jobs[at].worker
  }

  claim every later in (result else -1) + 1..at { jobs[later].worker != jobs[at].worker }

  jobs[..at].find_last_where(it => it.worker == jobs[at].worker)
}

fn positions_where(jobs: [Job], is_wanted: fn(Job) -> Bool) -> List<Int> {
  claim every i in result { 0 <= i < jobs.size and is_wanted(jobs[i]) }
  claim every i, job in jobs { result.has(i) or not is_wanted(job) }
  claim result.size == jobs.count(is_wanted)

  var positions = List<Int>()
  for at, job in jobs {
    if is_wanted(job) { positions.push(at) }
  }

  positions
}

// Of several earlier chores, this blames the last to finish.
fn for_earlier_chore(jobs: [Job], at: Int, now: Int) -> Wait? {
  require 0 <= at < jobs.size
  claim (result is none) == has_earlier_chores_by(jobs[at], jobs, now)
  claim if result is some(wait) {
    wait.job == at
      and wait.start == now
      and wait.equipment is none
      and ends_with_blocker(wait, jobs)
      and is_for_earlier_chore(wait, jobs[at], jobs[wait.blocker], jobs)
  }

  awaited = jobs[at].chore.after
  unfinished = positions_where(jobs, it => it.end > now and awaited.has(it.chore.id))
  blocker = try unfinished.max_by(i => jobs[i].end)
  Wait { job: at, blocker, equipment: none, start: now, end: jobs[blocker].end }
}

// Of several kinds that are all in use, this blames the last to have a piece come free.
fn for_equipment(plan: Plan, jobs: [Job], at: Int, now: Int) -> Wait? {
  require 0 <= at < jobs.size
  claim if result is some(wait) {
    wait.job == at
      and wait.start == now
      and wait.equipment is some(kind)
      and jobs[at].chore.needs.has(kind)
      and ends_with_blocker(wait, jobs)
      and is_for_equipment(wait, kind, jobs[wait.blocker], plan, jobs)
  } else {
    every kind in jobs[at].chore.needs {
      plan.count_of(kind) == 0 or not is_used_up(plan, jobs, kind, now)
    }
  }

  jobs[at].chore.needs.filter_map(kind => for_kind(plan, jobs, at, now, kind)).max_by(it => it.end)
}

fn for_kind(plan: Plan, jobs: [Job], at: Int, now: Int, kind: Int) -> Wait? {
  claim if result is some(wait) {
    wait.job == at
      and wait.start == now
      and wait.equipment == kind
      and ends_with_blocker(wait, jobs)
      and is_for_equipment(wait, kind, jobs[wait.blocker], plan, jobs)
  } else {
    plan.count_of(kind) == 0 or not is_used_up(plan, jobs, kind, now)
  }

  users = positions_where(jobs, it => it.start <= now < it.end and it.chore.needs.has(kind))
  if users.size < plan.count_of(kind) { return none }
  blocker = try users.min_by(i => jobs[i].end)
  Wait { job: at, blocker, equipment: kind, start: now, end: jobs[blocker].end }
}

// Goes back from the job that ended last, asking each time what let it start. The chain is returned
// in the order of the day.
pub fn chain(jobs: [Job], waits: [Wait]) -> List<Link> {
  claim if leads_up_to_each_job(waits, jobs) { is_whole_chain(result, jobs) }

  var links = List<Link>()
  var next: Int? = positions_where(jobs, _ => true).max_by(i => jobs[i].end)
  while next is some(at) {
    invariant if leads_up_to_each_job(waits, jobs) {
      runs_to_the_end(next, links, jobs) and have_no_gap(links, jobs)
    }

    (previous, cause) = what_let_it_start(jobs, waits, at)
    end = if links.first()?.cause == :own_list { jobs[at].hands_free() } else { jobs[at].end }
    links.insert(0, Link { job: at, cause, end })
    next = previous
  }

  links
}

fn what_let_it_start(jobs: [Job], waits: [Wait], at: Int) -> (Int?, Cause) {
  require 0 <= at < jobs.size
  claim if leads_up_to_each_job(waits, jobs) { follows(at, result.1, result.0, jobs) }

  last_wait = waits.filter(it => it.job == at).last()
  trigger = last_wait?.blocker else previous_job(jobs, at)
  cause: Cause = match (last_wait?.equipment, trigger) {
    (some(kind), _) => :equipment(kind)
    (none, some(previous)) if jobs[at].chore.after.has(jobs[previous].chore.id) => :earlier_chore
    (none, some(_)) => :own_list
    (none, none) => :start_of_day
  }

  (trigger, cause)
}

// ## What's proved

spec fn is_true_day(plan: Plan, jobs: [Job]) -> Bool {
  plan.lists_nothing_twice() and is_playing(jobs, plan)
}

// Each wait is true, and for the first `count` jobs they fill all the time that anyone stood by.
spec fn explains(waits: [Wait], plan: Plan, jobs: [Job], count: Int) -> Bool {
  (every wait in waits { wait.job < count and blames_truly(wait, plan, jobs) })
    and every at, job in jobs {
      if at < count { fills(waits_of(waits, at), free_from(jobs, at), job.start) }
    }
}

spec fn waits_of(waits: [Wait], at: Int) -> [Wait] { waits.filter(it => it.job == at) }

// When this job's worker had their hands free from the one before it.
spec fn free_from(jobs: [Job], at: Int) -> Int {
  if 0 <= at < jobs.size and previous_job(jobs, at) is some(previous) {
    jobs[previous].hands_on_until()
  } else {
    0
  }
}

// The waits run from `start` to `end`, with no gap or overlap.
spec fn fills(waits: [Wait], start: Int, end: Int) -> Bool {
  end == (waits.last()?.end else start) and every i, wait in waits {
    wait.start == if i == 0 { start } else { waits[i - 1].end }
  }
}

spec fn blames_truly(wait: Wait, plan: Plan, jobs: [Job]) -> Bool {
  if not ends_with_blocker(wait, jobs) or not (0 <= wait.job < jobs.size) { return false }
  (job, blocker) = (jobs[wait.job], jobs[wait.blocker])
  kind = wait.equipment else return is_for_earlier_chore(wait, job, blocker, jobs)
  has_earlier_chores_by(job, jobs, wait.start)
    and job.chore.needs.has(kind)
    and is_for_equipment(wait, kind, blocker, plan, jobs)
}

spec fn ends_with_blocker(wait: Wait, jobs: [Job]) -> Bool {
  0 <= wait.blocker < jobs.size and wait.start < wait.end and wait.end == jobs[wait.blocker].end
}

// The blocker is one of the job's earlier chores, and none of those ended later.
spec fn is_for_earlier_chore(wait: Wait, job: Job, blocker: Job, jobs: [Job]) -> Bool {
  job.chore.after.has(blocker.chore.id) and has_earlier_chores_by(job, jobs, wait.end)
}

spec fn has_earlier_chores_by(job: Job, jobs: [Job], minute: Int) -> Bool {
  every earlier in jobs {
    earlier.end <= minute or not job.chore.after.has(earlier.chore.id)
  }
}

// Every piece was in use when the wait began, and the blocker's was the first to come free.
spec fn is_for_equipment(wait: Wait, kind: Int, blocker: Job, plan: Plan, jobs: [Job]) -> Bool {
  is_used_up(plan, jobs, kind, wait.start)
    and is_using(blocker, kind, wait.start)
    and every user in jobs { wait.end <= user.end or not is_using(user, kind, wait.start) }
}

// The chain of any day that's played runs from its first minute to its last, with no gap.
pub proof fn chain_has_no_gap(plan: Plan) {
  require plan.lists_nothing_twice()
  claim if schedule.play(plan) returns jobs
      and find(plan, jobs) returns waits
      and chain(jobs, waits) returns links {
    is_whole_chain(links, jobs)
  }
}

spec fn is_whole_chain(links: [Link], jobs: [Job]) -> Bool {
  runs_to_the_end(none, links, jobs) and have_no_gap(links, jobs)
}

// Each link ends as the next one starts, and the last when its chore is done.
spec fn have_no_gap(links: [Link], jobs: [Job]) -> Bool {
  every i, link in links {
    link.end == match links.get(i + 1) {
      some(next) => jobs.get(next.job)?.start
      none => jobs.get(link.job)?.end
    }
  }
}

// The links follow on from the job `first`, or else from the start of the day, and no job ends
// later than they do.
spec fn runs_to_the_end(first: Int?, links: [Link], jobs: [Job]) -> Bool {
  (every i, link in links {
    follows(link.job, link.cause, if i == 0 { first } else { links[i - 1].job }, jobs)
  })
    and match links.last()?.job else first {
      some(last) => 0 <= last < jobs.size and every job in jobs { job.end <= jobs[last].end }
      none => jobs.is_empty()
    }
}

// A job started for the reason that's given, and in the minute that the previous one allowed it.
spec fn follows(at: Int, cause: Cause, previous: Int?, jobs: [Job]) -> Bool {
  job = jobs.get(at) else return false
  position = previous else return job.start == 0 and cause is :start_of_day
  last = jobs.get(position) else return false
  job.start == (if cause is :own_list { last.hands_on_until() } else { last.end }) and match cause {
    :start_of_day => false
    :own_list => last.worker == job.worker and not job.chore.after.has(last.chore.id)
    :earlier_chore => job.chore.after.has(last.chore.id)
    :equipment(kind) => job.chore.needs.has(kind) and last.chore.needs.has(kind)
  }
}

// All that `chain` needs to know about the waits.
spec fn leads_up_to_each_job(waits: [Wait], jobs: [Job]) -> Bool {
  every at, job in jobs {
    job.hands_on_until() <= job.end and match waits_of(waits, at).last() {
      some(wait) => follows(at, cause_of(wait), wait.blocker, jobs)
      none => job.start == free_from(jobs, at) and has_earlier_chores_by(job, jobs, job.start)
    }
  }
}

spec fn cause_of(wait: Wait) -> Cause {
  if wait.equipment is some(kind) { :equipment(kind) } else { :earlier_chore }
}
