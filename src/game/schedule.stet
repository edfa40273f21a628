// Plays everyone's lists together.
import /share/plan { Job, Piece, Plan }
import /share/recipe { Chore }

part proofs/schedule

// Returns the jobs in the order that they start. It stops when nothing is under way and nobody can
// start, so if people are waiting on each other in a circle, some chores have no job.
pub fn play(plan: Plan) -> List<Job> {
  claim has_no_clash(result)
  claim every job in result { is_done_properly(job, plan, result) }
  claim follows_the_lists(result, plan)
  claim starts_promptly(result, plan)
  claim can_go_no_further(result, plan)
  claim is_playing(result, plan)
  claim terminates

  var jobs = List<Job>(), now = 0
  loop {
    decreases (
      chore_count(plan) - jobs.size,
      jobs.count(it => it.end > now) + jobs.count(it => it.hands_on_until() > now),
    )

    start_all_who_can(plan, edit jobs, now)
    proof counting_tells_if_all_is_done(jobs, plan)
    proof stuck_if_nobody_is_working(plan, jobs, now)
    next = next_change(jobs, now) else return jobs
    proof nothing_changes_until(plan, jobs, now, next)
    now = next
  }
}

// The next minute at which a chore is done, or someone's hands come free.
fn next_change(jobs: [Job], now: Int) -> Int? {
  claim (result is none) == every job in jobs { job.end <= now and job.hands_on_until() <= now }
  claim if result is some(next) {
    next > now
      and (any job in jobs { job.end == next or job.hands_on_until() == next })
      and is_quiet_between(jobs, now, next)
  }

  (jobs.map(it => it.end) + jobs.map(it => it.hands_free())).filter(minute => minute > now).min()
}

fn start_all_who_can(plan: Plan, edit jobs: List<Job>, now: Int) {
  proved require now >= 0 and is_sound(jobs, plan, now) and is_prompt_until(jobs, plan, now)
  claim is_sound(jobs, plan, now) and is_prompt_until(jobs, plan, now)
  claim nobody_can_start(plan, jobs, now)
  claim jobs.size > (old jobs).size or jobs == old jobs

  workers = queue(plan, jobs)
  for at, worker in workers {
    invariant every other in 0..plan.workers.size {
      if can_start(plan, jobs, other, now) { workers[at..].has(other) }
    }

    start_if_able(plan, edit jobs, worker, now)
  }
}

// The workers who have chores left, in the order that they get their pick of the equipment. Whoever
// has been ready longest goes first, and a tie goes to the chore that was listed first.
fn queue(plan: Plan, jobs: [Job]) -> List<Int> {
  claim every worker in 0..plan.workers.size {
    if upcoming(plan, jobs, worker) is not none { result.has(worker) }
  }

  var turns = List<(Int, Int, Int)>()
  for worker in 0..plan.workers.size {
    invariant every other in 0..worker {
      if upcoming(plan, jobs, other) is not none {
        any turn in turns { turn.2 == other }
      }
    }

    chore = next_chore(plan, jobs, worker) else continue
    hands_free = jobs.last_where(it => it.worker == worker)?.hands_free() else 0
    earlier_done = jobs.filter(it => chore.after.has(it.chore.id)).map(it => it.end).max() else 0
    turns.push((max(hands_free, earlier_done), chore.id, worker))
  }

  turns.sorted().map(((_, _, worker)) => worker)
}

pub fn next_chore(plan: Plan, jobs: [Job], worker: Int) -> Chore? {
  claim result == upcoming(plan, jobs, worker)

  plan.workers[worker].chores.get(jobs.count(it => it.worker == worker))
}

fn start_if_able(plan: Plan, edit jobs: List<Job>, worker: Int, now: Int) {
  proved require now >= 0 and is_sound(jobs, plan, now) and is_prompt_until(jobs, plan, now)
  claim is_sound(jobs, plan, now)
  claim is_prompt_until(jobs, plan, now)
  claim jobs.size > (old jobs).size or jobs == old jobs
  claim every other in 0..plan.workers.size {
    if can_start(plan, jobs, other, now) {
      other != worker and can_start(plan, old jobs, other, now)
    }
  }

  if jobs.any(it => it.worker == worker and it.hands_free() > now) { return }
  chore = next_chore(plan, jobs, worker) else return
  if not chore.after.all(id => jobs.any(it => it.chore.id == id and it.end <= now)) { return }
  pieces = free_pieces(plan, jobs, chore.needs, now) else return
  jobs.push(Job { worker, pieces, start: now, end: now + chore.minutes, chore })
}

fn free_pieces(plan: Plan, jobs: [Job], kinds: [Int], now: Int) -> List<Piece>? {
  proved require is_sound(jobs, plan, now)
  claim (result is none) == any kind in kinds { is_used_up(plan, jobs, kind, now) }
  claim if result is some(found) { has_one_of_each(found) }
  claim if result is some(found) {
    found.map(it => it.kind) == kinds
      and every piece in found { is_real(piece, plan) and is_free(piece, jobs, now) }
  }

  var pieces = List<Piece>()
  for kind in kinds {
    invariant every piece in pieces { is_real(piece, plan) and is_first_free(piece, jobs, now) }

    pieces.push(try free_piece(plan, jobs, kind, now))
  }

  pieces
}

fn free_piece(plan: Plan, jobs: [Job], kind: Int, now: Int) -> Piece? {
  proved require is_sound(jobs, plan, now)
  claim (result is none) == is_used_up(plan, jobs, kind, now)
  claim if result is some(found) {
    found.kind == kind and is_real(found, plan) and is_first_free(found, jobs, now)
  }

  proof users_match_pieces(plan, jobs, kind, now)
  for number in 0..plan.count_of(kind) {
    piece = Piece { kind, number }
    if is_free(piece, jobs, now) { return piece }
  }

  none
}

fn is_free(piece: Piece, jobs: [Job], now: Int) -> Bool {
  not jobs.any(it => it.end > now and it.pieces.has(piece))
}

// ## What's proved

// What the claims about waits and circles take as given. It's true of all that `play` returns.
pub spec fn is_playing(jobs: [Job], plan: Plan) -> Bool {
  follows_the_lists(jobs, plan)
    and starts_promptly(jobs, plan)
    and can_go_no_further(jobs, plan)
    and every job in jobs { job.end - job.start == job.chore.minutes }
}

spec fn is_sound(jobs: [Job], plan: Plan, now: Int) -> Bool {
  has_no_clash(jobs)
    and follows_the_lists(jobs, plan)
    and every job in jobs { job.start <= now and is_done_properly(job, plan, jobs) }
}

// Two jobs that overlap share no piece of equipment. If they're the same person's, their hands-on
// minutes don't overlap.
spec fn has_no_clash(jobs: [Job]) -> Bool {
  every i, a in jobs {
    every j, b in jobs {
      if i != j and a.start < b.end and b.start < a.end {
        (a.worker != b.worker or a.hands_on_until() <= b.start or b.hands_on_until() <= a.start)
          and every piece in a.pieces { not b.pieces.has(piece) }
      }
    }
  }
}

// A job takes its chore's minutes, has one real piece of each kind that it needs, and starts only
// when its earlier chores are over.
spec fn is_done_properly(job: Job, plan: Plan, jobs: [Job]) -> Bool {
  job.end - job.start == job.chore.minutes
    and job.pieces.map(it => it.kind) == job.chore.needs
    and has_one_of_each(job.pieces)
    and every piece in job.pieces { is_real(piece, plan) }
    and every id in job.chore.after {
      any earlier in jobs { earlier.chore.id == id and earlier.end <= job.start }
    }
}

spec fn is_real(piece: Piece, plan: Plan) -> Bool {
  any kind in plan.equipment { kind.id == piece.kind and 0 <= piece.number < kind.count }
    and piece.number < plan.count_of(piece.kind)
}

spec fn has_one_of_each(pieces: [Piece]) -> Bool {
  every a in pieces {
    every b in pieces { a.kind != b.kind or a.number == b.number }
  }
}

spec fn is_first_free(piece: Piece, jobs: [Job], now: Int) -> Bool {
  is_free(piece, jobs, now) and every number in 0..piece.number {
    not is_free(Piece { kind: piece.kind, number }, jobs, now)
  }
}

// The jobs are in order of time, and each is the next chore on its worker's list.
pub spec fn follows_the_lists(jobs: [Job], plan: Plan) -> Bool {
  every i, job in jobs {
    done_before = jobs[..i].count(it => it.worker == job.worker)
    plan.workers.get(job.worker)?.chores.get(done_before) == job.chore
      and every earlier in jobs[..i] { earlier.start <= job.start }
  }
}

// Each job starts in the first minute that it can, given the jobs that started before it.
pub spec fn starts_promptly(jobs: [Job], plan: Plan) -> Bool {
  every i, job in jobs { is_first_chance(plan, jobs[..i], job.worker, job.start) }
}

pub spec fn is_first_chance(plan: Plan, jobs: [Job], worker: Int, start: Int) -> Bool {
  start >= 0
    and can_start(plan, jobs, worker, start)
    and every minute in 0..start { not can_start(plan, jobs, worker, minute) }
}

// Whoever has chores left needs one that was never started, or equipment that the family lacks.
pub spec fn can_go_no_further(jobs: [Job], plan: Plan) -> Bool {
  every worker in 0..plan.workers.size {
    if upcoming(plan, jobs, worker) is some(chore) {
      (any id in chore.after {
        every job in jobs { job.chore.id != id }
      }) or any kind in chore.needs { plan.count_of(kind) == 0 }
    }
  }
}

// The worker's hands are free, and their next chore has its earlier chores and its equipment.
pub spec fn can_start(plan: Plan, jobs: [Job], worker: Int, minute: Int) -> Bool {
  upcoming(plan, jobs, worker) is some(chore)
    and every job in jobs { job.worker != worker or job.hands_on_until() <= minute }
    and every id in chore.after { is_done(jobs, id, minute) }
    and every kind in chore.needs { not is_used_up(plan, jobs, kind, minute) }
}

pub spec fn upcoming(plan: Plan, jobs: [Job], worker: Int) -> Chore? {
  plan.workers.get(worker)?.chores.get(jobs.count(it => it.worker == worker))
}

pub spec fn is_done(jobs: [Job], id: Int, minute: Int) -> Bool {
  any job in jobs { job.chore.id == id and job.end <= minute }
}

pub spec fn is_used_up(plan: Plan, jobs: [Job], kind: Int, minute: Int) -> Bool {
  jobs.count(it => is_using(it, kind, minute)) >= plan.count_of(kind)
}

pub spec fn is_using(job: Job, kind: Int, minute: Int) -> Bool {
  job.start <= minute < job.end and job.chore.needs.has(kind)
}

pub spec fn is_all_done(jobs: [Job], plan: Plan) -> Bool {
  every worker in 0..plan.workers.size { upcoming(plan, jobs, worker) is none }
}

pub spec fn chore_count(plan: Plan) -> Int { plan.workers.sum(it => it.chores.size) }

spec fn nobody_can_start(plan: Plan, jobs: [Job], minute: Int) -> Bool {
  every worker in 0..plan.workers.size { not can_start(plan, jobs, worker, minute) }
}

spec fn is_quiet_between(jobs: [Job], now: Int, next: Int) -> Bool {
  every job in jobs {
    not (now < job.end < next) and not (now < job.hands_on_until() < next)
  }
}

spec fn is_prompt_until(jobs: [Job], plan: Plan, now: Int) -> Bool {
  starts_promptly(jobs, plan) and every minute in 0..now { nobody_can_start(plan, jobs, minute) }
}
