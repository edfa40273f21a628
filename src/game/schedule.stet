// Plays everyone's lists together.
import /share/plan { Job, Piece, Plan }
import /share/recipe { Chore }

// Returns the jobs in the order that they start. It stops when nobody is working and nobody can
// start, so if people are waiting on each other in a circle, some chores have no job.
pub fn play(plan: Plan) -> List<Job> {
  claim has_no_clash(result)
  claim every job in result { is_done_properly(job, plan, result) }
  claim follows_the_lists(result, plan)

  var jobs = List<Job>(), now = 0
  loop {
    for worker in queue(plan, jobs) { start_if_able(plan, edit jobs, worker, now) }

    now = jobs.map(it => it.end).filter(end => end > now).min() else return jobs
  }
}

// The workers who have chores left, in the order that they get their pick of the equipment. Whoever
// has been ready longest goes first, and a tie goes to the chore that was listed first.
fn queue(plan: Plan, jobs: [Job]) -> List<Int> {
  var turns = List<(Int, Int, Int)>()
  for worker in 0..plan.workers.size {
    chore = next_chore(plan, jobs, worker) else continue
    awaited = jobs.filter(it => it.worker == worker or chore.after.has(it.chore.id))
    turns.push((awaited.map(it => it.end).max() else 0, chore.id, worker))
  }

  turns.sorted().map(((_, _, worker)) => worker)
}

pub fn next_chore(plan: Plan, jobs: [Job], worker: Int) -> Chore? {
  plan.workers[worker].chores.get(jobs.count(it => it.worker == worker))
}

fn start_if_able(plan: Plan, edit jobs: List<Job>, worker: Int, now: Int) {
  proved require is_sound(jobs, plan, now)
  claim is_sound(jobs, plan, now)

  if jobs.any(it => it.worker == worker and it.end > now) { return }
  chore = next_chore(plan, jobs, worker) else return
  if not chore.after.all(id => jobs.any(it => it.chore.id == id and it.end <= now)) { return }
  pieces = free_pieces(plan, jobs, chore.needs, now) else return
  jobs.push(Job { worker, pieces, start: now, end: now + chore.minutes, chore })
}

fn free_pieces(plan: Plan, jobs: [Job], kinds: [Int], now: Int) -> List<Piece>? {
  claim if result is some(found) {
    found.map(it => it.kind) == kinds
      and every piece in found { is_real(piece, plan) and is_free(piece, jobs, now) }
  }

  var pieces = List<Piece>()
  for kind in kinds { pieces.push(try free_piece(plan, jobs, kind, now)) }
  pieces
}

fn free_piece(plan: Plan, jobs: [Job], kind: Int, now: Int) -> Piece? {
  claim if result is some(found) {
    found.kind == kind and is_real(found, plan) and is_free(found, jobs, now)
  }

  for number in 0..plan.count_of(kind) {
    piece = Piece { kind, number }
    if is_free(piece, jobs, now) { return piece }
  }

  none
}

fn is_free(piece: Piece, jobs: [Job], now: Int) -> Bool {
  not jobs.any(it => it.end > now and it.pieces.has(piece))
}

// ## What's proved

spec fn is_sound(jobs: [Job], plan: Plan, now: Int) -> Bool {
  has_no_clash(jobs)
    and follows_the_lists(jobs, plan)
    and every job in jobs { job.start <= now and is_done_properly(job, plan, jobs) }
}

// Two jobs that overlap have different people, and share no piece of equipment.
spec fn has_no_clash(jobs: [Job]) -> Bool {
  every i, a in jobs {
    every j, b in jobs {
      if i != j and a.start < b.end and b.start < a.end {
        a.worker != b.worker and every piece in a.pieces { not b.pieces.has(piece) }
      }
    }
  }
}

// A job takes its chore's minutes, has a real piece of each kind that it needs, and starts only
// when its earlier chores are over.
spec fn is_done_properly(job: Job, plan: Plan, jobs: [Job]) -> Bool {
  job.end - job.start == job.chore.minutes
    and job.pieces.map(it => it.kind) == job.chore.needs
    and every piece in job.pieces { is_real(piece, plan) }
    and every id in job.chore.after {
      any earlier in jobs { earlier.chore.id == id and earlier.end <= job.start }
    }
}

spec fn is_real(piece: Piece, plan: Plan) -> Bool {
  any kind in plan.equipment { kind.id == piece.kind and 0 <= piece.number < kind.count }
}

// The jobs are in order of time, and each is the next chore on its worker's list.
spec fn follows_the_lists(jobs: [Job], plan: Plan) -> Bool {
  every i, job in jobs {
    done_before = jobs[..i].count(it => it.worker == job.worker)
    plan.workers.get(job.worker)?.chores.get(done_before) == job.chore
      and every earlier in jobs[..i] { earlier.start <= job.start }
  }
}
