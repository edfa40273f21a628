// Works out who stood waiting for what, and which waits set the finishing time.
import /share/plan { Cause, Job, Link, Plan, Wait }

pub fn find(plan: Plan, jobs: [Job]) -> List<Wait> {
  var waits = List<Wait>()
  for at, job in jobs {
    var now = previous_job(jobs, at).map(previous => jobs[previous].end) else 0
    while now < job.start {
      wait = for_earlier_chore(jobs, at, now)
        else for_equipment(plan, jobs, at, now)
        else panic("nobody stands idle when they could start")
      now = wait.end
      waits.push(wait)
    }
  }

  waits
}

fn previous_job(jobs: [Job], at: Int) -> Int? {
  jobs[..at].find_last_where(it => it.worker == jobs[at].worker)
}

fn positions_where(jobs: [Job], is_wanted: fn(Job) -> Bool) -> List<Int> {
  List.filled_by(jobs.size, i => Int(i)).filter(i => is_wanted(jobs[i]))
}

// Of several earlier chores, this blames the last to finish.
fn for_earlier_chore(jobs: [Job], at: Int, now: Int) -> Wait? {
  unfinished = positions_where(jobs, it => it.end > now and jobs[at].chore.after.has(it.chore.id))
  blocker = try unfinished.max_by(i => jobs[i].end)
  Wait { job: at, blocker, equipment: none, start: now, end: jobs[blocker].end }
}

// Of several kinds that are all in use, this blames the last to have a piece come free.
fn for_equipment(plan: Plan, jobs: [Job], at: Int, now: Int) -> Wait? {
  waits = jobs[at].chore.needs.filter_map(kind => {
    users = positions_where(jobs, it => it.start <= now < it.end and it.chore.needs.has(kind))
    if users.size < plan.count_of(kind) { return none }
    blocker = try users.min_by(i => jobs[i].end)
    some(Wait { job: at, blocker, equipment: kind, start: now, end: jobs[blocker].end })
  })

  waits.max_by(it => it.end)
}

// Goes back from the job that ended last, asking each time what let it start. The chain is returned
// in the order of the day.
pub fn chain(jobs: [Job], waits: [Wait]) -> List<Link> {
  var links = List<Link>()
  var next: Int? = positions_where(jobs, _ => true).max_by(i => jobs[i].end)
  while next is some(at) {
    last_wait = waits.last_where(it => it.job == at)
    next = last_wait?.blocker else previous_job(jobs, at)
    cause: Cause = match (last_wait?.equipment, next) {
      (some(kind), _) => :equipment(kind)
      (none, some(previous)) if jobs[at].chore.after.has(jobs[previous].chore.id) => :earlier_chore
      (none, some(_)) => :own_list
      (none, none) => :start_of_day
    }

    links.push(Link { job: at, cause })
  }

  links.reversed()
}
