// Turns an attempt into what each person did, for the timeline and the views around it.
import ../../share/plan { Wait }
import ../../src/attempts { Report }
import ./words

// Someone `queues` for equipment, and `waits` for an earlier chore.
pub type Activity = works | queues | waits | stuck

// `label` is short enough for the timeline, and `sentence` says it in full. `color` is that of the
// person, and `link` is the stretch's number on the chain.
pub data Stretch {
  key start: Int,
  end: Int,
  activity: Activity,
  label: Text,
  sentence: Text,
  color: Int,
  link: Int? = none,
}

// How many minutes are drawn. An attempt that got stuck has some extra, to show who was stuck.
pub fn span(report: Report) -> Int {
  last_end = report.jobs.map(it => it.end).max() else 0
  report.score.finish else (last_end + max(10, last_end / 4))
}

pub fn clock(report: Report, minute: Int) -> Text { words.clock(report.starts, minute) }

pub fn day_of(report: Report, worker: Int) -> List<Stretch> {
  var stretches = List<Stretch>()
  for at, job in report.jobs {
    if job.worker != worker { continue }
    for wait in report.waits.filter(it => it.job == at) { stretches.push(waiting(report, wait)) }
    stretches.push(working(report, at))
  }

  person = report.plan.workers[worker]
  if person.chores.get(report.jobs.count(it => it.worker == worker)) is some(chore) {
    start = stretches.last()?.end else 0
    sentence = "Can't start “{chore.name}”"
    stretches.push(Stretch {
      start,
      end: span(report),
      activity: :stuck,
      label: sentence,
      sentence,
      color: person.color,
    })
  }

  stretches
}

pub fn working(report: Report, at: Int) -> Stretch {
  job = report.jobs[at]
  Stretch {
    start: job.start,
    end: job.end,
    activity: :works,
    label: job.chore.name,
    sentence: job.chore.name,
    color: report.plan.workers[job.worker].color,
    link: report.chain.find_where(it => it.job == at).map(position => position + 1),
  }
}

fn waiting(report: Report, wait: Wait) -> Stretch {
  blocker = report.jobs[wait.blocker]
  holder = report.plan.workers[blocker.worker].name
  (activity, label, sentence) = match wait.equipment {
    some(kind) => (
      Activity.queues,
      equipment_name(report, kind),
      "Waits for {one_of(report, kind)}, behind {holder}",
    )
    none => (Activity.waits, copy holder, "Waits for {holder} to finish “{blocker.chore.name}”")
  }

  color = report.plan.workers[report.jobs[wait.job].worker].color
  Stretch {
    start: wait.start,
    end: wait.end,
    activity,
    label: "Waits for {label}",
    sentence,
    color,
  }
}

pub fn equipment_name(report: Report, kind: Int) -> Text {
  report.plan.equipment.first_where(it => it.id == kind)?.name
    else panic("a plan has what its chores need")
}

pub fn one_of(report: Report, kind: Int) -> Text {
  name = equipment_name(report, kind)
  if report.plan.count_of(kind) == 1 { "the {name}" } else { "a free {name}" }
}

pub fn minutes_of(waits: [Wait]) -> Int { waits.sum(it => it.end - it.start) }
