// Turns an attempt into what each person did, for the timeline and the views around it.
import ../../share/plan { Wait }
import ../../src/attempts { Report }
import ./words

// Someone `queues` for equipment, and `waits` for an earlier chore. A chore `cooks` without them.
pub type Activity = works | cooks | queues | waits | stuck

// `label` is short enough for the timeline, and `sentence` says it in full. `color` is that of the
// person, and `link` is the stretch's number on the chain. If its chore cooks by itself, `cooking`
// has the minutes at which that starts and ends.
pub data Stretch {
  key start: Int,
  end: Int,
  activity: Activity,
  label: Text,
  sentence: Text,
  color: Int,
  link: Int? = none,
  cooking: (Int, Int)? = none,
}

// When the last chore is done, even if the lists got stuck.
pub fn last_minute(report: Report) -> Int { report.jobs.map(it => it.end).max() else 0 }

// How many minutes are drawn. An attempt that got stuck has some extra, to show who was stuck.
pub fn span(report: Report) -> Int {
  last_end = last_minute(report)
  report.score.finish else (last_end + max(10, last_end / 4))
}

pub fn clock(report: Report, minute: Int) -> Text { words.clock(report.starts, minute) }

pub fn day_of(report: Report, worker: Int) -> List<Stretch> {
  var stretches = List<Stretch>()
  for at, job in report.jobs {
    if job.worker != worker { continue }
    for wait in report.waits.filter(it => it.job == at) { stretches.push(waiting(report, wait)) }
    stretches.push(part_of(report, at, job.start, job.hands_free()))
  }

  person = report.plan.workers[worker]
  if person.chores.get(report.jobs.count(it => it.worker == worker)) is some(chore) {
    start = stretches.last()?.end else 0
    sentence = "Can't start “{chore.name}”"
    stretches.push(Stretch {
      start,
      end: span(report),
      activity: :stuck,
      label: sentence,
      sentence,
      color: person.color,
    })
  }

  stretches
}

pub fn left_to_cook(report: Report, at: Int) -> Stretch {
  job = report.jobs[at]
  owner = report.plan.workers[job.worker].name
  Stretch {
    ..part_of(report, at, job.hands_free(), job.end),
    activity: :cooks,
    label: "Cooking ({owner})",
    sentence: "{owner}'s “{job.chore.name}” cooks by itself",
  }
}

// Some of a job's minutes. They're on the chain if its link lasts for all of them.
pub fn part_of(report: Report, at: Int, start: Int, end: Int) -> Stretch {
  job = report.jobs[at]
  Stretch {
    start,
    end,
    activity: :works,
    label: job.chore.name,
    sentence: job.chore.name,
    color: report.plan.workers[job.worker].color,
    link: report.chain
      .find_where(it => it.job == at and it.end >= end)
      .map(position => position + 1),
    cooking: if job.chore.cooks() { some((job.hands_free(), job.end)) } else { none },
  }
}

fn waiting(report: Report, wait: Wait) -> Stretch {
  blocker = report.jobs[wait.blocker]
  holder = report.plan.workers[blocker.worker].name
  awaited = blocker.chore.name

  // The holder of a chore that cooks has walked away, and may be the one who is waiting.
  (activity, label, sentence) = match wait.equipment {
    some(kind) if blocker.chore.cooks() => (
      Activity.queues,
      "{equipment_name(report, kind)} ({awaited})",
      "Waits for {one_of(report, kind)}, until “{awaited}” is done",
    )
    none if blocker.chore.cooks() =>
      (Activity.waits, Text(awaited), "Waits for “{awaited}” to be done")
    some(kind) => (
      Activity.queues,
      equipment_name(report, kind),
      "Waits for {one_of(report, kind)}, behind {holder}",
    )
    none => (Activity.waits, copy holder, "Waits for {holder} to finish “{awaited}”")
  }

  color = report.plan.workers[report.jobs[wait.job].worker].color
  Stretch {
    start: wait.start,
    end: wait.end,
    activity,
    label: "Waits for {label}",
    sentence,
    color,
  }
}

pub fn equipment_name(report: Report, kind: Int) -> Text {
  report.plan.equipment.first_where(it => it.id == kind)?.name
    else panic("a plan has what its chores need")
}

pub fn one_of(report: Report, kind: Int) -> Text {
  name = equipment_name(report, kind)
  if report.plan.count_of(kind) == 1 { "the {name}" } else { "a free {name}" }
}

pub fn minutes_of(waits: [Wait]) -> Int { waits.sum(it => it.end - it.start) }
