// The chain of waits that set an attempt's finishing time.
import ../../share/plan { Cause }
import ../../src/attempts { Report }
import ./story
import ./words

pub view Chain(report: Report) {
  <div class="card stack chain screen-only">
    <hgroup>
      <h2>"The chain that set the finish"</h2>
      <p>
        "Each of these began the minute that the one before it ended. "
        if not report.chain.any(it => is_avoidable(it.cause)) {
          "Each one needs the last, so no lists could be quicker."
        } else if report.is_unbeatable {
          "No other lists could be quicker."
        } else {
          "To finish sooner, try breaking a marked link."
        }
      </p>
    </hgroup>
    <ol>
      for position, link in report.chain key link.job {
        job = report.jobs[link.job]
        person = report.plan.workers[job.worker]
        <li class="color-{person.color}">
          <div>
            <strong>"{person.name}: {job.chore.name}"</strong>
            <p class.avoidable={is_avoidable(link.cause) and not report.is_unbeatable}>
              {reason(report, position)}
            </p>
          </div>
          <small class="muted">
            "{story.clock(report, job.start)} to {story.clock(report, link.end)}"
          </small>
        </li>
      }
    </ol>
  </div>
}

table is_avoidable(cause: Cause) -> Bool {
  :own_list or :equipment(_)      => true
  :start_of_day or :earlier_chore => false
}

fn reason(report: Report, position: Int) -> Text {
  link = report.chain[position]
  previous = report.jobs[report.chain[max(position - 1, 0)].job]
  other = report.plan.workers[previous.worker].name
  match link.cause {
    :start_of_day => "Started first thing."
    :earlier_chore if previous.worker == report.jobs[link.job].worker =>
      "Has to come after “{previous.chore.name}”."
    :earlier_chore if previous.chore.cooks() =>
      "Couldn't start until “{previous.chore.name}” was done."
    :earlier_chore => "Couldn't start until {other} had finished “{previous.chore.name}”."
    :own_list => "Came next on {other}'s list."
    :equipment(kind) => {
      minutes =
        story.minutes_of(report.waits.filter(it => it.job == link.job and it.equipment == kind))
      awaited = if previous.chore.cooks() { "“{previous.chore.name}”" } else { other }
      "Stood {words.length(minutes)} waiting for {story.one_of(report, kind)}, until {awaited} was done."
    }
  }
}
