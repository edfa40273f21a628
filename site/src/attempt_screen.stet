// One attempt: how it ended, its timeline, and why it took as long as it did.
import icons { Icon }
import locale
import router
import widgets/dialog
import widgets/toasts
import ../../src/attempts { Report }
import ../../src/lists
import ./chain { Chain }
import ./circle { CircleCard }
import ./day_layout { DayLayout }
import ./run_sheets { RunSheets }
import ./story
import ./timeline { Timeline }
import ./words

view AttemptScreen(
  day_id: Text,
  number: Int,
  watch: Bool = false,
) at "/days/{day_id}/attempts/{number}" in DayLayout {
  live report = await Server.attempts.report(day_id, number)

  <div class="banner">
    <hgroup>
      <small>"Attempt {number}, played by {@report.score.played_by}"</small>
      if @report.score.finish is some(finish) {
        <h2>"All done at {story.clock(@report, finish)}"</h2>
        <p>
          {verdict(finish, @report.to_beat)}
          if @report.to_beat is none and @report.score.counts and not @report.is_unbeatable {
            " Can you beat it?"
          }
        </p>
        if @report.is_unbeatable { <p>{words.unbeatable(finish)}</p> }
      } else {
        <h2>"The day ground to a halt"</h2>
        <p>"{@report.jobs.size} of {@report.plan.recipe().chores.size} chores got done."</p>
      }
    </hgroup>
    if @report.score.finish is some(finish) { <Figures report={@report} finish={finish}/> }
    <a class="button" href="/days/{day_id}">"Revise your list"</a>
  </div>
  if @report.score.people_needed is some(count) {
    <p class="alert warning">
      "This attempt needs {count} people, so it won't count until more join."
    </p>
  } else if not @report.score.counts {
    <p class="alert warning">
      "The chores or equipment have changed since, so this attempt no longer counts."
    </p>
  }
  for i, circle in @report.circles key i { <CircleCard plan={@report.plan} circle={circle}/> }
  <div class="card stack screen-only"><Timeline report={@report} replays_at_once={watch}/></div>
  <div class="halves">
    if not @report.chain.is_empty() { <Chain report={@report}/> }
    <RunSheets report={@report}>
      if @report.me is not none {
        <div class="screen-only">
          <button on.click={restore(day_id, number)}>
            <Icon name={icons.undo_2}/>"Put my list back as it was here"
          </button>
        </div>
      }
    </RunSheets>
  </div>
}

action restore(day_id: Text, number: Int) {
  skip if running

  detail = "It replaces the one that you have now. Everyone else's stays as it is."
  if not await dialog.confirm(
    "Go back to your list from attempt {number}?",
    detail: detail,
    accept: "Go back",
  ) {
    return
  }

  taken = await Server.lists.restore(day_id, number)
  if not taken.is_empty() {
    names = locale.list(taken.map(name => "“{name}”"))
    toasts.show(
      "Your list is back, except for {names}, which someone else has now.",
      kind: :warning,
      duration: 15s,
    )
  }

  router.push("/days/{day_id}")
}

fn verdict(finish: Int, to_beat: Int?) -> Text {
  best = to_beat else return "The first time on the board."
  if finish < best {
    "A new best, by {words.length(best - finish)}!"
  } else if finish == best {
    "That ties the best before it."
  } else {
    "That's {words.length(finish - best)} slower than the best before it."
  }
}

expect verdict(60, 60) == "That ties the best before it."
expect verdict(75, 60) == "That's 15 min slower than the best before it."

view Figures(report: Report, finish: Int) {
  <dl>
    <div><dt>"Start to finish"</dt><dd>{words.length(finish)}</dd></div>
    <div><dt>"Waiting, all told"</dt><dd>{words.length(story.minutes_of(report.waits))}</dd></div>
    if longest_queue(report) is some((name, minutes)) {
      <div><dt>"In line for the {name}"</dt><dd>{words.length(minutes)}</dd></div>
    }
  </dl>
}

// The equipment that people waited for most, and for how long in all.
fn longest_queue(report: Report) -> (Text, Int)? {
  queues = report.plan.equipment.map(kind => {
    (Text(kind.name), story.minutes_of(report.waits.filter(it => it.equipment == kind.id)))
  })

  queues.filter(((_, minutes)) => minutes > 0).max_by(((_, minutes)) => minutes)
}
