// Draws an attempt, with a lane for each person, each chore that cooks and each piece of equipment.
import markup
import page
import ../../share/plan { Piece }
import ../../share/recipe { Equipment }
import ../../src/attempts { Report }
import ./faces { Face }
import ./replay { ReplayControls, Snapshot }
import ./story
import ./story { Stretch }
import ./words

const pixels_behind_replay = 170.0

pub view Timeline(report: Report, replays_at_once: Bool = false) {
  var minute = if replays_at_once { 0 } else { story.last_minute(report) }
  var zoom = 1
  var is_chain_only = false
  live span = story.span(report)
  live is_replaying = @minute < story.last_minute(report)

  // At a zoom of 0, the whole day fits on a phone, which has room for a third as many ticks.
  live step = tick_step(if @zoom == 0 { @span * 3 } else { @span / @zoom })

  task keep_replay_in_view {
    run while @is_replaying
    restart on @minute

    track = page.rect("#timeline .track") else return
    left = track.width * percent(@minute, @span) / 100.0 - pixels_behind_replay
    Window.scroll("timeline", left.to_int_clamped(0, 100_000), 0)
  }

  <div class="row">
    <h2>"Who worked, and who waited"</h2>
    <div class="row end controls" data-never-store="">
      if not report.chain.is_empty() {
        <label>
          <input type="checkbox" role="switch" checked={edit @is_chain_only}/>"Pick out the chain"
        </label>
      }
      <label class="zoom">"Zoom" <input type="range" min="0" max="8" value={edit @zoom}/></label>
    </div>
  </div>
  <ReplayControls report={report} minute={edit @minute}/>
  <div id="timeline" class="scroller" tabindex="0" role="group" aria-label="Timeline">
    <div
      class="lanes"
      class.overview={@zoom == 0}
      class.chain-only={@is_chain_only}
      style.min-width="{@zoom * 62}rem"
    >
      <div class="lane axis" aria-hidden="true">
        <div class="who"></div>
        <div class="track">
          for i in 0..@span.ceil_div(@step) key i {
            <div class="tick" style.width="{percent(min(@step, @span - i * @step), @span)}%">
              <span>{story.clock(report, i * @step)}</span>
            </div>
          }
        </div>
      </div>
      for worker in 0..report.plan.workers.size key worker {
        <PersonLane report={report} worker={worker}/>
        for at, job in report.jobs if job.worker == worker and job.chore.cooks() key at {
          <CookingLane report={report} at={at}/>
        }
      }
      <hr/>
      for kind in report.plan.equipment {
        for number in 0..kind.count key number {
          <PieceLane report={report} kind={kind} number={number}/>
        }
      }
      if @is_replaying {
        <div class="veil"><div style.left="{percent(@minute, @span)}%"></div></div>
      }
    </div>
  </div>

  // This stays once a stuck attempt's replay has stopped, to say who is stuck.
  if @minute < @span { <Snapshot report={report} minute={@minute}/> }
  <ul class="row legend">
    <li><i class="works color-1"></i>"Working"</li>
    if report.jobs.any(it => it.chore.cooks()) {
      <li><i class="cooks color-1"></i>"Cooking by itself"</li>
    }
    if not report.chain.is_empty() {
      <li><i class="works on-chain color-1"></i>"On the chain"</li>
    }
    <li><i class="queues"></i>"Waiting for equipment"</li>
    <li><i class="waits"></i>"Waiting for an earlier chore"</li>
  </ul>
}

view PersonLane(report: Report, worker: Int) {
  live person = report.plan.workers[worker]
  live waited = story.minutes_of(report.waits.filter(it => report.jobs[it.job].worker == worker))

  <div class="lane person">
    <div class="who">
      <Face name={@person.name} color={@person.color}/>
      <div>
        <strong>{@person.name}</strong>
        if @person.chores.is_empty() {
          <small>"has no chores"</small>
        } else if @waited > 0 {
          <small>"waited {words.length(@waited)}"</small>
        }
      </div>
    </div>
    <Track report={report} stretches={story.day_of(report, worker)}/>
  </div>
}

// Its name and time are beside the track, since a block may be too short for them or scrolled away.
view CookingLane(report: Report, at: Int) {
  live stretch = story.left_to_cook(report, at)

  <div class="lane pot color-{@stretch.color}">
    <div class="who">
      <div>
        {report.jobs[at].chore.name}
        <small>"done {story.clock(report, @stretch.end)}"</small>
      </div>
    </div>
    <Track report={report} stretches={[@stretch]}/>
  </div>
}

view PieceLane(report: Report, kind: Equipment, number: Int) {
  live stretches = uses_of(report, Piece { kind: kind.id, number })

  if not @stretches.is_empty() {
    <div class="lane piece">
      <div class="who">
        <span>
          if kind.count == 1 { {kind.name} } else { "{kind.name} {number + 1}" }
        </span>
      </div>
      <Track report={report} stretches={@stretches}/>
    </div>
  }
}

fn uses_of(report: Report, piece: Piece) -> List<Stretch> {
  var stretches = List<Stretch>()
  for at, job in report.jobs {
    if job.pieces.has(piece) {
      stretches.push(story.part_of(report, at, job.start, job.end))
    }
  }

  stretches
}

view Track(report: Report, stretches: [Stretch]) {
  live span = story.span(report)

  <div class="track">
    for stretch in stretches {
      told = describe(report, stretch)
      <div
        class="block {stretch.activity.name} color-{stretch.color}"
        class.on-chain={stretch.link is not none}
        style.left="{percent(stretch.start, @span)}%"
        style.width="{percent(stretch.end - stretch.start, @span)}%"
        role="img"
        aria-label={told}
        data-tip={markup.attribute_text(told)}
      >
        if stretch.cooking is some((left, _)) and stretch.start < left < stretch.end {
          <i
            class="cooks"
            style.left="{percent(left - stretch.start, stretch.end - stretch.start)}%"
          ></i>
        }
        <span>{stretch.label}</span>
        if stretch.link is some(link) { <b>"{link}"</b> }
      </div>
    }
  </div>
}

fn describe(report: Report, stretch: Stretch) -> Text {
  if stretch.activity is :stuck { return stretch.sentence }
  "{stretch.sentence}, {story.clock(report, stretch.start)} to {story.clock(report, stretch.end)}"
}

fn percent(minutes: Int, span: Int) -> F64 { F64(minutes * 100) / F64(span) }

// A round number of minutes that puts up to ten ticks in view.
fn tick_step(minutes_in_view: Int) -> Int {
  steps = [1, 5, 10, 15, 30, 60, 120, 240, 720, 1440]
  steps.first_where(step => step * 10 >= minutes_in_view) else 2880
}
