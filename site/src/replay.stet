// Runs through an attempt minute by minute, and says what everyone is doing and what's cooking.
import icons { Icon }
import ../../src/attempts { Report }
import ./faces { Face }
import ./story

// However long the day is, a replay has at most this many steps, and takes about this long.
const max_steps = 240
const replay_time = 16s

pub view ReplayControls(report: Report, edit minute: Int) {
  live end = story.last_minute(report)
  var is_running = @minute == 0

  task advance {
    run while @is_running

    step = @end.ceil_div(max_steps)
    while @minute < @end {
      await sleep(replay_time * step / @end)
      @minute = min(@minute + step, @end)
    }

    @is_running = false
  }

  fn toggle() {
    if @minute == @end { @minute = 0 }
    @is_running = not @is_running
  }

  <div class="replay" data-never-store="">
    <button disabled={@end == 0} on.click={toggle()}>
      if @is_running {
        <Icon name={icons.pause}/> "Pause"
      } else {
        <Icon name={icons.play}/> "Replay"
      }
    </button>
    <input
      type="range"
      aria-label="Time of day"
      min="0"
      max={@end}
      value={edit @minute}
      on.input={@is_running = false}
    />
    <strong>{story.clock(report, @minute)}</strong>
  </div>
}

pub view Snapshot(report: Report, minute: Int) {
  <ul class="snapshot">
    for worker in 0..report.plan.workers.size key worker {
      <Doing report={report} worker={worker} minute={minute}/>
    }
  </ul>
}

view Doing(report: Report, worker: Int, minute: Int) {
  live person = report.plan.workers[worker]
  live stretches = story.day_of(report, worker)
  live current = @stretches.first_where(it => it.start <= minute < it.end)

  <li class="color-{@person.color}" class.busy={@current?.activity == :works}>
    <Face name={@person.name} color={@person.color}/>
    <div>
      <strong>{@person.name}</strong>
      <small>{@current?.sentence else "Rests in the shade"}</small>
      for stretch in @stretches if stretch.cooking is some((left, done)) and left <= minute < done {
        <small class="cooking">
          "“{stretch.label}” is cooking until {story.clock(report, done)}"
        </small>
      }
    </div>
  </li>
}
