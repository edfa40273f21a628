// Each person's day by the clock, to read or to print for the real thing.
import icons { Icon }
import widgets/tabs
import ../../src/attempts { Report }
import ./story

// The screen shows one sheet at a time, and a printout has them all.
pub view RunSheets(report: Report, children: view()) {
  var selected = report.me else 0
  live workers = List.filled_by(report.plan.workers.size, i => Int(i))

  <div class="card stack sheets">
    <div class="row screen-only">
      <h2>"By the clock"</h2>
      <button class="ghost small end" on.click={Window.print()}>
        <Icon name={icons.printer}/>"Print everyone's"
      </button>
    </div>
    <tabs.Tabs
      id="sheets"
      class="screen-only"
      aria-label="Whose day"
      items={@workers}
      selected={@selected}
      on.select={@selected = value}
    >
      view label(worker) { {report.plan.workers[worker].name} }
    </tabs.Tabs>
    <tabs.Panel id="sheets" class="panel">
      for worker in @workers key worker {
        <Sheet report={report} worker={worker} is_selected={worker == @selected}/>
      }
    </tabs.Panel>
    children()
  </div>
}

view Sheet(report: Report, worker: Int, is_selected: Bool) {
  live person = report.plan.workers[worker]

  <div class="sheet" class.selected={is_selected}>
    <h3>{@person.name}</h3>
    if @person.chores.is_empty() { <p class="muted">"No chores this time."</p> }
    <ul>
      for stretch in story.day_of(report, worker) {
        <li class.muted={stretch.activity is not :works}>
          <span class="number">{story.clock(report, stretch.start)}</span>
          <span>
            {stretch.sentence}
            if stretch.cooking is some((_, done)) {
              <small>"Then it cooks by itself, and is done at {story.clock(report, done)}."</small>
            }
          </span>
          if stretch.activity is not :stuck {
            <span class="number">"{stretch.end - stretch.start} min"</span>
          }
        </li>
      }
    </ul>
  </div>
}
