// How an attempt is scored, and which attempts can be compared.
import /share/plan { Job, Plan }
import /share/recipe { Recipe }
import ./schedule

// Returns none if the lists got stuck.
pub fn finish(plan: Plan, jobs: [Job]) -> Int? {
  claim (result is none) == (jobs.size < plan.workers.sum(it => it.chores.size) or jobs.is_empty())
  claim if result is some(end) {
    (every job in jobs { job.end <= end }) and any job in jobs { job.end == end }
  }

  // There's a finishing time just when everyone has reached the end of their list.
  claim if schedule.follows_the_lists(jobs, plan) and not jobs.is_empty() {
    (result is not none) == schedule.is_all_done(jobs, plan)
  } by {
    schedule.counting_tells_if_all_is_done(jobs, plan)
  }

  if jobs.size < plan.workers.sum(it => it.chores.size) { return none }
  jobs.map(it => it.end).max()
}

// The parts of a recipe that can affect the finishing time. Names and unused equipment can't.
pub type Puzzle { supplies: List<Supply>, tasks: List<Task> }

// A kind of equipment and a chore, without their names.
data Supply { id: Int, count: Int }
data Task { id: Int, minutes: Int, hands_on: Int, needs: List<Int>, after: List<Int> }

pub fn Puzzle.new(recipe: Recipe) -> Puzzle {
  needed = recipe.equipment.filter(kind => recipe.chores.any(it => it.needs.has(kind.id)))
  Puzzle {
    supplies: needed.map(kind => Supply { id: kind.id, count: kind.count }),
    tasks: recipe.chores.map(chore => Task {
      id: chore.id,
      minutes: chore.minutes,
      hands_on: chore.work(),
      needs: chore.needs,
      after: chore.after,
    }),
  }
}
