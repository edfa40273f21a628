// Playing the lists, and looking back at each attempt.
import calls
import time
import server/backend { Now, User }
import server/private_rows { Private }
import /share/plan { Circle, Job, Link, Plan, Wait, Worker }
import /share/recipe { Chore, Recipe }
import /share/score { is_unbeatable }
import ./access
import ./access { Viewer }
import ./game/circles
import ./game/floor
import ./game/schedule
import ./game/scoring
import ./game/scoring { Puzzle }
import ./game/waits
import ./state { Attempt, State }

const max_attempts = 200

// The lists as they stand now.
fn current_plan(db: State, viewer: Viewer) -> Plan {
  claim if succeeds { db.are_the_lists(viewer.day_id, result.workers) }

  day = viewer.day(db)
  workers = viewer.seats(db).map(((id, seat)) => Worker {
    id,
    name: seat.name,
    color: seat.color,
    chores: chores_of(db, viewer, day.recipe, id),
  })

  Plan { equipment: day.recipe.equipment, workers }
}

fn chores_of(db: State, viewer: Viewer, recipe: Recipe, user_id: Str) -> List<Chore> {
  claim db.is_list_of(viewer.day_id, user_id, result.map(it => it.id))

  viewer.list_of(db, user_id)
    .map(id => recipe.chore(id) else panic("a list holds only chores that exist"))
}

// Returns the attempt's number. The same lists always play out in the same way, so they're only
// saved once, even if two people press together. A new name makes a new attempt, for the sheets.
export mutation play_lists(user: User, now: Now, edit db: State, day_id: Text) -> Int {
  viewer = access.viewer(db, user, day_id)
  lists = current_plan(db, viewer)
  check_all_claimed(db, viewer)

  earlier = viewer.attempts(db)
  if earlier.find_where(it => it.plan == lists) is some(at) { return at + 1 }
  if earlier.size >= max_attempts {
    fail calls.invalid("A day holds {max_attempts} attempts. Start a new day from these chores.")
  }

  attempt = Attempt {
    jobs: schedule.play(lists),
    plan: lists,
    played_by: viewer.seat.name,
    played_at: now,
  }

  number = earlier.size + 1
  db.attempts.insert((day_id, number), Private(day_id, attempt))
  number
}

fn check_all_claimed(db: State, viewer: Viewer) {
  day = viewer.day(db)
  if day.recipe.chores.is_empty() { fail calls.invalid("There are no chores to play yet.") }
  if day.recipe.chores.first_where(it => viewer.owner_of(db, it.id) is none) is some(chore) {
    fail calls.invalid("Nobody has claimed “{chore.name}” yet.")
  }
}

// `finish` is none if the lists got stuck. An attempt `counts` while the chores are as they were,
// and the day has as many people as had chores in it. If only the head count rules it out,
// `people_needed` is how many that is.
pub data Score {
  key number: Int,
  finish: Int?,
  counts: Bool,
  people_needed: Int?,
  played_by: Text,
  played_at: Moment,
}

// `current` is the attempt that has the lists as they stand, if they've been played. No lists can
// finish sooner than `floor`.
pub data Scoreboard { scores: List<Score>, best: Score?, current: Int?, floor: Int }

// How the attempts stand in a day that has these chores and this many people.
fn scores_for(puzzle: Puzzle, head_count: Int, attempts: [Attempt]) -> List<Score> {
  List.filled_by(attempts.size, i => {
    lists = attempts[i].plan
    has_same_chores = Puzzle(lists.recipe()) == puzzle
    hands = lists.workers.count(it => not it.chores.is_empty())
    Score {
      number: i + 1,
      finish: scoring.finish(lists, attempts[i].jobs),
      counts: has_same_chores and hands <= head_count,
      people_needed: if has_same_chores and hands > head_count { some(hands) } else { none },
      played_by: attempts[i].played_by,
      played_at: attempts[i].played_at,
    }
  })
}

// A tie doesn't beat the earlier attempt.
fn best_of(scores: [Score]) -> Score? {
  claim (result is none) == not scores.any(it => it.counts and it.finish is not none)
  claim if result is some(best) {
    scores.has(best) and best.counts and best.finish is some(least) and every other in scores {
      if other.counts and other.finish is some(end) { least <= end }
    }
  }

  claim if result is some(best) {
    scores.first_where(it => it.counts and it.finish == best.finish) == best
  }

  scores.filter(it => it.counts and it.finish is not none).min_by(it => it.finish else 0)
}

export query scoreboard(user: User, db: State, day_id: Text) -> Scoreboard {
  viewer = access.viewer(db, user, day_id)
  (attempts, lists) = (viewer.attempts(db), current_plan(db, viewer))
  day = viewer.day(db)
  scores = scores_for(Puzzle(day.recipe), lists.workers.size, attempts)
  current = attempts.find_where(it => it.plan == lists).map(at => at + 1)
  Scoreboard {
    best: best_of(scores),
    scores,
    current,
    floor: floor.minutes(day.recipe, lists.workers.size),
  }
}

// `to_beat` is the best finish that counted when this attempt was played, and `me` is the user's
// position in its plan. It `is_unbeatable` while it counts, and no lists can go below it.
pub data Report {
  score: Score,
  to_beat: Int?,
  is_unbeatable: Bool,
  me: Int?,
  starts: time.TimeOfDay,
  plan: Plan,
  jobs: List<Job>,
  waits: List<Wait>,
  chain: List<Link>,
  circles: List<Circle>,
}

export query report(user: User, db: State, day_id: Text, number: Int) -> Report {
  viewer = access.viewer(db, user, day_id)
  (day, attempts) = (viewer.day(db), viewer.attempts(db))
  attempt = viewer.attempt(db, number)
  head_count = db.seats.count_under(day_id)
  score = copy scores_for(Puzzle(day.recipe), head_count, attempts)[number - 1]

  // A plan has everyone who was in the day, even if they had no chores.
  earlier =
    scores_for(Puzzle(attempt.plan.recipe()), attempt.plan.workers.size, attempts[..number - 1])
  stretches = waits.find(attempt.plan, attempt.jobs)
  Report {
    to_beat: best_of(earlier)?.finish,
    is_unbeatable: score.counts
      and is_unbeatable(score.finish, floor.minutes(day.recipe, head_count)),
    me: attempt.plan.workers.find_where(it => it.id == user.id),
    starts: day.details.starts,
    plan: attempt.plan,
    jobs: attempt.jobs,
    chain: if score.finish is none { [] } else { waits.chain(attempt.jobs, stretches) },
    circles: circles.find(attempt.plan, attempt.jobs),
    waits: stretches,
    score,
  }
}
