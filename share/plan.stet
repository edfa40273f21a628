// A plan is everyone's lists at one moment, and jobs are what comes of playing it. Times are in
// minutes from the start of the day, and a worker is known by their position in the plan.
import ./recipe { Chore, Equipment, Recipe }

pub data Worker { key id: Text, name: Text, color: Int, chores: List<Chore> }

pub data Plan { equipment: List<Equipment>, workers: List<Worker> }

// One pot or one burner. Those of a kind are numbered from 0.
pub data Piece { kind: Int, number: Int }

// A chore as it was done. It has its pieces until its `end`, but its worker may be free sooner.
pub data Job { worker: Int, chore: Chore, pieces: List<Piece>, start: Int, end: Int }

pub fn Job.hands_free(self) -> Int {
  claim result == @hands_on_until()

  @start + @chore.work()
}

pub spec fn Job.hands_on_until(self) -> Int { @start + (@chore.hands_on else @chore.minutes) }

// The recipe that these lists share out.
pub fn Plan.recipe(self) -> Recipe {
  chores = @workers.flat_map(it => copy it.chores).sorted_by(it => it.id)
  Recipe { equipment: @equipment, chores }
}

pub fn Plan.count_of(self, kind: Int) -> Int {
  claim if result == 0 {
    every listed in @equipment { listed.id != kind }
  } else {
    any listed in @equipment { listed.id == kind and listed.count == result }
  }

  @equipment.first_where(it => it.id == kind)?.count else 0
}

pub spec fn Plan.lists_nothing_twice(self) -> Bool {
  every a, one in @workers {
    every b, other in @workers {
      every i, chore in one.chores {
        every j, twin in other.chores { chore.id != twin.id or (a == b and i == j) }
      }
    }
  }
}

pub spec fn Plan.has_all_it_needs(self) -> Bool {
  every worker in @workers {
    every chore in worker.chores {
      (every kind in chore.needs { @count_of(kind) > 0 }) and every id in chore.after {
        any other in @workers { other.chores.any(it => it.id == id) }
      }
    }
  }
}

// A stretch for which someone couldn't start `job`, until `blocker` ended. Those are positions in
// the list of jobs. If `equipment` is none, the blocker is one of the job's earlier chores.
pub data Wait { job: Int, blocker: Int, equipment: Int?, start: Int, end: Int }

// Why a job on the chain started just when the link before it ended.
pub type Cause = start_of_day | own_list | earlier_chore | equipment(kind: Int)

// A link ends when its job does, or when the hands come free if the next one only needed those.
pub data Link { job: Int, cause: Cause, end: Int }

// One step round a circle: `worker` can't start `chore` until `owner` has done `awaited`.
pub data Holdup { worker: Int, chore: Text, owner: Int, awaited: Text }

pub data Circle { holdups: List<Holdup> }
