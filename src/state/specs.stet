// What's proved of the saved rows. These never run, and are kept apart from the code that they
// judge, even where they look like it.
part of state

// ## Every day's people

pub proof fn new_state_has_sound_families() { claim State {}.has_sound_families() }

spec fn State.has_sound_families(self) -> Bool {
  @seats_are_in_days() and @relatives_differ() and @days_have_organizers()
}

// There are 12 colors, and no two people share one, so a day has at most 12 people.
spec fn State.seats_are_in_days(self) -> Bool {
  every key: (Text, Text) {
    if @seats.row(key) is some(seat) { 0 <= seat.color < 12 and @days.row(key.0) is not none }
  }
}

spec fn State.relatives_differ(self) -> Bool {
  every a: (Text, Text) {
    every b: (Text, Text) {
      if a.0 == b.0 and a.1 != b.1 and @seats.row(a) is some(one) and @seats.row(b) is some(other) {
        one.color != other.color
          and naming.are_told_apart(one.name, other.name)
          and not (one.is_organizer and other.is_organizer)
      }
    }
  }
}

spec fn State.days_have_organizers(self) -> Bool {
  every day_id: Text {
    if @days.row(day_id) is not none {
      any user_id: Text { @seats.row((day_id, user_id))?.is_organizer == true }
    }
  }
}

// ## An attempt's lists

// There's a worker for each person in the day, and no others.
pub spec fn State.are_the_lists(self, day_id: Str, workers: [Worker]) -> Bool {
  workers.size == @seats.count_in(:under(day_id))
    and (every worker in workers { @is_true_worker(day_id, worker) })
    and every user_id: Text {
      if @seats.row((day_id, user_id)) is not none {
        any worker in workers { worker.id == user_id }
      }
    }
}

pub spec fn State.is_true_worker(self, day_id: Str, worker: Worker) -> Bool {
  @seats.row((day_id, worker.id)) is some(seat)
    and seat.name == worker.name
    and seat.color == worker.color
    and @is_list_of(day_id, worker.id, worker.chores.map(it => it.id))
}

pub spec fn State.is_list_of(self, day_id: Str, user_id: Str, chore_ids: [Int]) -> Bool {
  @follows_list(day_id, user_id, chore_ids) and every id: Int {
    chore_ids.has(id) or @claims.row((day_id, id))?.user_id != user_id
  }
}

// These chores are all on the user's saved list, and in its order.
pub spec fn State.follows_list(self, day_id: Str, user_id: Str, chore_ids: [Int]) -> Bool {
  every i, id in chore_ids {
    @claims.row((day_id, id))?.user_id == user_id and every j in 0..i {
      @position_of(day_id, chore_ids[j]) <= @position_of(day_id, id)
    }
  }
}

pub spec fn State.position_of(self, day_id: Str, chore_id: Int) -> Int {
  @claims.row((day_id, chore_id))?.position else 0
}
