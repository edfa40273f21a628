// How the rows may change. `State.rules` asks each of these about every change. They check the
// mutations, so they don't borrow the tests or the limits that access.stet applies.
part of state

// ## Accounts

fn only_own_name(before: State, after: State, tx: saved_state.Tx) -> Bool {
  after.names.all_changes(before.names, (member_id, _, _) => member_id == tx.user_id)
    or tx.role >= Role.staff.rank()
}

// ## Days and their people

fn by_organizer(before: State, after: State, tx: saved_state.Tx) -> Bool {
  after.days.all_changes(before.days, (day_id, old_day, new_day) => {
    old_day is none
      or before.is_organizer(day_id, tx.user_id)
      or (new_day is none
        and tx.role >= Role.admin.rank()
        and before.has_disabled_organizer(day_id, tx.members))
  })
}

// Here and in `own_list`, a day that's deleted takes its rows along. `by_organizer` says who may.
fn own_seat(before: State, after: State, tx: saved_state.Tx) -> Bool {
  after.seats.all_changes(before.seats, (key, _, new_seat) => {
    key.1 == tx.user_id
      or (new_seat is none
        and (before.is_organizer(key.0, tx.user_id) or not after.days.has(key.0)))
  })
}

fn no_takeover(before: State, after: State) -> Bool {
  after.seats.all_changes(before.seats, (key, old_seat, new_seat) => {
    new_seat?.is_organizer != true or old_seat?.is_organizer == true or not before.days.has(key.0)
  })
}

// This isn't an invariant, since an earlier release let people start more. The 10 is meant to be
// independent of `access.max_days`, so that raising that by mistake fails the proof.
fn within_share(before: State, after: State) -> Bool {
  after.seats.all_changes(before.seats, (key, old_seat, new_seat) => {
    new_seat?.is_organizer != true
      or old_seat?.is_organizer == true
      or after.seats.count_by(it => it.organizer, key.1) <= 10
  })
}

fn State.is_organizer(self, day_id: Str, user_id: Str) -> Bool {
  @seats.get((day_id, user_id))?.is_organizer == true
}

fn State.has_disabled_organizer(self, day_id: Str, accounts: members.Members) -> Bool {
  claim result == any user_id: Text { @is_disabled_organizer(day_id, user_id, accounts) }

  @seats.all().under(day_id).keys().any(key => @is_disabled_organizer(day_id, key.1, accounts))
}

pub fn State.is_disabled_organizer(
  self,
  day_id: Str,
  user_id: Str,
  accounts: members.Members,
) -> Bool {
  @is_organizer(day_id, user_id) and accounts.get(user_id)?.disabled == true
}

// ## Names

// This isn't an invariant, since only a new name has to pass game/naming.stet's strict test.
fn new_names_are_clear(before: State, after: State) -> Bool {
  after.seats.all_changes(before.seats, (key, _, _) => {
    naming.first_unclear(before.nicknames(key.0), after.nicknames(key.0)) is none
  })
    and after.days.all_changes(before.days, (day_id, old_day, new_day) => {
      reader = private_rows.read_as(day_id)
      (was, now) = (old_day else return true, new_day else return true)
      was.read(reader) is some(saved)
        and now.read(reader) is some(revised)
        and naming.flaw_in_edit(saved.recipe, saved.deleted, revised.recipe) is none
    })
}

fn State.nicknames(self, day_id: Str) -> List<Text> {
  @seats.all().under(day_id).values().map(it => Text(it.name))
}

// ## Lists

fn own_list(before: State, after: State, tx: saved_state.Tx) -> Bool {
  after.claims.all_changes(before.claims, (key, old_claim, new_claim) => {
    was_mine_or_free = old_claim is none or old_claim?.user_id == tx.user_id
    match new_claim {
      some(placed) => placed.user_id == tx.user_id and was_mine_or_free
      none =>
        was_mine_or_free or before.is_organizer(key.0, tx.user_id) or not after.days.has(key.0)
    }
  })
}

fn kept_for_owner(before: State, after: State) -> Bool {
  after.places.all_changes(before.places, (key, was, now) => {
    kept = now else return true
    kept.by_user.all((user_id, _) => {
      was?.by_user.has(user_id) == true or before.claims.get(key)?.user_id == user_id
    })
  })
}

// ## Attempts

fn attempts_stay(before: State, after: State) -> Bool {
  after.attempts.all_changes(before.attempts, (key, old_attempt, new_attempt) => {
    old_attempt is none or (new_attempt is none and not after.days.has(key.0))
  })
}

fn played_fairly(before: State, after: State, tx: saved_state.Tx) -> Bool {
  after.attempts.all_changes(before.attempts, (key, _, new_attempt) => {
    stored = new_attempt else return true
    stored_day = after.days.get(key.0) else return false
    reader = private_rows.read_as(key.0)
    attempt = stored.read(reader) else return false
    after.seats.has((key.0, tx.user_id))
      and stored_day.read(reader)?.recipe == attempt.plan.recipe()
      and attempt.jobs == schedule.play(attempt.plan)
  })
}

fn has_saved_lists(before: State, after: State) -> Bool {
  after.attempts.all_changes(before.attempts, (key, _, new_attempt) => {
    stored = new_attempt else return true
    attempt = stored.read(private_rows.read_as(key.0)) else return false
    before.has_lists(key.0, attempt.plan)
  })
}

fn State.has_lists(self, day_id: Str, plan: Plan) -> Bool {
  claim result == @are_the_lists(day_id, plan.workers)

  keys = @seats.all().under(day_id).keys()
  prove every key in keys { @seats.row((day_id, key.1)) is not none }
  plan.workers.size == @seats.count_under(day_id)
    and keys.all(key => plan.workers.any(it => it.id == key.1))
    and plan.workers.all(worker => @has_list(day_id, worker))
}

fn State.has_list(self, day_id: Str, worker: Worker) -> Bool {
  claim result == @is_true_worker(day_id, worker)

  seat = @seats.get((day_id, worker.id)) else return false
  has_every_claim = @claims.all().under(day_id).keys().all(key => {
    @claims.get(key)?.user_id != worker.id or worker.chores.any(it => it.id == key.1)
  })

  seat.name == worker.name
    and seat.color == worker.color
    and has_every_claim
    and @is_in_list_order(day_id, worker.id, worker.chores)
}

fn State.is_in_list_order(self, day_id: Str, user_id: Str, chores: [Chore]) -> Bool {
  claim result == @follows_list(day_id, user_id, chores.map(it => it.id))

  var position = Int.min_value()
  for at, chore in chores {
    invariant @follows_list(day_id, user_id, chores[..at].map(it => it.id))
    invariant position
      == if at == 0 { Int.min_value() } else { @position_of(day_id, chores[at - 1].id) }

    claimed = @claims.get((day_id, chore.id)) else return false
    if claimed.user_id != user_id or claimed.position < position { return false }
    position = claimed.position
  }

  true
}
