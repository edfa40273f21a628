// What's true of all the rows, including those that an earlier release saved. `State.invariants`
// asks each of these. A reference is tested from both ends, since a change to either can break it.
part of state

// ## Days and their people

// The 12 is meant to be independent of `max_relatives`, so that raising that by mistake lets no
// more people in. specs.stet has its own for the same reason.
fn family_fits(before: State, after: State) -> Bool {
  after.seats.all_changes(before.seats, (key, _, _) => after.seats.count_under(key.0) <= 12)
}

fn names_differ(before: State, after: State) -> Bool {
  after.seats.all_changes(before.seats, (key, _, _) => {
    naming.first_repeated(after.nicknames(key.0)) is none
  })
}

fn days_are_organized(before: State, after: State) -> Bool {
  after.seats.all_changes(before.seats, (key, _, _) => after.is_organized(key.0))
    and after.days.all_changes(before.days, (day_id, _, _) => after.is_organized(day_id))
}

fn State.is_organized(self, day_id: Str) -> Bool {
  not @days.has(day_id) or @seats.all().under(day_id).values().count(it => it.is_organizer) == 1
}

fn no_strays(before: State, after: State) -> Bool {
  after.seats.all_changes(before.seats, (key, _, _) => after.has_no_strays(key.0))
    and after.attempts.all_changes(before.attempts, (key, _, _) => after.has_no_strays(key.0))
    and after.days.all_changes(before.days, (day_id, _, _) => after.has_no_strays(day_id))
}

fn State.has_no_strays(self, day_id: Str) -> Bool {
  @days.has(day_id) or (@seats.count_under(day_id) == 0 and @attempts.count_under(day_id) == 0)
}

// ## Chores

fn recipes_are_playable(before: State, after: State) -> Bool {
  after.days.all_changes(before.days, (day_id, _, new_day) => {
    stored = new_day else return true
    stored.read(private_rows.read_as(day_id)) is some(day) and flaws.find(day.recipe) is none
  })
}

fn ids_are_unique(before: State, after: State) -> Bool {
  after.days.all_changes(before.days, (day_id, _, new_day) => {
    stored = new_day else return true
    stored.read(private_rows.read_as(day_id)) is some(day) and day.has_unique_ids()
  })
}

// The proofs about waits and circles take this as given.
fn Day.has_unique_ids(self) -> Bool {
  ids = @recipe.chores.map(it => it.id) + @recipe.equipment.map(it => it.id)
  Set.of(ids).size == ids.size and ids.all(id => id < @next_id)
}

// ## Lists

fn lists_have_owners(before: State, after: State) -> Bool {
  after.claims.all_changes(before.claims, (key, _, _) => after.owners_are_seated(key.0))
    and after.seats.all_changes(before.seats, (key, _, _) => after.owners_are_seated(key.0))
}

fn State.owners_are_seated(self, day_id: Str) -> Bool {
  @claims.all().under(day_id).values().all(it => @seats.has((day_id, it.user_id)))
}

fn chores_exist(before: State, after: State) -> Bool {
  after.claims.all_changes(before.claims, (key, _, _) => after.claimed_chores_exist(key.0))
    and after.days.all_changes(before.days, (day_id, _, _) => after.claimed_chores_exist(day_id))
}

fn State.claimed_chores_exist(self, day_id: Str) -> Bool {
  keys = @claims.all().under(day_id).keys()
  stored = @days.get(day_id) else return keys.is_empty()
  stored.read(private_rows.read_as(day_id)) is some(day)
    and keys.all(key => day.recipe.chores.any(it => it.id == key.1))
}

fn places_have_owners(before: State, after: State) -> Bool {
  after.places.all_changes(before.places, (key, _, _) => after.places_are_seated(key.0))
    and after.seats.all_changes(before.seats, (key, _, _) => after.places_are_seated(key.0))
}

fn State.places_are_seated(self, day_id: Str) -> Bool {
  @places.all().under(day_id).values().all(places => {
    places.by_user.all((user_id, _) => @seats.has((day_id, user_id)))
  })
}
