// These tests break each rule on purpose. The mutations never do, so nothing else would notice if a
// rule were weakened or removed.

fn chore(id: Int) -> Chore { Chore { id, name: "Chore {id}", minutes: 5 } }

fn day_called(title: Title, chore_ids: [Int] = [1, 2]) -> Private<Day> {
  starts = time.TimeOfDay.from_ms_since_midnight(0)
  details = Details { title, date: none, starts }
  chores = chore_ids.map(chore)
  Private("day", Day { details, invitation: "secret", recipe: Recipe { chores }, next_id: 3 })
}

fn seat(edit db: State, user_id: Str, is_organizer: Bool = false) {
  db.seats.put(("day", user_id), Seat { name: user_id, color: 0, is_organizer })
}

fn place(edit db: State, chore_id: Int, user_id: Str, position: Int = 0) {
  db.claims.put(("day", chore_id), Claim { user_id, position })
}

fn worker(user_id: Str, chore_ids: [Int] = []) -> Worker {
  Worker { id: user_id, name: user_id, color: 0, chores: chore_ids.map(chore) }
}

fn attempt_by(workers: [Worker]) -> Attempt {
  lists = Plan { equipment: [], workers }
  Attempt { jobs: schedule.play(lists), plan: lists, played_by: "Bo", played_at: Moment.epoch() }
}

// Bo does these chores, and the others do none.
fn attempt_at(chore_ids: [Int]) -> Attempt {
  attempt_by([worker("ann"), worker("bo", chore_ids), worker("cy")])
}

fn record(edit db: State, number: Int, take attempt: Attempt) {
  db.attempts.put(("day", number), Private("day", attempt))
}

// Ann organizes a day, and Bo and Cy are in it. Bo has claimed the first of its two chores.
fn family_state() -> State {
  var db = State {}
  db.days.insert("day", day_called("Passata"))
  for user_id in ["ann", "bo", "cy"] { seat(edit db, user_id, is_organizer: user_id == "ann") }
  place(edit db, 1, "bo")
  record(edit db, 1, attempt_at([1, 2]))
  db
}

// A refusal is tested by the rule's name, so that a second rule can't cover for a weakened one.
fn broken_by(user_id: Str, role: Int = 0, make_edit: fn(edit State)) -> Text? {
  broken_from(family_state(), user_id, role, make_edit)
}

fn broken_from(before: State, user_id: Str, role: Int = 0, make_edit: fn(edit State)) -> Text? {
  var after = copy before, tx = saved_state.fake_tx(user_id, Moment.epoch(), role)
  make_edit(edit after)
  saved_state.run_rules(before, after, edit tx)
  tx.broken_rule.map(it => "{it.text()}")
}

fn is_allowed(user_id: Str, role: Int = 0, make_edit: fn(edit State)) -> Bool {
  broken_by(user_id, role, make_edit) is none
}

test "only staff can set someone else's name" {
  expect is_allowed("ann", db => db.names.put("ann", "Ann"))
  expect broken_by("bo", db => db.names.put("ann", "Ann"))
    == "only staff can set someone else's name"
  expect is_allowed("bo", Role.staff.rank(), db => db.names.put("ann", "Ann"))
}

const organizer_rule =
  "only its organizer changes or deletes a day, though an admin can delete a disabled one's"

test "only its organizer can change a day" {
  expect is_allowed("ann", db => db.days.put("day", day_called("Sugo")))
  expect broken_by(each("bo", "mal"), each(0, 5), db => db.days.put("day", day_called("Sugo")))
    == organizer_rule
}

test "people join by themselves, and only the organizer removes another" {
  rule = "people join by themselves, and only the organizer removes another"
  expect is_allowed("di", db => seat(edit db, "di"))
  expect broken_by(each("ann", "bo"), db => seat(edit db, "di")) == rule
  expect is_allowed(each("ann", "cy"), db => db.seats.remove(("day", "cy")))
  expect broken_by(each("bo", "mal"), db => db.seats.remove(("day", "cy"))) == rule
}

test "only the person who starts a day becomes its organizer" {
  user_id = each("bo", "mal")
  expect broken_by(user_id, db => seat(edit db, user_id, is_organizer: true))
    == "only the person who starts a day becomes its organizer"
}

fn start_another(edit db: State, user_id: Str) {
  id = "day {db.days.size()}"
  stored = day_called("Sugo")
  day = stored.read(private_rows.read_as("day")) else never
  db.days.insert(id, Private(id, Day { ..day, invitation: id }))
  db.seats.insert((id, user_id), Seat { name: user_id, color: 0, is_organizer: true })
}

test "nobody starts a day while they organize ten" {
  (rule, count) = ("nobody starts a day while they organize ten", each(9, 10, 12))
  var before = family_state()
  for _ in 0..count { start_another(edit before, "bo") }
  expect broken_from(before, "bo", db => start_another(edit db, "bo"))
    == if count < 10 { none } else { some(rule) }
  expect broken_from(before, "bo", db => {
    for _ in 0..2 { start_another(edit db, "bo") }
  }) == rule

  // That stops nobody else, and Bo keeps the use of every day.
  expect broken_from(before, "ann", db => start_another(edit db, "ann")) is none
  renamed = Seat { name: "Zio Bo", color: 0, is_organizer: true }
  expect broken_from(before, "bo", db => db.seats.put(("day 1", "bo"), renamed)) is none
}

const own_list_rule = "only you change your list, though the organizer can put a chore back"

test "only you can add to your list or reorder it" {
  expect is_allowed("bo", db => place(edit db, each(1, 2), "bo", position: 7))
  expect broken_by(each("ann", "cy"), db => place(edit db, each(1, 2), "bo", position: 7))
    == own_list_rule
}

test "nobody takes a chore from another's list, or hands one over" {
  expect broken_by(each("ann", "bo"), db => place(edit db, 1, "ann")) == own_list_rule
}

test "only its owner or the organizer puts a chore back" {
  expect is_allowed(each("ann", "bo"), db => db.claims.remove(("day", 1)))
  expect broken_by("cy", db => db.claims.remove(("day", 1))) == own_list_rule
}

test "a list belongs to someone who is in the day" {
  rule = "a list belongs to someone who is in the day"
  expect broken_by("mal", db => place(edit db, 2, "mal")) == rule
  expect broken_by("bo", db => db.seats.remove(("day", "bo"))) == rule
}

test "a list holds only chores that exist" {
  rule = "a list holds only chores that exist"
  expect broken_by("bo", db => place(edit db, 3, "bo")) == rule
  expect broken_by("ann", db => db.days.put("day", day_called("Passata", chore_ids: [2]))) == rule
  expect broken_by("ann", db => db.days.remove("day")) == rule
}

fn keep_place(edit db: State, chore_id: Int, user_id: Str, index: Size = 0) {
  var kept = db.places.get(("day", chore_id)) else Places {}
  kept.by_user[user_id] = index
  db.places.put(("day", chore_id), kept)
}

test "a chore's old place is kept only for whoever had it" {
  expect is_allowed("ann", db => keep_place(edit db, 1, "bo"))
  (chore_id, user_id) = each((1, "ann"), (1, "cy"), (2, "bo"))
  expect broken_by("ann", db => keep_place(edit db, chore_id, user_id))
    == "a chore's old place is kept only for whoever had it"
}

test "a place can move, which gives nobody else one" {
  var before = family_state()
  keep_place(edit before, 2, "cy")
  expect broken_from(before, "ann", db => keep_place(edit db, 2, "cy", index: 1)) is none
  expect broken_from(before, "ann", db => keep_place(edit db, 2, "bo"))
    == "a chore's old place is kept only for whoever had it"
}

test "an old place is kept for someone who is in the day" {
  var before = family_state()
  keep_place(edit before, 2, "cy")
  rule = "an old place is kept for someone who is in the day"
  expect broken_from(before, "cy", db => db.seats.remove(("day", "cy"))) == rule
  expect broken_from(before, "ann", db => delete_day(edit db)) == rule
}

test "an attempt never changes" {
  rule = "an attempt never changes, and goes only with its day"
  expect broken_by("ann", db => record(edit db, 1, attempt_at([2, 1]))) == rule
  expect broken_by("ann", db => db.attempts.remove(("day", 1))) == rule
}

// Saves an attempt when Bo's list is chore 2 and then chore 1.
fn broken_by_playing(user_id: Str, attempt: Attempt) -> Text? {
  var before = family_state()
  place(edit before, 2, "bo", position: 0)
  place(edit before, 1, "bo", position: 3)
  broken_from(before, user_id, db => record(edit db, 2, attempt))
}

test "an attempt is a relative's true playing of every chore, once" {
  rule = "an attempt is a relative's true playing of every chore, once"
  fair = attempt_at([2, 1])
  expect broken_by_playing("cy", fair) is none
  expect broken_by_playing("mal", fair) == rule
  expect broken_by_playing("cy", Attempt { ..fair, jobs: [] }) == rule
  expect broken_by_playing("cy", attempt_at([1])) == rule
  expect broken_by_playing("cy", attempt_at([1, 2, 2])) == rule
}

test "an attempt has everyone's saved list, in its order" {
  rule = "an attempt has everyone's saved list, in its order"
  (ann, bo, cy) = (worker("ann"), worker("bo", [2, 1]), worker("cy"))
  for forged in [
    attempt_at([1, 2]),
    attempt_by([ann, worker("bo", [2]), worker("cy", [1])]),
    attempt_by([ann, Worker { ..bo, name: "cy" }, Worker { ..cy, name: "bo" }]),
    attempt_by([ann, Worker { ..bo, color: 5 }, cy]),
    attempt_by([ann, bo]),
    attempt_by([ann, bo, ann]),
    attempt_by([ann, bo, cy, cy]),
    attempt_by([ann, bo, worker("mal")]),
  ] {
    expect broken_by_playing("ann", forged) == rule
  }

  // Nobody has claimed chore 2 here.
  expect broken_by("bo", db => record(edit db, 2, attempt_at([1, 2]))) == rule
}

test "a day's chores can be done in some order" {
  stored = day_called("Passata")
  var tangled: Day = stored.read(private_rows.read_as("day")) else never
  tangled.recipe.chores[0].after = [2]
  expect is_allowed("ann", db => db.days.put("day", Private("day", tangled)))
  tangled.recipe.chores[1].after = [1]
  expect broken_by("ann", db => db.days.put("day", Private("day", tangled)))
    == "a day's chores can be done in some order"
}

test "no id is used twice, or is still to be given out" {
  stored = day_called("Passata")
  var day: Day = stored.read(private_rows.read_as("day")) else never
  day.recipe.chores[1].id = each(1, 3)
  expect broken_by("ann", db => db.days.put("day", Private("day", day)))
    == "each chore and kind of equipment has its own id"
}

test "a day has at most 12 people" {
  var before = family_state()
  for n in 4..=11 { seat(edit before, "cousin {n}") }
  expect broken_from(before, "di", db => seat(edit db, "di")) is none
  seat(edit before, "cousin 12")
  expect broken_from(before, "di", db => seat(edit db, "di")) == "a day has at most 12 people"
}

fn call_themselves(edit db: State, user_id: Str, name: Nickname) {
  db.seats.put(("day", user_id), Seat { name, color: 0, is_organizer: false })
}

const clear_names_rule = "a new name can be read, and told from the others"

test "no two people in a day go by the same name" {
  user_id = each("cy", "di")
  expect is_allowed(user_id, db => call_themselves(edit db, user_id, "Bob"))
  expect broken_by(user_id, db => call_themselves(edit db, user_id, "bo"))
    == "no two people in a day go by the same name"
  expect broken_by(user_id, db => call_themselves(edit db, user_id, each(" BO ", "b o", "\u{ad}")))
    == clear_names_rule
}

fn with_chores_called(first: Str, second: Str) -> Private<Day> {
  stored = day_called("Passata")
  var day: Day = stored.read(private_rows.read_as("day")) else never
  day.recipe.chores[0].name = first
  day.recipe.chores[1].name = second
  Private("day", day)
}

test "a chore's new name can be read, and told from the others" {
  renamed = with_chores_called("Chore 1", each("Chore  1", "\u{ad}"))
  expect broken_by("ann", db => db.days.put("day", renamed)) == clear_names_rule
}

test "a day that already has names that look alike can still be changed" {
  var before = family_state()
  call_themselves(edit before, "cy", "b o")
  before.days.put("day", with_chores_called("Wash up", "Wash  up"))
  expect broken_from(before, "di", db => seat(edit db, "di")) is none
  expect broken_from(before, "ann", db => db.days.put("day", with_chores_called("Wash up", "Dry")))
    is none
}

// Chore 2 is deleted, chore 1 is given a name, and then chore 2 is added again with this id.
fn broken_by_returning(names: (Str, Str), renamed: Str, id: Int = 2) -> Text? {
  stored = with_chores_called(names.0, names.1)
  var day: Day = stored.read(private_rows.read_as("day")) else never
  deleted = DeletedChore(day.recipe, day.recipe.chores[1])
  day.recipe.remove_chore(2)
  day.deleted = deleted
  day.recipe.chores[0].name = renamed
  day.next_id = 4
  var before = family_state()
  before.days.put("day", Private("day", day))
  day.recipe.chores.push(Chore { ..deleted.chore, id })
  broken_from(before, "ann", db => db.days.put("day", Private("day", day)))
}

test "a name from an earlier release comes back with its chore, unless it has been taken since" {
  expect broken_by_returning(("Wash up", "Wash  up"), each("Wash up", "Dry")) is none
  expect broken_by_returning(("Dry", "\u{ad}"), "Dry") is none
  expect broken_by_returning((each("Wash up", "Dry"), "Wash  up"), "Washup") == clear_names_rule

  // That doesn't let a new chore have it.
  expect broken_by_returning(("Wash up", "Wash  up"), "Wash up", id: 3) == clear_names_rule
}

test "a day starts with one organizer, and keeps them" {
  rule = "a day has one organizer"
  expect broken_by("ann", db => db.seats.remove(("day", "ann"))) == rule
  expect broken_by("ann", db => seat(edit db, "ann", is_organizer: false)) == rule
  expect broken_from(State {}, "ann", db => db.days.put("day", day_called("Sugo"))) == rule
  expect broken_from(State {}, "ann", db => {
    db.days.put("day", day_called("Sugo"))
    seat(edit db, "ann", is_organizer: true)
  }) is none
}

fn delete_day(edit db: State, keeps_cy: Bool = false, keeps_attempt: Bool = false) {
  db.days.remove("day")
  db.claims.remove(("day", 1))
  for user_id in ["ann", "bo"] { db.seats.remove(("day", user_id)) }
  if not keeps_cy { db.seats.remove(("day", "cy")) }
  if not keeps_attempt { db.attempts.remove(("day", 1)) }
}

test "people and attempts belong to a day that exists" {
  rule = "people and attempts belong to a day that exists"
  expect is_allowed("ann", db => delete_day(edit db))
  expect broken_by("ann", db => delete_day(edit db, keeps_cy: true)) == rule
  expect broken_by("ann", db => delete_day(edit db, keeps_attempt: true)) == rule
  expect broken_from(State {}, "di", db => seat(edit db, "di")) == rule
}

// Has someone edit a day whose organizer and one relative have accounts, of which one is disabled.
fn broken_by_staff(role: Role, is_organizer_disabled: Bool, make_edit: fn(edit State)) -> Text? {
  var before = State {}, tx = saved_state.fake_tx("boss", Moment.epoch(), role.rank())
  before.days.insert("day", day_called("Passata"))
  for (name, is_organizer) in [("ann", true), ("bob", false)] {
    id = members.add_account(edit tx, name, members.no_password(), database).to_member().id
    before.seats.insert(("day", id), Seat { name, color: 0, is_organizer })
    if is_organizer == is_organizer_disabled {
      members.disable(edit tx, id, members.allowed_by_app(), database)
    }
  }

  var after = copy before
  make_edit(edit after)
  saved_state.run_rules(before, after, edit tx)
  tx.broken_rule.map(it => "{it.text()}")
}

test "an admin can delete a day whose organizer is disabled, and do nothing else to it" {
  (role, is_disabled) = (each(Role.member, :staff, :admin), each(false, true))
  deleting = broken_by_staff(role, is_disabled, db => {
    db.days.clear()
    db.seats.clear()
  })

  expect deleting == if role is :admin and is_disabled { none } else { some(organizer_rule) }
  expect broken_by_staff(role, is_disabled, db => db.days.put("day", day_called("Sugo")))
    == organizer_rule
  expect broken_by_staff(role, is_disabled, db => db.seats.clear())
    == "people join by themselves, and only the organizer removes another"
}
