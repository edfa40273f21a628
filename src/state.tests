// These tests break each rule on purpose. The mutations never do, so nothing else would notice if a
// rule were weakened or removed.

fn day_called(title: Title) -> Private<Day> {
  starts = time.TimeOfDay.from_ms_since_midnight(0)
  Private("day", Day { details: Details { title, date: none, starts }, invitation: "secret" })
}

fn seat(edit db: State, user_id: Str, is_organizer: Bool = false) {
  db.seats.put(("day", user_id), Seat { name: "Someone", color: 0, is_organizer })
}

// Ann organizes a day, and Bo and Cy are in it.
fn family_state() -> State {
  var db = State {}
  db.days.insert("day", day_called("Passata"))
  for user_id in ["ann", "bo", "cy"] { seat(edit db, user_id, is_organizer: user_id == "ann") }
  db
}

fn is_allowed(user_id: Str, role: Int = 0, make_edit: fn(edit State)) -> Bool {
  before = family_state()
  var after = copy before, tx = saved_state.fake_tx(user_id, Moment.epoch(), role)
  make_edit(edit after)
  saved_state.run_rules(before, after, edit tx)
  tx.broken_rule is none
}

test "only staff can set someone else's name" {
  expect is_allowed("ann", db => db.names.put("ann", "Ann"))
  expect not is_allowed("bo", db => db.names.put("ann", "Ann"))
  expect is_allowed("bo", Role.staff.rank(), db => db.names.put("ann", "Ann"))
}

test "only its organizer can change a day" {
  expect is_allowed("ann", db => db.days.put("day", day_called("Sugo")))
  expect not is_allowed(each("bo", "mal"), each(0, 5), db => db.days.put("day", day_called("Sugo")))
}

test "people join by themselves, and only the organizer removes another" {
  expect is_allowed("di", db => seat(edit db, "di"))
  expect not is_allowed(each("ann", "bo"), db => seat(edit db, "di"))
  expect is_allowed(each("ann", "cy"), db => db.seats.remove(("day", "cy")))
  expect not is_allowed(each("bo", "mal"), db => db.seats.remove(("day", "cy")))
}

test "only the person who starts a day becomes its organizer" {
  user_id = each("bo", "mal")
  expect not is_allowed(user_id, db => seat(edit db, user_id, is_organizer: true))
}
