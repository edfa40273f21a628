// Who may see and do what. Queries and mutations get their rows from these functions, and don't
// test the user themselves.
import calls
import server/backend { Staff, Tx, User }
import server/private_rows { Private, Reader }
import /share/recipe { Chore, Equipment }
import ./game/deletion { DeletedChore }
import ./roles { Role }
import ./state { Attempt, Claim, Day, Details, Seat, State }

// Someone who is in a day. Only this module can make one, so an export can't skip the check.
pub check Viewer {
  pub readonly day_id: Text,
  pub readonly user_id: Text,
  pub readonly seat: Seat,
  reader: Reader,
}

// A stranger gets the same answer whether or not the day exists.
const no_such_day = "That day has been deleted, or you aren't part of it."

pub fn viewer(db: State, user: User, day_id: Str) -> Viewer {
  claim succeeds == db.seats.has((day_id, user.id))
  claim if succeeds { result.is_for(db, user.id, day_id) }

  seat = db.seats.get((day_id, user.id)) else fail calls.not_found(no_such_day)
  Viewer { day_id, user_id: user.id, seat, reader: private_rows.read_as(day_id) }
}

spec fn Viewer.is_for(self, db: State, user_id: Str, day_id: Str) -> Bool {
  @user_id == user_id
    and @day_id == day_id
    and @reader.owner == day_id
    and db.seats.get((day_id, user_id)) == @seat
}

// A Viewer for each day that the user is in, with the newest day first.
pub fn viewers(db: State, user: User) -> List<Viewer> {
  keys = db.seats.all_with_key(it => it.user, user.id).reversed().keys()
  keys.map(key => viewer(db, user, key.0))
}

pub fn Viewer.day(self, db: State) -> Day {
  stored = db.days.get(@day_id) else fail calls.not_found(no_such_day)
  stored.read(@reader) else fail calls.not_found(no_such_day)
}

// `State.rules` refuses this unless the viewer is the organizer.
pub fn Viewer.save_day(self, edit db: State, take day: Day) {
  db.days.put(@day_id, Private(@day_id, day))
}

pub fn Viewer.chore(self, db: State, id: Int) -> Chore {
  @day(db).recipe.chore(id) else fail calls.not_found("That chore has been deleted.")
}

pub fn Viewer.equipment(self, db: State, id: Int) -> Equipment {
  @day(db).recipe.kind(id) else fail calls.not_found("That equipment has been deleted.")
}

// The day's attempts, from the first.
pub fn Viewer.attempts(self, db: State) -> List<Attempt> {
  db.attempts.all().under(@day_id).values().filter_map(stored => copy stored.read(@reader))
}

pub fn Viewer.attempt(self, db: State, number: Int) -> Attempt {
  unplayed = calls.not_found("That attempt hasn't been played.")
  stored = db.attempts.get((@day_id, number)) else fail unplayed
  stored.read(@reader) else fail unplayed
}

pub fn Viewer.seats(self, db: State) -> List<(Text, Seat)> { seats_in(db, @day_id) }

// Everyone in a day, with their user ids. The organizer comes first.
fn seats_in(db: State, day_id: Str) -> List<(Text, Seat)> {
  claim result.size == db.seats.count_in(:under(day_id))
  claim every found in result { db.seats.row((day_id, found.0)) == found.1 }
  claim every user_id: Text {
    if db.seats.row((day_id, user_id)) is not none {
      any found in result { found.0 == user_id }
    }
  }

  seats = db.seats.all().under(day_id).to_list().map(((key, seat)) => (copy key.1, copy seat))
  seats.sorted_by(((_, seat)) => seat.color)
}

// ## Lists

// The ids of the chores on someone's list, in order.
pub fn Viewer.list_of(self, db: State, user_id: Str) -> List<Int> {
  claim db.is_list_of(@day_id, user_id, result)

  claims = claims_of(db, @day_id, user_id).sorted_by(((_, claimed)) => claimed.position)
  claims.map(((key, _)) => key.1)
}

fn claims_of(db: State, day_id: Str, user_id: Str) -> List<((Text, Int), Claim)> {
  claim every found in result {
    found.1.user_id == user_id and db.claims.row((day_id, found.0.1)) == found.1
  }

  claim every id: Int {
    if db.claims.row((day_id, id))?.user_id == user_id {
      any found in result { found.0.1 == id }
    }
  }

  claims = db.claims.all().under(day_id).to_list()
  prove every found in claims { db.claims.row((day_id, found.0.1)) == found.1 }
  prove every id: Int {
    if db.claims.row((day_id, id)) is not none {
      any found in claims { found.0.1 == id }
    }
  }

  claims.filter(((_, claimed)) => claimed.user_id == user_id)
}

pub fn Viewer.owner_of(self, db: State, chore_id: Int) -> Text? {
  db.claims.get((@day_id, chore_id))?.user_id
}

pub fn Viewer.check_may_claim(self, db: State, chore_id: Int) {
  if @owner_of(db, chore_id) is some(owner_id) and owner_id != @user_id {
    owner = db.seats.get((@day_id, owner_id)) else panic("a list's owner is in the day")
    fail calls.invalid("{owner.name} has already claimed that.")
  }
}

pub fn Viewer.check_may_put_back(self, owner_id: Str) {
  if owner_id != @user_id and not @seat.is_organizer {
    fail calls.forbidden("Only the organizer can put back someone else's chore.")
  }
}

// ## The organizer

// `State.rules` checks this with its own 10, on purpose.
const max_days = 10

pub fn check_may_start_day(db: State, user: User) {
  if db.seats.count_by(it => it.organizer, user.id) >= max_days {
    fail calls.invalid(
      "You can't start a day while you organize {max_days} or more. Delete one first."
    )
  }
}

pub fn organizer(db: State, user: User, day_id: Str) -> Viewer {
  claim succeeds == (db.seats.get((day_id, user.id))?.is_organizer == true)
  claim if succeeds { result.is_for(db, user.id, day_id) }

  found = viewer(db, user, day_id)
  if not found.seat.is_organizer { fail calls.forbidden("Only the organizer can do that.") }
  found
}

pub fn Viewer.invitation(self, db: State) -> Text? {
  claim if succeeds and result is not none { @seat.is_organizer }

  if @seat.is_organizer { @day(db).reveal_invitation() } else { none }
}

// The chore that this viewer may bring back.
pub fn Viewer.offer(self, db: State) -> DeletedChore? {
  claim if succeeds and result is not none { @seat.is_organizer }

  if @seat.is_organizer { @day(db).deleted } else { none }
}

// ## Someone who has the link

pub data Invitation { day_id: Text, details: Details, seats: List<(Text, Seat)> }

pub fn invitation(db: State, code: Str) -> Invitation {
  expired = calls.not_found("That link doesn't work any more. Ask the organizer for a new one.")
  (day_id, stored) = db.days.find(it => it.invitation, state.invitation_key(code)) else fail expired
  day = stored.read(private_rows.read_as(day_id)) else fail expired
  Invitation { day_id, details: day.details, seats: seats_in(db, day_id) }
}

// ## Admins

// How many days an account organizes, and how many attempts those hold in all.
pub data Holdings { days: Int, attempts: Int }

pub fn holdings(db: State, staff: Staff, user_id: Str) -> Holdings? {
  claim (result is not none) == (staff.role >= Role.admin.rank())

  if staff.role < Role.admin.rank() { return none }
  var days = 0, attempts = 0
  for row in db.seats.all_with_key(it => it.organizer, user_id) {
    days += 1
    attempts += db.attempts.count_under(row.key().0)
  }

  Holdings { days, attempts }
}

// The ids of up to `limit` of the days that a disabled account organizes.
pub fn days_to_clear(db: State, tx: Tx, user_id: Str, limit: Size) -> List<Text> {
  claim if succeeds {
    tx.role >= Role.admin.rank()
      and every day_id in result { db.is_disabled_organizer(day_id, user_id, tx.members) }
  }

  roles.check_at_least(tx.role, :admin)
  account = tx.members.get(user_id) else fail calls.not_found()
  if not account.disabled {
    fail calls.invalid("Disable the account before you delete its days.")
  }

  db.seats.all_with_key(it => it.organizer, user_id).limit(limit).keys().map(key => copy key.0)
}
