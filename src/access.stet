// Who may see and do what. Queries and mutations get their rows from these functions, and don't
// test the user themselves.
import calls
import server/backend { User }
import server/private_rows { Reader }
import ./state { Day, Seat, State }

// Someone who is in a day. Only this module can make one, so an export can't skip the check.
pub check Viewer {
  pub readonly day_id: Text,
  pub readonly user_id: Text,
  pub readonly seat: Seat,
  reader: Reader,
}

// A stranger gets the same answer whether or not the day exists.
const no_such_day = "That day has been deleted, or you aren't part of it."

pub fn viewer(db: State, user: User, day_id: Str) -> Viewer {
  claim succeeds == db.seats.has((day_id, user.id))
  claim if succeeds { result.reader.owner == day_id }

  seat = db.seats.get((day_id, user.id)) else fail calls.not_found(no_such_day)
  Viewer { day_id, user_id: user.id, seat, reader: private_rows.read_as(day_id) }
}

// A Viewer for each day that the user is in, with the newest day first.
pub fn viewers(db: State, user: User) -> List<Viewer> {
  keys = db.seats.all_with_key(it => it.user, user.id).reversed().keys()
  keys.map(key => viewer(db, user, key.0))
}

pub fn Viewer.day(self, db: State) -> Day {
  stored = db.days.get(@day_id) else fail calls.not_found(no_such_day)
  stored.read(@reader) else fail calls.not_found(no_such_day)
}

// Everyone in the day, with their user ids. The organizer comes first.
pub fn Viewer.seats(self, db: State) -> List<(Text, Seat)> {
  seats = db.seats.all().under(@day_id).map(row => (copy row.key().1, row.value()))
  seats.sorted_by(((_, seat)) => seat.color)
}
