// Starting, listing, changing and deleting canning days.
import calls { Edit }
import server/backend { Tx, User }
import server/private_rows { Private }
import /share/recipe { Recipe }
import ./access
import ./access { Viewer }
import ./family
import ./game/sample
import ./state { Day, Nickname, Seat, State }

pub type Details = state.Details

// How someone is drawn.
pub data Face { name: Text, color: Int }

pub data Summary {
  key id: Text,
  details: Details,
  my_name: Text,
  is_organizer: Bool,
  family: List<Face>,
}

fn summarize(db: State, viewer: Viewer) -> Summary {
  Summary {
    id: viewer.day_id,
    details: viewer.day(db).details,
    my_name: viewer.seat.name,
    is_organizer: viewer.seat.is_organizer,
    family: viewer.seats(db).map(((_, seat)) => Face { name: seat.name, color: seat.color }),
  }
}

export query mine(user: User, db: State) -> List<Summary> {
  access.viewers(db, user).map(viewer => summarize(db, viewer))
}

export query one(user: User, db: State, day_id: Text) -> Summary {
  summarize(db, access.viewer(db, user, day_id))
}

// Where a new day's chores and equipment come from.
pub type Source = blank | sample | copy_of(day_id: Text)

export mutation start(
  user: User,
  edit db: State,
  edit tx: Tx,
  source: Source,
  details: Details,
  name: Nickname,
) -> Text {
  access.check_may_start_day(db, user)
  first: Recipe = match source {
    :blank => Recipe {}
    :sample => sample.passata()
    :copy_of(day_id) => access.viewer(db, user, day_id).day(db).recipe
  }

  family.check_name([], user.id, name)
  id = tx.new_id()
  db.days.insert(id, Private(id, Day(details, tx.new_id(), first)))
  db.seats.insert((id, user.id), Seat { name, color: 0, is_organizer: true })
  id
}

export mutation update(user: User, edit db: State, day_id: Text, change: Edit<Details>) -> Details {
  organizer = access.organizer(db, user, day_id)
  var day = organizer.day(db)
  day.details = change.over(day.details)
  organizer.save_day(edit db, day)
  day.details
}

export mutation delete(user: User, edit db: State, day_id: Text) {
  _ = access.organizer(db, user, day_id)
  erase(edit db, day_id)
}

pub fn erase(edit db: State, day_id: Str) {
  _ = db.attempts.remove_range(:under(day_id))
  _ = db.claims.remove_range(:under(day_id))
  _ = db.places.remove_range(:under(day_id))
  _ = db.seats.remove_range(:under(day_id))
  db.days.remove(day_id)
}
