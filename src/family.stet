// Who is in a day, and how they join and leave it.
import calls { Edit }
import server/backend { Tx, User }
import ./access
import ./access { Viewer }
import ./game/naming
import ./places
import ./state { Details, max_relatives, Seat, State }

pub type Nickname = state.Nickname

pub data Relative { key id: Text, name: Nickname, color: Int, is_organizer: Bool, is_me: Bool }

// Only the organizer gets the `invitation`.
pub data Family { relatives: List<Relative>, invitation: Text? }

// What someone sees of a day before they join. They get its id only if they're in it already.
pub data Welcome { details: Details, organizer: Text, head_count: Int, day_id: Text? }

export query everyone(user: User, db: State, day_id: Text) -> Family {
  viewer = access.viewer(db, user, day_id)
  relatives = viewer.seats(db).map(((id, seat)) => Relative {
    id,
    name: seat.name,
    color: seat.color,
    is_organizer: seat.is_organizer,
    is_me: id == user.id,
  })

  Family { relatives, invitation: viewer.invitation(db) }
}

export query invitation(user: User, db: State, code: Text) -> Welcome {
  found = access.invitation(db, code)
  Welcome {
    details: found.details,
    organizer: found.seats[0].1.name,
    head_count: found.seats.size,
    day_id: if db.seats.has((found.day_id, user.id)) { found.day_id } else { none },
  }
}

// Returns the day's id.
export mutation join(user: User, edit db: State, code: Text, name: Nickname) -> Text {
  access.Invitation { day_id, seats, .. } = access.invitation(db, code)
  if db.seats.has((day_id, user.id)) { return day_id }

  color = unused_color(seats)
    else fail calls.invalid("The courtyard is full. A day has room for {max_relatives} people.")
  check_name(seats, user.id, name)
  db.seats.insert((day_id, user.id), Seat { name, color, is_organizer: false })
  day_id
}

fn unused_color(seats: [(Text, Seat)]) -> Int? {
  claim if result is some(color) {
    0 <= color < max_relatives and every found in seats { found.1.color != color }
  }

  for color in 0..max_relatives {
    if not seats.any(((_, seat)) => seat.color == color) { return color }
  }

  none
}

pub fn check_name(seats: [(Text, Seat)], user_id: Str, name: Str) {
  claim if succeeds {
    every found in seats {
      found.0 == user_id or naming.are_told_apart(found.1.name, name)
    }
  }

  others = seats.filter(((id, _)) => id != user_id).map(((_, seat)) => Text(seat.name))
  if naming.flaw_in_nickname(name, others) is some(flaw) { fail calls.invalid(flaw) }
}

export mutation rename(
  user: User,
  edit db: State,
  day_id: Text,
  change: Edit<Nickname>,
) -> Nickname {
  viewer = access.viewer(db, user, day_id)
  name = change.over(viewer.seat.name)
  check_name(viewer.seats(db), user.id, name)
  db.seats.put((day_id, user.id), Seat { ..viewer.seat, name })
  name
}

export mutation leave(user: User, edit db: State, day_id: Text) {
  viewer = access.viewer(db, user, day_id)
  unseat(edit db, viewer, user.id)
}

// The link is replaced too, even if they have just left, or they could walk straight back in.
export mutation remove(user: User, edit db: State, edit tx: Tx, day_id: Text, relative_id: Text) {
  organizer = access.organizer(db, user, day_id)
  unseat(edit db, organizer, relative_id)
  set_invitation(edit db, organizer, tx.new_id())
}

export mutation replace_link(user: User, edit db: State, edit tx: Tx, day_id: Text) {
  organizer = access.organizer(db, user, day_id)
  set_invitation(edit db, organizer, tx.new_id())
}

fn unseat(edit db: State, viewer: Viewer, user_id: Str) {
  day_id = viewer.day_id
  seat = db.seats.get((day_id, user_id)) else return
  if seat.is_organizer {
    fail calls.invalid("The organizer can't leave, but can delete the day.")
  }

  for chore_id in viewer.list_of(db, user_id) { db.claims.remove((day_id, chore_id)) }
  places.discard(edit db, viewer, user_id, places.kept_for(db, viewer, user_id))
  db.seats.remove((day_id, user_id))
}

fn set_invitation(edit db: State, organizer: Viewer, code: Str) {
  var day = organizer.day(db)
  day.replace_invitation(code)
  organizer.save_day(edit db, day)
}
