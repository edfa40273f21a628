// Each relative claims chores, and puts their own list in order.
import calls
import server/backend { User }
import /share/recipe { Recipe }
import ./access
import ./access { Viewer }
import ./places
import ./state { Claim, Readiness, Seat, State }

// `chores` has ids, in the order that they'll be done. `brought_back` has those that were deleted
// from this list, and are up for grabs again.
pub data RelativeList {
  key id: Text,
  name: Text,
  color: Int,
  is_mine: Bool,
  is_ready: Bool,
  chores: List<Int>,
  brought_back: List<Int>,
}

pub data Board {
  recipe: Recipe,
  lists: List<RelativeList>,
  unclaimed: List<Int>,
  is_organizer: Bool,
}

export query board(user: User, db: State, day_id: Text) -> Board {
  viewer = access.viewer(db, user, day_id)
  day = viewer.day(db)
  unclaimed = day.recipe.chores.map(it => it.id).filter(id => viewer.owner_of(db, id) is none)
  lists = viewer.seats(db).map(((id, seat)) => RelativeList {
    id,
    name: seat.name,
    color: seat.color,
    is_mine: id == user.id,
    is_ready: seat.ready_with == readiness(db, viewer, id),
    chores: viewer.list_of(db, id),
    brought_back: places.kept_for(db, viewer, id).filter(it => unclaimed.has(it)),
  })

  Board { recipe: day.recipe, lists, unclaimed, is_organizer: viewer.seat.is_organizer }
}

fn readiness(db: State, viewer: Viewer, user_id: Str) -> Readiness {
  Readiness {
    list: viewer.list_of(db, user_id),
    attempt_count: db.attempts.count_under(viewer.day_id),
  }
}

// This only tells the family. The lists can be played whoever is ready.
export mutation set_ready(user: User, edit db: State, day_id: Text, is_ready: Bool) {
  viewer = access.viewer(db, user, day_id)
  ready_with = if is_ready { some(readiness(db, viewer, user.id)) } else { none }
  db.seats.put((day_id, user.id), Seat { ..viewer.seat, ready_with })
}

export mutation claim_chore(user: User, edit db: State, day_id: Text, chore_id: Int) {
  viewer = access.viewer(db, user, day_id)
  _ = viewer.chore(db, chore_id)
  add_to_own_list(edit db, viewer, chore_id)
}

// The chore goes last, unless the list keeps a place for it.
pub fn add_to_own_list(edit db: State, viewer: Viewer, chore_id: Int) {
  if viewer.owner_of(db, chore_id) == viewer.user_id { return }
  longer = if places.is_kept(db, viewer, chore_id) {
    places.fill(edit db, viewer, chore_id)
  } else {
    viewer.list_of(db, viewer.user_id) + [chore_id]
  }

  save_own_list(edit db, viewer, longer)
}

// Puts a chore just ahead of another on the user's list, or else last.
export mutation move(user: User, edit db: State, day_id: Text, chore_id: Int, ahead_of: Int?) {
  viewer = access.viewer(db, user, day_id)
  var mine = viewer.list_of(db, user.id)
  from = mine.find(chore_id) else fail calls.forbidden("You can only reorder your own list.")
  _ = mine.remove(from)

  to = match ahead_of {
    some(next) => mine.find(next) else fail calls.invalid("Your list has changed. Try that again.")
    none => mine.size
  }

  mine.insert(to, chore_id)
  save_own_list(edit db, viewer, mine)
}

// `owner_id` is whose list the user saw it on, so a screen that's behind can't take it from someone
// who has claimed it since.
export mutation put_back(user: User, edit db: State, day_id: Text, chore_id: Int, owner_id: Text) {
  viewer = access.viewer(db, user, day_id)
  viewer.check_may_put_back(owner_id)
  current_owner = viewer.owner_of(db, chore_id) else return
  if current_owner != owner_id {
    fail calls.invalid("That chore is on someone else's list now.")
  }

  db.claims.remove((day_id, chore_id))
}

// Makes the user's list what it was in an attempt, as far as it can without touching anyone else's.
// Returns the names of the chores that others have claimed since.
export mutation restore(user: User, edit db: State, day_id: Text, number: Int) -> List<Text> {
  viewer = access.viewer(db, user, day_id)
  (day, attempt) = (viewer.day(db), viewer.attempt(db, number))
  me = attempt.plan.workers.first_where(it => it.id == user.id)
    else fail calls.invalid("You had no list in that attempt.")

  for chore in day.recipe.chores {
    invariant changes_only_list_of(user.id, old db, db)

    if viewer.owner_of(db, chore.id) == user.id { db.claims.remove((day_id, chore.id)) }
  }

  wanted = day.recipe.chores_with(me.chores.map(it => it.id)).map(it => it.id)
  free = wanted.filter(id => viewer.owner_of(db, id) is none)
  save_own_list(edit db, viewer, free)
  places.discard(edit db, viewer, user.id, free)
  day.recipe.chore_names(wanted.filter(id => not free.has(id)))
}

fn save_own_list(edit db: State, viewer: Viewer, chore_ids: [Int]) {
  for position, chore_id in chore_ids {
    invariant changes_only_list_of(viewer.user_id, old db, db)

    viewer.check_may_claim(db, chore_id)
    db.claims.put((viewer.day_id, chore_id), Claim { user_id: viewer.user_id, position })
  }
}

// Takes a deleted chore off whichever list has it, and leaves its place there.
pub fn take_off_deleted(edit db: State, viewer: Viewer, chore_id: Int) {
  owner_id = viewer.owner_of(db, chore_id) else return
  places.make(edit db, viewer, owner_id, chore_id)
  db.claims.remove((viewer.day_id, chore_id))
}

// No claim that has changed was someone else's, or is now.
spec fn changes_only_list_of(user_id: Str, before: State, after: State) -> Bool {
  every key: (Text, Int) {
    (was, now) = (before.claims.row(key), after.claims.row(key))
    was == now
      or ((was is none or was?.user_id == user_id) and (now is none or now?.user_id == user_id))
  }
}
