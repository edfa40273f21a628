// A list keeps a place for each chore that's deleted from it, so that the chore can return there.
// A place is filled when its chore is claimed back, and closed up when the chore is gone for good.
// It's discarded if the chore returns with a restored list, or the list's person leaves. README.md
// has the rule in full.
//
// Only this module edits the places, though they go when their day is deleted. It edits no list.
import ./access { Viewer }
import ./state { Places, State }

// `index` counts from 0, and counts the list's other places as well as its chores.
data Place { chore_id: Int, index: Size }

// The chores that this person's list keeps a place for.
pub fn kept_for(db: State, viewer: Viewer, user_id: Str) -> List<Int> {
  places_on(db, viewer, user_id).map(it => it.chore_id)
}

// Whether the viewer's own list keeps a place for this chore.
pub fn is_kept(db: State, viewer: Viewer, chore_id: Int) -> Bool {
  db.places.get((viewer.day_id, chore_id))?.by_user.has(viewer.user_id) == true
}

// Makes a place for a chore that's about to leave this person's list.
pub fn make(edit db: State, viewer: Viewer, user_id: Str, chore_id: Int) {
  list = viewer.list_of(db, user_id)
  whole = filled_in(list, places_on(db, viewer, user_id))
  renumber(edit db, viewer, user_id, whole, list.filter(id => id != chore_id))
}

// Uses up the viewer's place for a chore. Returns their list with the chore there, to be saved.
pub fn fill(edit db: State, viewer: Viewer, chore_id: Int) -> List<Int> {
  list = viewer.list_of(db, viewer.user_id)
  whole = filled_in(list, places_on(db, viewer, viewer.user_id))
  longer = whole.filter(id => id == chore_id or list.has(id))
  discard(edit db, viewer, viewer.user_id, [chore_id])
  renumber(edit db, viewer, viewer.user_id, whole, longer)
  longer
}

// Removes a chore's place from every list that has one. The places below it move up.
pub fn close(edit db: State, viewer: Viewer, chore_id: Int) {
  kept = db.places.get((viewer.day_id, chore_id)) else return
  for user_id, _ in kept.by_user {
    list = viewer.list_of(db, user_id)
    whole = filled_in(list, places_on(db, viewer, user_id))
    renumber(edit db, viewer, user_id, whole.filter(id => id != chore_id), list)
  }

  db.places.remove((viewer.day_id, chore_id))
}

// Removes any places for these chores from one person's list. Its other places don't move.
pub fn discard(edit db: State, viewer: Viewer, user_id: Str, chore_ids: [Int]) {
  for chore_id in chore_ids {
    key = (copy viewer.day_id, chore_id)
    var kept = db.places.get(key) else continue
    _ = kept.by_user.swap_remove(user_id) else continue
    if kept.by_user.is_empty() { db.places.remove(key) } else { db.places.put(key, kept) }
  }
}

fn places_on(db: State, viewer: Viewer, user_id: Str) -> List<Place> {
  db.places.all().under(viewer.day_id).to_list().filter_map(((key, kept)) => {
    Place { chore_id: key.1, index: try kept.by_user.get(user_id) }
  })
}

// The list as it would be with all those chores back. Any that are past its end come last.
fn filled_in(take list: List<Int>, places: [Place]) -> List<Int> {
  // An earlier release could give two chores one index. They go in the order that they're listed.
  var earliest = 0
  for place in places.sorted_by(it => (it.index, it.chore_id)) {
    at = min(max(place.index, earliest), list.size)
    list.insert(at, place.chore_id)
    earliest = at + 1
  }

  list
}

// Saves a place for each chore that's in `whole` but not on `list`, at its index in `whole`.
fn renumber(edit db: State, viewer: Viewer, user_id: Str, whole: [Int], list: [Int]) {
  for index, chore_id in whole {
    if list.has(chore_id) { continue }
    var kept = db.places.get((viewer.day_id, chore_id)) else Places {}
    kept.by_user[user_id] = index
    db.places.put((viewer.day_id, chore_id), kept)
  }
}
