// The rows that earlier releases saved, and how each is brought up to date as it's read.
// earlier_releases.tests starts on data that has them.
part of state

// ## Days

pub Day is store.Row {
  version = 2
  fn upgrade(take old: DayV1) -> Day {
    var deleted = copy old.deleted
    if edit deleted is some(offered) { naming.add_missed_namesakes(edit offered, old.recipe) }
    Day {
      details: old.details,
      invitation: old.invitation,
      recipe: old.recipe,
      next_id: old.next_id,
      deleted,
    }
  }
}

// This has the same fields as a Day, but its deleted chore may be missing some namesakes.
type DayV1 {
  details: Details,
  invitation: Text,
  recipe: Recipe = Recipe {},
  next_id: Int = 1,
  deleted: DeletedChore? = none,
}

pub DayV1 is store.Row

// ## Places

pub Places is store.Row {
  version = 2
  fn upgrade(take old: PlacesV1) -> Places {
    var places = Places {}
    places.by_user[old.user_id] = old.index
    places
  }
}

// A chore had a place on only the last list that it was deleted from.
data PlacesV1 { user_id: Text, index: Size }

pub PlacesV1 is store.Row
