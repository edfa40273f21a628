// The organizer writes a day's chores and equipment, and everyone in the day reads them.
import calls { Edit, Seen }
import server/backend { User }
import server/private_rows { Private }
import /share/recipe { Chore, Count, Equipment, HandsOn, Minutes, Name, Recipe }
import ./access
import ./access { Viewer }
import ./game/deletion { DeletedChore }
import ./game/flaws
import ./game/naming
import ./lists
import ./state { Day, State }

export query all(user: User, db: State, day_id: Text) -> Recipe {
  access.viewer(db, user, day_id).day(db).recipe
}

// Saves a change to the recipe, unless that would leave it unplayable. `make_edit` is also given an
// id that nothing in this day has had before, so that a screen which is behind can't mistake a new
// chore for a deleted one.
fn revise<E>(edit db: State, organizer: Viewer, make_edit: fn(edit Recipe, Int) fails E) {
  var day = organizer.day(db)
  var revised = copy day.recipe
  make_edit(edit revised, day.next_id)
  if flaws.find(revised) is some(flaw) { fail calls.invalid(flaw) }
  if naming.flaw_in_edit(day.recipe, day.deleted, revised) is some(flaw) {
    fail calls.invalid(flaw)
  }

  day.recipe = revised
  day.next_id += 1
  db.days.put(organizer.day_id, Private(organizer.day_id, day))
}

// ## Chores

pub data ChoreForm {
  name: Name,
  minutes: Minutes,
  needs: List<Int> = [],
  after: List<Int> = [],
  hands_on: HandsOn? = none,
}

fn ChoreForm.new(chore: Chore) -> ChoreForm {
  ChoreForm {
    name: chore.name,
    minutes: chore.minutes,
    needs: chore.needs,
    after: chore.after,
    hands_on: chore.hands_on,
  }
}

// A form still holds its link to the chore that's on offer, though it doesn't show it. So deleting
// that chore or bringing it back changes no form that's open.
fn form_for(chore: Chore, deleted: DeletedChore?) -> ChoreForm {
  ChoreForm(if deleted is some(offered) { offered.linked(chore) } else { chore })
}

// The earlier chores that each chore's form starts with, by id.
export query links(user: User, db: State, day_id: Text) -> Map<Int, List<Int>> {
  viewer = access.viewer(db, user, day_id)
  deleted = viewer.offer(db)
  Map.of(viewer.day(db).recipe.chores, chore => (chore.id, form_for(chore, deleted).after))
}

// Only the server leaves out the deleted chores, since a page may not have heard that one is back.
fn ChoreForm.to_chore(self, day: Day, id: Int) -> Chore {
  claim fails == (@hands_on is some(entered) and entered > @minutes)
  claim if succeeds {
    result.minutes == @minutes and result.work() == (@hands_on else @minutes)
  }

  claim if succeeds {
    every earlier in day.recipe.chores { result.after.has(earlier.id) == @after.has(earlier.id) }
  }

  if @hands_on is some(entered) and entered > @minutes {
    fail calls.invalid(
      "A chore that takes {@minutes} min can't have {entered} hands-on minutes.",
      field: "hands_on",
    )
  }

  // All the minutes are saved as a blank, so that they stay all of them if the minutes change.
  hands_on = if @hands_on == @minutes { none } else { @hands_on }
  Chore {
    id,
    name: @name,
    minutes: @minutes,
    needs: once_each(@needs),
    after: once_each(@after.filter(it => not day.has_deleted(it))),
    hands_on,
  }
}

fn once_each(ids: [Int]) -> List<Int> {
  claim every id: Int { result.has(id) == ids.has(id) }

  var distinct = List<Int>()
  for id in Set.of(ids) { distinct.push(id) }
  distinct.sorted()
}

export mutation add(user: User, edit db: State, day_id: Text, chore: ChoreForm) {
  organizer = access.organizer(db, user, day_id)
  day = organizer.day(db)
  revise(edit db, organizer, (revised, id) => revised.chores.push(chore.to_chore(day, id)))
}

export mutation update(
  user: User,
  edit db: State,
  day_id: Text,
  id: Int,
  change: Edit<ChoreForm>,
) -> ChoreForm {
  organizer = access.organizer(db, user, day_id)
  day = organizer.day(db)
  entered = change.over(form_for(organizer.chore(db, id), day.deleted))
  edited = entered.to_chore(day, id)
  revise(edit db, organizer, (revised, _) => {
    for edit chore in revised.chores {
      if chore.id == id { chore = edited }
    }
  })

  // A link that was taken off before its chore was deleted doesn't return with it.
  var deleted = copy day.deleted
  if edit deleted is some(offered) and not entered.after.has(offered.chore.id) {
    offered.later.retain(it => it != id)
  }

  set_deleted(edit db, organizer, deleted)
  form_for(edited, deleted)
}

export mutation delete(user: User, edit db: State, day_id: Text, seen: Seen<Chore>) {
  (organizer, id) = (access.organizer(db, user, day_id), seen.value.id)
  seen.check_unchanged(organizer.chore(db, id))
  day = organizer.day(db)
  revise(edit db, organizer, (revised, _) => revised.remove_chore(id))
  set_deleted(edit db, organizer, DeletedChore(day.recipe, seen.value))

  // The chore that was on offer until now is gone for good.
  if day.deleted is some(gone) { lists.forget_places(edit db, organizer, gone.chore.id) }
  lists.set_aside(edit db, organizer, id)
}

export query offer(user: User, db: State, day_id: Text) -> Chore? {
  access.viewer(db, user, day_id).offer(db)?.chore
}

export mutation bring_back(user: User, edit db: State, day_id: Text, seen: Seen<Chore>) {
  organizer = access.organizer(db, user, day_id)
  day = organizer.day(db)
  deleted = day.deleted else fail calls.invalid("There's no chore to bring back any more.")
  seen.check_unchanged(deleted.chore, "Only the last chore that was deleted can be brought back.")
  if naming.flaw_in_bringing_back(deleted, day.recipe) is some(flaw) { fail calls.invalid(flaw) }

  revise(edit db, organizer, (revised, _) => deleted.put_into(edit revised))
  set_deleted(edit db, organizer, none)

  // The organizer may not add to another's list, so anyone else has it back by claiming it.
  id = deleted.chore.id
  if organizer.has_old_place(db, id) { lists.add_to_own_list(edit db, organizer, id) }
}

fn set_deleted(edit db: State, organizer: Viewer, deleted: DeletedChore?) {
  var day = organizer.day(db)
  day.deleted = deleted
  db.days.put(organizer.day_id, Private(organizer.day_id, day))
}

// ## Equipment

pub data EquipmentForm { name: Name, count: Count = 1 }

export mutation add_equipment(user: User, edit db: State, day_id: Text, kind: EquipmentForm) {
  organizer = access.organizer(db, user, day_id)
  revise(edit db, organizer, (revised, id) => {
    revised.equipment.push(Equipment { id, name: kind.name, count: kind.count })
  })
}

export mutation update_equipment(
  user: User,
  edit db: State,
  day_id: Text,
  id: Int,
  change: Edit<EquipmentForm>,
) -> EquipmentForm {
  organizer = access.organizer(db, user, day_id)
  saved = organizer.equipment(db, id)
  edited = change.over(EquipmentForm { name: saved.name, count: saved.count })
  revise(edit db, organizer, (revised, _) => {
    for edit kind in revised.equipment {
      if kind.id == id {
        kind = Equipment { id, name: edited.name, count: edited.count }
      }
    }
  })

  edited
}

export mutation delete_equipment(user: User, edit db: State, day_id: Text, seen: Seen<Equipment>) {
  (organizer, id) = (access.organizer(db, user, day_id), seen.value.id)
  seen.check_unchanged(organizer.equipment(db, id))
  revise(edit db, organizer, (revised, _) => revised.remove_equipment(id))
}
