// The organizer writes a day's chores and equipment, and everyone in the day reads them.
import calls { Edit, Seen }
import server/backend { User }
import /share/recipe { Chore, Count, Equipment, HandsOn, Minutes, Name, Recipe }
import ./access
import ./access { Viewer }
import ./game/deletion { DeletedChore }
import ./game/flaws
import ./game/naming
import ./lists
import ./places
import ./state { Day, State }

export query all(user: User, db: State, day_id: Text) -> Recipe {
  access.viewer(db, user, day_id).day(db).recipe
}

// Saves a change to the day's recipe, unless that would leave it unplayable. `make_edit` may give
// out the day's `next_id`, which nothing has had before, so that a screen which is behind can't
// mistake a new chore for a deleted one.
fn revise<E>(edit db: State, organizer: Viewer, make_edit: fn(edit Day) fails E) {
  saved = organizer.day(db)
  var day = copy saved
  make_edit(edit day)
  if flaws.find(day.recipe) is some(flaw) { fail calls.invalid(flaw) }
  if naming.flaw_in_edit(saved.recipe, saved.deleted, day.recipe) is some(flaw) {
    fail calls.invalid(flaw)
  }

  day.next_id += 1
  organizer.save_day(edit db, day)
}

// ## Chores

pub data ChoreForm {
  name: Name,
  minutes: Minutes,
  needs: List<Int> = [],
  after: List<Int> = [],
  hands_on: HandsOn? = none,
}

// The form that a chore is edited in. If it came after the chore that's on offer, the form still
// says so, though the page hides that. So deleting that chore or bringing it back changes no form.
fn ChoreForm.new(chore: Chore, deleted: DeletedChore?) -> ChoreForm {
  whole = if deleted is some(offered) { offered.as_if_back(chore) } else { chore }
  Chore { name, minutes, needs, after, hands_on, .. } = whole
  ChoreForm { name, minutes, needs, after, hands_on }
}

// Each chore's form, by id. `update` refuses an edit that began from any other, so an editor has to
// start from one of these, and never from a form of its own making.
export query forms(user: User, db: State, day_id: Text) -> Map<Int, ChoreForm> {
  viewer = access.viewer(db, user, day_id)
  deleted = viewer.offer(db)
  Map.of(viewer.day(db).recipe.chores, chore => (chore.id, ChoreForm(chore, deleted)))
}

// Only the server leaves out the deleted chores, since a page may not have heard that one is back.
fn ChoreForm.to_chore(self, day: Day, id: Int) -> Chore {
  claim fails == (@hands_on is some(entered) and entered > @minutes)
  claim if succeeds {
    result.minutes == @minutes and result.work() == (@hands_on else @minutes)
  }

  claim if succeeds {
    every earlier in day.recipe.chores { result.after.has(earlier.id) == @after.has(earlier.id) }
  }

  if @hands_on is some(entered) and entered > @minutes {
    fail calls.invalid(
      "A chore that takes {@minutes} min can't have {entered} hands-on minutes.",
      field: "hands_on",
    )
  }

  // All the minutes are saved as a blank, so that they stay all of them if the minutes change.
  hands_on = if @hands_on == @minutes { none } else { @hands_on }
  Chore {
    id,
    name: @name,
    minutes: @minutes,
    needs: once_each(@needs),
    after: once_each(@after.filter(it => not day.has_deleted(it))),
    hands_on,
  }
}

fn once_each(ids: [Int]) -> List<Int> {
  claim every id: Int { result.has(id) == ids.has(id) }

  var distinct = List<Int>()
  for id in Set.of(ids) { distinct.push(id) }
  distinct.sorted()
}

export mutation add(user: User, edit db: State, day_id: Text, chore: ChoreForm) {
  organizer = access.organizer(db, user, day_id)
  revise(edit db, organizer, day => {
    added = chore.to_chore(day, day.next_id)
    day.recipe.chores.push(added)
  })
}

export mutation update(
  user: User,
  edit db: State,
  day_id: Text,
  id: Int,
  change: Edit<ChoreForm>,
) -> ChoreForm {
  organizer = access.organizer(db, user, day_id)
  saved = organizer.day(db)
  entered = change.over(ChoreForm(organizer.chore(db, id), saved.deleted))
  edited = entered.to_chore(saved, id)
  deleted = saved.deleted.map(offered => offered.after_edit(id, entered.after))
  revise(edit db, organizer, day => {
    day.deleted = deleted
    for edit chore in day.recipe.chores {
      if chore.id == id { chore = edited }
    }
  })

  ChoreForm(edited, deleted)
}

export mutation delete(user: User, edit db: State, day_id: Text, seen: Seen<Chore>) {
  (organizer, id) = (access.organizer(db, user, day_id), seen.value.id)
  seen.check_unchanged(organizer.chore(db, id))
  gone_for_good = organizer.offer(db)
  revise(edit db, organizer, day => {
    day.deleted = DeletedChore(day.recipe, seen.value)
    day.recipe.remove_chore(id)
  })

  if gone_for_good is some(gone) { places.close(edit db, organizer, gone.chore.id) }
  lists.take_off_deleted(edit db, organizer, id)
}

export query offer(user: User, db: State, day_id: Text) -> Chore? {
  access.viewer(db, user, day_id).offer(db)?.chore
}

export mutation bring_back(user: User, edit db: State, day_id: Text, seen: Seen<Chore>) {
  organizer = access.organizer(db, user, day_id)
  saved = organizer.day(db)
  deleted = saved.deleted else fail calls.invalid("There's no chore to bring back any more.")
  seen.check_unchanged(deleted.chore, "Only the last chore that was deleted can be brought back.")
  if naming.flaw_in_bringing_back(deleted, saved.recipe) is some(flaw) { fail calls.invalid(flaw) }

  revise(edit db, organizer, day => {
    deleted.put_into(edit day.recipe)
    day.deleted = none
  })

  // The organizer may not add to another's list, so anyone else has it back by claiming it.
  id = deleted.chore.id
  if places.is_kept(db, organizer, id) { lists.add_to_own_list(edit db, organizer, id) }
}

// ## Equipment

pub data EquipmentForm { name: Name, count: Count = 1 }

export mutation add_equipment(user: User, edit db: State, day_id: Text, kind: EquipmentForm) {
  organizer = access.organizer(db, user, day_id)
  revise(edit db, organizer, day => {
    day.recipe.equipment.push(Equipment { id: day.next_id, name: kind.name, count: kind.count })
  })
}

export mutation update_equipment(
  user: User,
  edit db: State,
  day_id: Text,
  id: Int,
  change: Edit<EquipmentForm>,
) -> EquipmentForm {
  organizer = access.organizer(db, user, day_id)
  saved = organizer.equipment(db, id)
  edited = change.over(EquipmentForm { name: saved.name, count: saved.count })
  revise(edit db, organizer, day => {
    for edit kind in day.recipe.equipment {
      if kind.id == id {
        kind = Equipment { id, name: edited.name, count: edited.count }
      }
    }
  })

  edited
}

export mutation delete_equipment(user: User, edit db: State, day_id: Text, seen: Seen<Equipment>) {
  (organizer, id) = (access.organizer(db, user, day_id), seen.value.id)
  seen.check_unchanged(organizer.equipment(db, id))
  revise(edit db, organizer, day => day.recipe.remove_equipment(id))
}

// ## For tabs that are still open on the last release

// Their Chores screen calls this in place of `forms`. It can go in the release after this one.
export query links(user: User, db: State, day_id: Text) -> Map<Int, List<Int>> {
  viewer = access.viewer(db, user, day_id)
  deleted = viewer.offer(db)
  Map.of(viewer.day(db).recipe.chores, chore => (chore.id, ChoreForm(chore, deleted).after))
}
