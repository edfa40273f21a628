// What a day remembers of a deleted chore, so that it can be brought back.
import /share/recipe { Chore, Recipe }
import ./lookalikes

// `later` has the ids of the chores that came after it. `namesakes` has the names that already
// looked like its own, which only an earlier release could have saved.
pub data DeletedChore { chore: Chore, later: List<Int>, namesakes: List<Text> }

// `recipe` still has the chore.
pub fn DeletedChore.new(recipe: Recipe, chore: Chore) -> DeletedChore {
  later = recipe.chores.filter(it => it.after.has(chore.id)).map(it => it.id)
  namesakes =
    recipe.chores.filter(it => it.id != chore.id and look_alike(it, chore)).map(it => Text(it.name))
  DeletedChore { chore, later, namesakes }
}

// Ids are never used twice and are listed in order, so its id says where it goes. Its earlier
// chores are all still there, or one of those would be the last that was deleted.
pub fn DeletedChore.put_into(self, edit recipe: Recipe) {
  id = @chore.id
  for edit other in recipe.chores {
    if @later.has(other.id) { other.after.insert(other.after.count(it => it < id), id) }
  }

  needs = @chore.needs.filter(kind => recipe.kind(kind) is not none)
  recipe.chores.insert(recipe.chores.count(it => it.id < id), Chore { ..@chore, needs })
}

// The chore that has taken its name.
pub fn DeletedChore.rival_in(self, recipe: Recipe) -> Chore? {
  recipe.chores.first_where(it => look_alike(it, @chore) and not @namesakes.has(it.name))
}

fn look_alike(one: Chore, other: Chore) -> Bool {
  lookalikes.key(one.name) == lookalikes.key(other.name)
}
