// What a day remembers of a deleted chore, so that it can be brought back.
import /share/recipe { Chore, Recipe }
import ./naming

part proofs/deletion

// `later` has the ids of the chores that came after it. naming.stet explains `namesakes`.
pub data DeletedChore { chore: Chore, later: List<Int>, namesakes: List<Text> }

// `recipe` still has the chore.
pub fn DeletedChore.new(recipe: Recipe, chore: Chore) -> DeletedChore {
  claim result.chore == chore
  claim every id in result.later {
    any other in recipe.chores { other.id == id and other.after.has(chore.id) }
  }

  claim every other in recipe.chores {
    if other.after.has(chore.id) { result.later.has(other.id) }
  }

  later = recipe.chores.filter(it => it.after.has(chore.id)).map(it => it.id)
  DeletedChore { chore, later, namesakes: naming.namesakes_of(chore, recipe) }
}

// Ids are never used twice and are listed in order, so its id says where it goes. Its earlier
// chores are all still there, or one of those would be the last that was deleted.
pub fn DeletedChore.put_into(self, edit recipe: Recipe) {
  at = recipe.chores.count(it => it.id < @chore.id)
  needs = @chore.needs.filter(kind => recipe.kind(kind) is not none)
  recipe.chores = recipe.chores.map(other => @as_if_back(other))
  recipe.chores.insert(at, Chore { ..@chore, needs })
}

// Returns another chore as it would be with this one back, and so after it again if it was before.
pub fn DeletedChore.as_if_back(self, take other: Chore) -> Chore {
  if @later.has(other.id) {
    other.after.insert(other.after.count(it => it < @chore.id), @chore.id)
  }

  other
}

// Returns what's remembered once another chore's form is saved with these earlier chores. If the
// organizer had taken this one off that form, it doesn't come first again when it's back.
pub fn DeletedChore.after_edit(take self, edited_id: Int, earlier: [Int]) -> DeletedChore {
  if not earlier.has(@chore.id) { @later.retain(it => it != edited_id) }
  self
}

// ## What's proved

pub proof fn bringing_back_undoes_deleting(recipe: Recipe, at: Int) {
  require 0 <= at < recipe.chores.size and is_well_kept(recipe)
  claim if deleted_and_brought_back(recipe, at) returns revised { revised == recipe }
}

// The chores and each one's earlier chores are in order of id, and each needs only what it could.
spec fn is_well_kept(recipe: Recipe) -> Bool {
  every i, chore in recipe.chores {
    (every j in 0..i { recipe.chores[j].id < chore.id })
      and is_in_order(chore.after)
      and not chore.after.has(chore.id)
      and every id in chore.needs { recipe.equipment.any(it => it.id == id) }
  }
}

spec fn is_in_order(ids: [Int]) -> Bool {
  every i, id in ids {
    every j in 0..i { ids[j] < id }
  }
}
