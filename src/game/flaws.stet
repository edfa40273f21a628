// What would make a recipe impossible to play, in words for the organizer.
import unicode
import /share/recipe { Chore, max_chores, max_equipment, Recipe }
import ./cycles

pub fn find(recipe: Recipe) -> Text? {
  if recipe.chores.size > max_chores { return "A day can have up to {max_chores} chores." }
  if recipe.equipment.size > max_equipment {
    return "A day can have up to {max_equipment} kinds of equipment."
  }

  if recipe.chores.any(chore => refers_to_nothing(recipe, chore)) {
    return "Something that this chore needs has been deleted."
  }

  repeated_name(recipe.chores.map(it => Text(it.name)))
    else repeated_name(recipe.equipment.map(it => Text(it.name)))
    else circle(recipe)
}

fn refers_to_nothing(recipe: Recipe, chore: Chore) -> Bool {
  chore.needs.any(id => recipe.kind(id) is none) or chore.after.any(id => recipe.chore(id) is none)
}

fn repeated_name(names: [Text]) -> Text? {
  keys = names.map(name => unicode.name_key(name))
  for i, key in keys {
    if keys[i + 1..].has(key) {
      return "“{names[i]}” is already listed. Choose another name."
    }
  }

  none
}

fn circle(recipe: Recipe) -> Text? {
  arrows = Map.of(recipe.chores, chore => (chore.id, copy chore.after))
  for chore in recipe.chores {
    ids = cycles.shortest_through(chore.id, arrows) else continue
    names = recipe.chore_names(ids + [chore.id]).map(name => "“{name}”")
    return "That would go in a circle: {names.join(" after ")}."
  }

  none
}
