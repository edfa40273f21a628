// What would make a recipe impossible to play, in words for the organizer.
import /share/recipe { Chore, max_chores, max_equipment, Recipe }
import ./cycles
import ./naming

pub fn find(recipe: Recipe) -> Text? {
  claim if result is none { recipe.chores.size <= 60 and recipe.equipment.size <= 12 }
  claim if result is none {
    every chore in recipe.chores { has_what_it_needs(chore, recipe) }
  }

  claim if result is none and recipe.chores.all_distinct(it => it.id) { has_no_circle(recipe) }

  if recipe.chores.size > max_chores { return "A day can have up to {max_chores} chores." }
  if recipe.equipment.size > max_equipment {
    return "A day can have up to {max_equipment} kinds of equipment."
  }

  if recipe.chores.any(chore => refers_to_nothing(recipe, chore)) {
    return "Something that this chore needs has been deleted."
  }

  naming.flaw_in_recipe(recipe) else circle(recipe)
}

fn refers_to_nothing(recipe: Recipe, chore: Chore) -> Bool {
  chore.needs.any(id => recipe.kind(id) is none) or chore.after.any(id => recipe.chore(id) is none)
}

fn circle(recipe: Recipe) -> Text? {
  claim if result is none and recipe.chores.all_distinct(it => it.id) { has_no_circle(recipe) }

  arrows = Map.of(recipe.chores, chore => (chore.id, copy chore.after))

  for at, chore in recipe.chores {
    invariant every earlier in recipe.chores[..at] {
      every way: List<Int> { not cycles.is_way_round(way, earlier.id, arrows) }
    }

    ids = cycles.shortest_through(chore.id, arrows) else continue
    names = recipe.chore_names(ids + [chore.id]).map(name => "“{name}”")
    return "That would go in a circle: {names.join(" after ")}."
  }

  prove if recipe.chores.all_distinct(it => it.id) { has_no_circle(recipe) } by {
    circles_follow_arrows(recipe, arrows)
  }

  none
}

// ## What's proved

spec fn has_what_it_needs(chore: Chore, recipe: Recipe) -> Bool {
  (every id in chore.needs {
    any kind in recipe.equipment { kind.id == id }
  })
    and every id in chore.after {
      any earlier in recipe.chores { earlier.id == id }
    }
}

spec fn has_no_circle(recipe: Recipe) -> Bool {
  every ids: List<Int> { not is_circle(ids, recipe) }
}

spec fn is_circle(ids: [Int], recipe: Recipe) -> Bool {
  ids.size > 0
    and comes_after(ids[ids.size - 1], ids[0], recipe)
    and every i in 1..ids.size { comes_after(ids[i - 1], ids[i], recipe) }
}

spec fn comes_after(later: Int, earlier: Int, recipe: Recipe) -> Bool {
  any chore in recipe.chores { chore.id == later and chore.after.has(earlier) }
}

proof fn circles_follow_arrows(recipe: Recipe, arrows: Map<Int, List<Int>>) {
  require every chore in recipe.chores { arrows.get(chore.id) == chore.after }
  claim every ids: List<Int> {
    if is_circle(ids, recipe) {
      cycles.is_way_round(ids, ids[0], arrows)
        and comes_after(ids[0], ids[if ids.size > 1 { 1 } else { 0 }], recipe)
    }
  }
}
