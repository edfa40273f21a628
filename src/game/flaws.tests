import /share/recipe { Equipment }

fn sound_recipe() -> Recipe {
  Recipe {
    equipment: [Equipment { id: 1, name: "Mill", count: 1 }],
    chores: [
      Chore { id: 2, name: "Wash", minutes: 10 },
      Chore { id: 3, name: "Mill", minutes: 30, needs: [1], after: [2] },
      Chore { id: 4, name: "Jar", minutes: 20, after: [2, 3] },
    ],
  }
}

expect find(sound_recipe()) is none
expect find(Recipe {}) is none

test "chores can't come after each other in a circle" {
  var changed = sound_recipe()
  changed.chores[0].after = [4]
  expect find(changed) == "That would go in a circle: “Wash” after “Jar” after “Wash”."
  changed.chores[0].after = [2]
  expect find(changed) == "That would go in a circle: “Wash” after “Wash”."
}

test "a chore can't need what isn't there" {
  var changed = sound_recipe()
  if each(true, false) { changed.chores[0].after = [1] } else { changed.chores[0].needs = [3] }
  expect find(changed) == "Something that this chore needs has been deleted."
}

test "two chores can't share a name" {
  var changed = sound_recipe()
  changed.chores[2].name = "WASH"
  expect find(changed) == "“Wash” is already listed. Choose another name."
}

test "removing a chore or some equipment leaves nothing that refers to it" {
  var changed = sound_recipe()
  changed.remove_chore(2)
  changed.remove_equipment(1)
  expect find(changed) is none and changed.chores[1].after == [3]
}
