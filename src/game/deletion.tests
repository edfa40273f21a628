import random
import ./plans { burner, chore, mill, plan_of, random_recipe }

test "deleting any chore and bringing it back leaves the recipe as it was" (seed: u32) {
  var rng = random.new(seed)
  chore_count = 1 + rng.below(60)
  var written = random_recipe(edit rng, chore_count)
  written.chores.sort_by(it => it.id)
  for doomed in written.chores {
    var revised = copy written
    revised.remove_chore(doomed.id)
    DeletedChore(written, doomed).put_into(edit revised)
    expect revised == written
  }
}

test "a chore comes back without deleted equipment, and other edits are kept" {
  milling = chore(2, 30, needs: [mill, burner], after: [1], hands_on: 5)
  var written =
    plan_of([[chore(1, 10), copy milling, chore(3, 10, after: [1, 2]), chore(4, 10)]]).recipe()
  deleted = DeletedChore(written, milling)
  written.remove_chore(2)
  written.remove_equipment(mill)
  written.chores[1] = chore(3, 25, after: [4])
  written.chores.push(chore(5, 10))
  deleted.put_into(edit written)
  expect written.chores == [
    chore(1, 10),
    Chore { ..milling, needs: [burner] },
    chore(3, 25, after: [2, 4]),
    chore(4, 10),
    chore(5, 10),
  ]
}
