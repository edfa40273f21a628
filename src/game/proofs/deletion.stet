// The steps behind deletion.stet's claim.
part of deletion

fn deleted_and_brought_back(recipe: Recipe, at: Int) -> Recipe {
  proved require 0 <= at < recipe.chores.size and is_well_kept(recipe)
  claim result == recipe

  (chores, id) = (recipe.chores, recipe.chores[at].id)
  deleted = DeletedChore(recipe, chores[at])
  var revised = copy recipe
  revised.remove_chore(id)
  proof leaving_one_out(chores, at, it => it.id != id)
  spec left = revised.chores
  prove left.size == chores.size - 1
  prove every i, other in left {
    other == chores[if i < at { i } else { i + 1 }].no_longer_after(id)
  }

  prove every other in chores { deleted.later.has(other.id) == other.after.has(id) }
  prove every other in chores { deleted.as_if_back(other.no_longer_after(id)) == other } by {
    ids_go_back(other.after, id)
  }

  prove every i, other in left {
    deleted.as_if_back(other) == chores[if i < at { i } else { i + 1 }]
  }

  proof counting_the_first(left, at, it => it.id < id)
  prove every kind in chores[at].needs { revised.kind(kind) is not none }
  deleted.put_into(edit revised)
  prove revised.chores[at] == chores[at]
  prove every i, chore in chores { revised.chores[i] == chore }
  revised
}

proof fn ids_go_back(ids: [Int], id: Int) {
  require is_in_order(ids)

  spec left = ids.filter(it => it != id)
  spec at = left.count(it => it < id)
  claim if ids.has(id) { left[..at] + [id] + left[at..] == ids } else { left == ids }

  if ids.find(id) is some(found) {
    leaving_one_out(ids, found, it => it != id)
    counting_the_first(left, found, it => it < id)
  } else {
    filter_all(ids, it => it != id)
  }
}

proof fn leaving_one_out<T: Exact>(items: [T], at: Int, is_kept: fn(T) -> Bool) {
  require 0 <= at < items.size and every i, item in items { is_kept(item) == (i != at) }
  claim identical(items.filter(is_kept), items[..at] + items[at + 1..])

  prove identical(items, items[..at] + [items[at]] + items[at + 1..])

  filter_join(items[..at] + [items[at]], items[at + 1..], is_kept)
  filter_join(items[..at], [items[at]], is_kept)
  filter_all(items[..at], is_kept)
  filter_all(items[at + 1..], is_kept)
}

proof fn counting_the_first<T: Exact>(items: [T], size: Int, is_ahead: fn(T) -> Bool) {
  require 0 <= size <= items.size and every i, item in items { is_ahead(item) == (i < size) }
  claim items.count(is_ahead) == size

  if items.size > 0 { counting_the_first(items[1..], max(size - 1, 0), is_ahead) }
}
