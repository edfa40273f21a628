// Whether a name may be used, and what someone is told if it may not. A person's name is compared
// only with those of the day's other people, a chore's with its chores, and likewise for equipment.
//
// Earlier releases accepted names that are now refused, and their days have to open and be edited.
// So there are two tests:
// - Every saved name has to pass the loose one, which every release has applied: no two have the
//   same `unicode.name_key`, as "Wash" and "WASH" do.
// - A new name also has to pass the strict one, by what lookalikes.stet says is drawn: it
//   `is_readable`, and no two `are_alike`.
//
// A name is new if its day didn't have it before the change. There are two exceptions:
// - A name that someone enters for themselves is always new, even if it's the one that they have.
// - The name of a chore that's brought back isn't new, unless a rival has taken it.
import unicode
import /share/recipe { Chore, Recipe }
import ./deletion { DeletedChore }
import ./lookalikes { are_alike, is_readable }

// ## Refusals

const unreadable = "That name can't be read. Try typing it again."

fn already_listed(name: Str) -> Text { "“{name}” is already listed. Choose another name." }
fn already_called(name: Str) -> Text { "Someone here is already called {name}. Try a nickname." }

fn taken_by(rival: Chore) -> Text {
  "That name is taken. Rename the chore that's now called “{rival.name}”."
}

// ## The loose test, for every saved name

// Returns the first name that a later one repeats.
pub fn first_repeated(names: [Text]) -> Text? {
  keys = names.map(name => unicode.name_key(name))
  for i, key in keys {
    if keys[i + 1..].has(key) { return names[i] }
  }

  none
}

pub fn flaw_in_recipe(recipe: Recipe) -> Text? {
  name = try (first_repeated(chore_names(recipe)) else first_repeated(equipment_names(recipe)))
  already_listed(name)
}

fn chore_names(recipe: Recipe) -> List<Text> { recipe.chores.map(it => Text(it.name)) }
fn equipment_names(recipe: Recipe) -> List<Text> { recipe.equipment.map(it => Text(it.name)) }

// ## The strict test, for new names

// Returns the first name that wasn't there `before`, and can't be read or looks like another.
pub fn first_unclear(before: [Text], now: [Text]) -> Text? {
  now.first_where(name => {
    not before.has(name) and (not is_readable(name) or now.count(it => are_alike(it, name)) > 1)
  })
}

// `deleted` is the chore that was on offer before the edit.
pub fn flaw_in_edit(saved: Recipe, deleted: DeletedChore?, revised: Recipe) -> Text? {
  var known_chores = chore_names(saved)
  if deleted is some(offered)
      and revised.chore(offered.chore.id) is not none
      and rival_of(offered, saved) is none {
    known_chores.push(offered.chore.name)
  }

  name = try (first_unclear(known_chores, chore_names(revised))
    else first_unclear(equipment_names(saved), equipment_names(revised)))
  if is_readable(name) { already_listed(name) } else { unreadable }
}

// A circle of waits is reported by name, so a reader has to be able to tell whose each one is. The
// checks on every save judge this by `first_unclear` and `first_repeated`, so it uses neither.
pub fn flaw_in_nickname(name: Str, others: [Text]) -> Text? {
  claim if result is none {
    every other in others { are_told_apart(other, name) }
  }

  if not is_readable(name) { return unreadable }
  others.first_where(it => are_alike(it, name)).map(it => already_called(it))
}

// ## A deleted chore's name
//
// Its namesakes are the names that already looked like its own as it was deleted, which only an
// earlier release could have saved. Any other chore whose name looks like its own is a rival.

pub fn namesakes_of(chore: Chore, recipe: Recipe) -> List<Text> {
  recipe.chores
    .filter(it => it.id != chore.id and are_alike(it.name, chore.name))
    .map(it => Text(it.name))
}

// An earlier release took fewer names to look alike, so a chore that it deleted may have more
// namesakes than it recorded. In each such pair, one of the names now can't be read.
pub fn add_missed_namesakes(edit deleted: DeletedChore, recipe: Recipe) {
  for other in recipe.chores {
    are_readable = is_readable(other.name) and is_readable(deleted.chore.name)
    if are_alike(other.name, deleted.chore.name) and not are_readable {
      deleted.namesakes.push(other.name)
    }
  }
}

fn rival_of(deleted: DeletedChore, recipe: Recipe) -> Chore? {
  recipe.chores.first_where(it => {
    are_alike(it.name, deleted.chore.name) and not deleted.namesakes.has(it.name)
  })
}

pub fn flaw_in_bringing_back(deleted: DeletedChore, recipe: Recipe) -> Text? {
  rival_of(deleted, recipe).map(it => taken_by(it))
}

// ## What's proved

// This is what state.stet proves of any two people in a day, starting from a new server. It asks
// only that their names aren't drawn the same, which is the plain half of `are_alike`.
pub spec fn are_told_apart(name: Str, other: Str) -> Bool {
  if lookalikes.key(name) returns key and lookalikes.key(other) returns other_key {
    key != other_key
  }
}
