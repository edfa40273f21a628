// A recipe is what the organizer writes: a day's equipment and its chores.

pub const max_chores = 60
pub const max_equipment = 12

pub type Name = Text
  where not it.is_blank() and it.char_count() <= 40, "Enter a name of up to 40 characters."

pub type Count = Int where 1 <= it <= 12, "Enter a number from 1 to 12."
pub type Minutes = Int where 1 <= it <= 480, "A chore takes from 1 to 480 minutes."
pub type HandsOn = Int where 1 <= it <= 480, "Hands-on minutes go from 1 to the chore's minutes."

// One kind of equipment, such as burners, and how many the family has.
pub data Equipment { key id: Int, name: Name, count: Count }

// A chore `needs` one of each kind of equipment that's listed, and comes `after` the chores that
// are. Both lists hold ids. If it has `hands_on` minutes, it cooks by itself once they're up. With
// none it's hands-on throughout, and there's no other way to write that.
pub data Chore {
  key id: Int,
  name: Name,
  minutes: Minutes,
  needs: List<Int> = [],
  after: List<Int> = [],
  hands_on: HandsOn? = none,
} where (hands_on else 0) < minutes

pub fn Chore.cooks(self) -> Bool { @hands_on is not none }

// How long it keeps its person.
pub fn Chore.work(self) -> Int {
  claim 1 <= result <= @minutes and (result < @minutes) == @cooks()

  @hands_on else @minutes
}

// Both lists are in the order of their ids, which is the order that they were added in.
pub data Recipe { equipment: List<Equipment> = [], chores: List<Chore> = [] }

pub fn Recipe.chore(self, id: Int) -> Chore? { @chores.first_where(it => it.id == id) }
pub fn Recipe.kind(self, id: Int) -> Equipment? { @equipment.first_where(it => it.id == id) }

pub fn Recipe.highest_id(self) -> Int {
  (@chores.map(it => it.id) + @equipment.map(it => it.id)).max() else 0
}

pub fn Recipe.chores_with(self, ids: [Int]) -> List<Chore> { ids.filter_map(id => @chore(id)) }

pub fn Recipe.chore_names(self, ids: [Int]) -> List<Text> {
  @chores_with(ids).map(it => Text(it.name))
}

pub fn Recipe.equipment_names(self, ids: [Int]) -> List<Text> {
  ids.filter_map(id => @kind(id).map(it => Text(it.name)))
}

pub fn Recipe.remove_chore(edit self, id: Int) {
  spec others = (old @chores).filter(it => it.id != id)
  claim @equipment == old @equipment and @chores.size == others.size
  claim every i, chore in @chores { chore == others[i].no_longer_after(id) }

  @chores.retain(it => it.id != id)
  for at, edit chore in @chores {
    invariant @chores.size == others.size
    invariant every i, other in @chores {
      other == if i < at { others[i].no_longer_after(id) } else { others[i] }
    }

    chore.after.retain(it => it != id)
  }
}

pub spec fn Chore.no_longer_after(self, id: Int) -> Chore {
  Chore { ..self, after: @after.filter(it => it != id) }
}

pub fn Recipe.remove_equipment(edit self, id: Int) {
  @equipment.retain(it => it.id != id)
  for edit chore in @chores { chore.needs.retain(it => it != id) }
}
