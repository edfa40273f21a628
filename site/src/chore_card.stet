// How chores are shown on the lists.
import ../../share/recipe { Chore }
import ../../src/lists { Board }
import ./words

pub view ChoreCard(board: Board, chore: Chore, children: view()) {
  <div class="chore">
    <strong>{chore.name}</strong>
    <div class="facts">
      <span>
        "{chore.minutes} min"
        if chore.hands_on is some(hands_on) { " ({hands_on} hands-on)" }
      </span>
      for i, kind in board.recipe.equipment if chore.needs.has(kind.id) {
        <span class="badge hue-{i % 6 + 1}">{kind.name}</span>
      }
    </div>
    if not chore.after.is_empty() {
      earlier = board.recipe.chores_with(chore.after).map(it => with_owner(board, it))
      <small class="muted">"After {earlier.join(", ")}"</small>
    }
    children()
  </div>
}

fn with_owner(board: Board, chore: Chore) -> Text {
  owner = board.lists.first_where(list => list.chores.has(chore.id)) else return chore.name
  if owner.is_mine { "{chore.name} (you)" } else { "{chore.name} ({owner.name})" }
}

pub view ListTotal(chores: [Chore]) {
  if not chores.is_empty() {
    <small class="muted end total">
      "{chores.size.with_noun("chore", "chores")} · {words.length(chores.sum(it => it.work()))}"
    </small>
  }
}
