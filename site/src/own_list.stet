// The list that someone can put in order.
import icons { Icon }
import extra/sortable { Sortable }
import ../../src/lists { Board, RelativeList }
import ./chore_card { ChoreCard, ListTotal }
import ./faces { Face }

pub view OwnList(day_id: Str, board: Board, list: RelativeList) {
  // A move shows at once, and goes back if the server refuses it.
  live order = after_moves(
    list.chores,
    Server.lists.move.pending.map(call => (call.args.chore_id, call.args.ahead_of)),
  )
  live chores = board.recipe.chores_with(@order)
  live is_ready = Server.lists.set_ready.pending_for(day_id)?.is_ready else list.is_ready

  <div class="card stack notepad mine color-{list.color}">
    <div class="row">
      <Face name={list.name} color={list.color}/>
      <h2>"Your list"</h2>
      <ListTotal chores={@chores}/>
    </div>
    if @chores.is_empty() {
      <p class="empty">"The chores that you claim go here."</p>
    } else {
      <Sortable
        items={@chores}
        id={chore => chore.id}
        name={chore => Text(chore.name)}
        label="Your list"
        on.move={Server.lists.move(day_id, value.id, value.before)}
      >
        view row(chore) {
          <ChoreCard board={board} chore={chore}>
            for name in board.recipe.chore_names(
              listed_later(@order, chore.id).filter(id => chore.after.has(id))
            ) {
              <small class="danger">"Put “{name}” above this, or you'll be stuck."</small>
            }
          </ChoreCard>
          <button
            class="ghost icon small"
            aria-label="Put back {chore.name}"
            data-tip="Put it back"
            on.click={await Server.lists.put_back(day_id, chore.id, list.id)}
          >
            <Icon name={icons.x}/>
          </button>
        }
      </Sortable>
      <small class="muted">"You'll work from top to bottom. Drag a chore to move it."</small>
      <label>
        <input
          type="checkbox"
          role="switch"
          checked={@is_ready}
          on.change={Server.lists.set_ready(day_id, checked)}
        />
        "My list is ready"
      </label>
    }
  </div>
}

// Each move is a chore, and the one that it goes ahead of.
fn after_moves(take order: List<Int>, moves: [(Int, Int?)]) -> List<Int> {
  for (chore_id, ahead_of) in moves {
    _ = order.remove(order.find(chore_id) else continue)
    order.insert(order.find_where(id => id == ahead_of) else order.size, chore_id)
  }

  order
}

fn listed_later(order: [Int], chore_id: Int) -> List<Int> {
  if order.find(chore_id) is some(at) { order[at + 1..] } else { [] }
}
