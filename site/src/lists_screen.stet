// A day's main screen has your list, the chores that are up for grabs, and everyone else's lists.
import icons { Icon }
import widgets/dialog
import ../../share/recipe { Chore }
import ../../src/attempts
import ../../src/lists { Board, RelativeList }
import ./chore_card { ChoreCard, ListTotal }
import ./day_layout { DayLayout }
import ./faces { NameTag }
import ./own_list { OwnList }
import ./play_banner { PlayBanner }
import ./timeline { Timeline }

view ListsScreen(day_id: Text) at "/days/{day_id}" in DayLayout {
  live board = await Server.lists.board(day_id)
  live scoreboard = await Server.attempts.scoreboard(day_id)

  <PlayBanner day_id={day_id} board={@board} scoreboard={@scoreboard}/>
  if @board.lists.size == 1 {
    <p class="alert">
      <span>"It's only you so far. " <a href="/days/{day_id}/family">"Call the family"</a></span>
    </p>
  }
  if @scoreboard.scores.last() is some(latest) {
    <LastAttempt day_id={day_id} number={latest.number}/>
  }
  <div class="board">
    for list in @board.lists if list.is_mine {
      <OwnList day_id={day_id} board={@board} list={list}/>
    }
    <div class="others">
      if not @board.unclaimed.is_empty() { <UpForGrabs day_id={day_id} board={@board}/> }
      for list in @board.lists if not list.is_mine {
        <TheirList day_id={day_id} board={@board} list={list}/>
      }
    </div>
  </div>
}

// Keeps the last timeline at hand while people revise.
view LastAttempt(day_id: Str, number: Int) {
  var is_open = false

  <div class="card stack last-attempt">
    <button class="ghost" aria-expanded={@is_open} on.click={@is_open = not @is_open}>
      <Icon name={if @is_open { icons.chevron_down } else { icons.chevron_right }}/>
      "Look back at attempt {number}"
    </button>
    if @is_open {
      <LoadedTimeline day_id={day_id} number={number} key={number}/>
    }
  </div>
}

view LoadedTimeline(day_id: Str, number: Int) {
  live report = Server.attempts.report(day_id, number)

  if @report is some(report) { <Timeline report={report}/> } else { <div class="skeleton"></div> }
}

view UpForGrabs(day_id: Str, board: Board) {
  <div class="card stack unclaimed">
    <div class="row">
      <h2>"Up for grabs"</h2>
      <ListTotal chores={board.recipe.chores_with(board.unclaimed)}/>
    </div>
    <ul>
      for chore in board.recipe.chores_with(board.unclaimed) {
        <li>
          <ChoreCard board={board} chore={chore}>
            for list in board.lists if list.brought_back.has(chore.id) {
              <small class="brought-back">
                if list.is_mine {
                  "This was yours. Claim it to have it back in its old place."
                } else {
                  "This was {list.name}'s before it was deleted."
                }
              </small>
            }
          </ChoreCard>
          <button
            class="small"
            aria-label="Claim {chore.name}"
            on.click={await Server.lists.claim_chore(day_id, chore.id)}
          >
            "Claim"
          </button>
        </li>
      }
    </ul>
  </div>
}

view TheirList(day_id: Str, board: Board, list: RelativeList) {
  fn put_back(chore: Chore) {
    if await dialog.confirm("Take “{chore.name}” off {list.name}'s list?", accept: "Take it off") {
      await Server.lists.put_back(day_id, chore.id, list.id)
    }
  }

  <div class="card stack notepad theirs color-{list.color}">
    <div class="row">
      <h3><NameTag name={list.name} color={list.color}/></h3>
      if list.is_ready { <span class="badge success">"Ready"</span> }
      <ListTotal chores={board.recipe.chores_with(list.chores)}/>
    </div>
    if list.chores.is_empty() { <p class="muted">"Nothing claimed yet."</p> }
    <ol class="list">
      for chore in board.recipe.chores_with(list.chores) {
        <li>
          <ChoreCard board={board} chore={chore}/>
          if board.is_organizer {
            <button
              class="ghost icon small"
              aria-label="Put back {chore.name}"
              data-tip="Put it back"
              on.click={await put_back(chore)}
            >
              <Icon name={icons.x}/>
            </button>
          }
        </li>
      }
    </ol>
  </div>
}
