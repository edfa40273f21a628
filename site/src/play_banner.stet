// Says how the family stands, and has the button that plays the lists.
import icons { Icon }
import locale
import router
import ../../share/score { is_unbeatable }
import ../../src/attempts { Scoreboard }
import ../../src/lists { Board }
import ./words

pub view PlayBanner(day_id: Str, board: Board, scoreboard: Scoreboard) {
  <div class="banner">
    <hgroup>
      <h2>{headline(scoreboard)}</h2>
      <p>{next_step(board, scoreboard)}</p>
    </hgroup>
    if not board.recipe.chores.is_empty() {
      <dl><div><dt>"No lists can go below"</dt><dd>{words.length(scoreboard.floor)}</dd></div></dl>
    }
    if board.recipe.chores.is_empty() {
      if board.is_organizer {
        <a class="button" href="/days/{day_id}/chores">"List the chores"</a>
      }
    } else if scoreboard.current is some(number) and board.unclaimed.is_empty() {
      <a class="button" href="/days/{day_id}/attempts/{number}">"See how it went"</a>
    } else {
      <button disabled={not board.unclaimed.is_empty()} on.click={play_lists(day_id)}>
        <Icon name={icons.play}/>"Play the lists"
      </button>
    }
  </div>
}

action play_lists(day_id: Text) {
  skip if running

  number = await Server.attempts.play_lists(day_id)
  router.push("/days/{day_id}/attempts/{number}?watch=true")
}

fn headline(scoreboard: Scoreboard) -> Text {
  match scoreboard.best?.finish {
    some(best) if is_unbeatable(best, scoreboard.floor) => words.unbeatable(best)
    some(best) => "The time to beat is {words.length(best)}"
    none => "No time on the board yet"
  }
}

fn next_step(board: Board, scoreboard: Scoreboard) -> Text {
  if board.recipe.chores.is_empty() { return "First the organizer lists the chores." }
  if not board.unclaimed.is_empty() {
    return "{board.unclaimed.size.with_noun("chore still needs", "chores still need")} a pair of hands."
  }

  thinking = board.lists.filter(it => not it.is_ready and not it.chores.is_empty())
  match scoreboard.current {
    some(number) if is_unbeatable(scoreboard.best?.finish, scoreboard.floor) =>
      "These lists were attempt {number}."
    some(number) =>
      "These lists were attempt {number}. Reorder yours or trade a chore, and play again."
    none if thinking.is_empty() => "Every list is ready. Everyone to the courtyard!"
    none =>
      "Every chore is claimed. Still thinking: {locale.list(thinking.map(it => copy it.name))}."
  }
}
