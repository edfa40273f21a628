// Every attempt that a family has made, with a bar for how long it took.
import icons { Icon }
import widgets/relative_time { RelativeTime }
import ../../src/attempts { Score }
import ../../src/days
import ./day_layout { DayLayout }
import ./words

view AttemptsScreen(day_id: Text) at "/days/{day_id}/attempts" in DayLayout {
  live day = await Server.days.one(day_id)
  live scoreboard = await Server.attempts.scoreboard(day_id)
  live longest = @scoreboard.scores.filter_map(it => it.finish).max() else 1

  if @scoreboard.best is some(best) and best.finish is some(finish) {
    <div class="banner">
      <hgroup>
        <h2>"The family's best is {words.length(finish)}"</h2>
        <p>
          "Attempt {best.number} had it all done at {words.clock(@day.details.starts, finish)}."
        </p>
      </hgroup>
      <a class="button" href="/days/{day_id}/attempts/{best.number}">"See how it went"</a>
    </div>
  }
  if @scoreboard.scores.is_empty() {
    <p class="empty">"Nothing has been played yet. Claim every chore, and then play the lists."</p>
  } else {
    <ul class="card scores">
      for score in @scoreboard.scores.reversed() {
        <ScoreRow
          day_id={day_id}
          score={score}
          longest={@longest}
          is_best={@scoreboard.best?.number == score.number}
        />
      }
    </ul>
  }
}

view ScoreRow(day_id: Str, score: Score, longest: Int, is_best: Bool) {
  <li class.best={is_best} class.outdated={not score.counts}>
    <div>
      <a href="/days/{day_id}/attempts/{score.number}">"Attempt {score.number}"</a>
      <small class="muted">
        "{score.played_by}, " <RelativeTime at={score.played_at} is_past={true}/>
      </small>
    </div>
    if score.finish is some(finish) {
      <span class="result bar" style.width="{finish * 100 / longest}%">{words.length(finish)}</span>
    } else {
      <span class="result danger"><Icon name={icons.refresh_cw}/>"Stuck in a circle"</span>
    }
    if is_best {
      <span class="badge success"><Icon name={icons.trophy}/>"Best"</span>
    }
    if score.people_needed is some(count) {
      <span class="badge">"Needs {count} people"</span>
    } else if not score.counts {
      <span class="badge">"Other chores"</span>
    }
  </li>
}
