// The heading and the links that go around each of a day's screens.
import icons { Icon }
import router
import widgets/toasts
import ../../src/attempts { Score }
import ../../src/days
import ./layout { Shell }
import ./words

pub view DayLayout(day_id: Text, children: view()) at "/days/{day_id}" in Shell {
  live day = await Server.days.one(day_id)
  live scoreboard = await Server.attempts.scoreboard(day_id)
  var attempts_seen = @scoreboard.scores.size

  task announce_attempts {
    restart on @scoreboard

    latest = copy (@scoreboard.scores.last() else return)
    if latest.number > @attempts_seen and latest.played_by != @day.my_name {
      announce(day_id, latest)
    }

    @attempts_seen = @scoreboard.scores.size
  }

  <title>{@day.details.title}</title>
  <header class="day-header">
    <hgroup>
      <h1>{@day.details.title}</h1>
      <p>{words.when(@day.details.date, @day.details.starts)}</p>
    </hgroup>
    <nav aria-label="This day">
      <a href="/days/{day_id}" aria-current={if is_open("") { "page" }}>
        <Icon name={icons.list_ordered}/>"Lists"
      </a>
      <a href="/days/{day_id}/attempts" aria-current={if is_open("attempts") { "page" }}>
        <Icon name={icons.trophy}/>"Attempts"
      </a>
      <a href="/days/{day_id}/chores" aria-current={if is_open("chores") { "page" }}>
        <Icon name={icons.cooking_pot}/>"Chores"
      </a>
      <a href="/days/{day_id}/family" aria-current={if is_open("family") { "page" }}>
        <Icon name={icons.users}/>"Family"
      </a>
    </nav>
  </header>
  children()
}

fn is_open(section: Str) -> Bool { (router.segments().get(2) else "") == section }

action announce(day_id: Text, score: Score) {
  overlap if running

  if await toasts.show_with_button("{score.played_by} has played the lists.", "Watch") {
    router.push("/days/{day_id}/attempts/{score.number}?watch=true")
  }
}
