// The heading and the links that go around each of a day's screens.
import icons { Icon }
import router
import ../../src/days
import ./layout { Shell }
import ./words

pub view DayLayout(day_id: Text, children: view()) at "/days/{day_id}" in Shell {
  live day = await Server.days.one(day_id)

  <title>{@day.details.title}</title>
  <header class="day-header">
    <hgroup>
      <h1>{@day.details.title}</h1>
      <p>{words.when(@day.details.date, @day.details.starts)}</p>
    </hgroup>
    <nav aria-label="This day">
      <a href="/days/{day_id}" aria-current={if is_open("") { "page" }}>
        <Icon name={icons.list_ordered}/>"Lists"
      </a>
      <a href="/days/{day_id}/chores" aria-current={if is_open("chores") { "page" }}>
        <Icon name={icons.cooking_pot}/>"Chores"
      </a>
      <a href="/days/{day_id}/family" aria-current={if is_open("family") { "page" }}>
        <Icon name={icons.users}/>"Family"
      </a>
    </nav>
  </header>
  children()
}

fn is_open(section: Str) -> Bool { (router.segments().get(2) else "") == section }
