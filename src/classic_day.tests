// The classic passata day that a new day can start from.
import test_tabs { BrowserTab, css, open_tab }
import server/scenarios
import ./account { join_by_form }
import ./attempts
import ./chores
import ./days
import ./main { play }
import ./helpers/classic { classic_day_alone, fill_the_waits, lunch }
import ./helpers/requests { change_chore, details_of, floor_of, try_lists }
import ./helpers/screens { open_attempt, open_chores }

with scenarios, test_tabs

test "someone alone can do the classic day in its 7 h 30 min of work" {
  play(() => {
    (day, nonna) = classic_day_alone()
    expect open_chores(nonna, day).is_visible("21 chores, with 7 h 30 min of work to share.")
    expect floor_of(nonna, day) == 450
    first = nonna.send(Server.attempts.report(day, try_lists(nonna, day)))
    expect first.score.finish == 480 and not first.is_unbeatable
    expect first.waits.map(it => "{it.end - it.start} before {first.jobs[it.job].chore.name}")
      == ["10 before Jar the Romas", "20 before Cook lunch"]

    fill_the_waits(nonna, day)
    expect open_attempt(nonna, day).is_visible("7 h 30 min can't be beaten. Bravi!")
  })
}

test "five of the classic chores cook, and a copy keeps its source's hands-on minutes" {
  play(() => {
    (day, nonna) = classic_day_alone()
    change_chore(nonna, day, lunch, chore => { chore.hands_on = 15 })
    next_year = nonna.send(Server.days.start(:copy_of(day), details_of("Next year"), "Nonna"))
    cooking = nonna.send(Server.chores.all(next_year)).chores.filter(it => it.cooks())
    expect cooking.map(it => "{it.name}: {it.work()}") == [
      "Sterilize the jars: 5",
      "Simmer the Romas: 10",
      "Simmer the Marzanos: 10",
      "Seal the Romas: 10",
      "Seal the Marzanos: 10",
      "Cook lunch: 15",
    ]
  })
}

// Moves a chore up its list by the keyboard, which does what dragging it would.
fn move_above(tab: BrowserTab, name: Str, other: Str) {
  list = tab.texts(css(".mine .chore strong"))
  tab.press_in("Move {name}", "space")
  for _ in (list.find(other) else never)..(list.find(name) else never) { tab.press("arrowup") }
  tab.press("space")
}

test "the example in README.md goes as it says" {
  set_time_limit(3m)
  play(() => {
    tab = open_tab("/")
    join_by_form(tab, "nonna")
    tab.click("Organize a day")
    tab.type("Title", "Passata")
    tab.click("Start the day")
    for _ in 0..21 {
      tab.click(css(".unclaimed li:first-child > button", text: "Claim"))
    }

    tab.click("Play the lists")
    expect tab.texts(css(".banner h2, .banner dd"))[..3] == ["All done at 4:00 PM", "8 h", "30 min"]

    tab.click("Revise your list")
    move_above(tab, "Write the labels", "Jar the Romas")
    move_above(tab, "Set the long table", "Cook lunch")
    tab.click("Play the lists")
    expect tab.is_visible("All done at 3:30 PM")
    expect tab.is_visible("7 h 30 min can't be beaten. Bravi!")
  })
}
