// Chores that cook by themselves, through the server and the page. Every day starts at 8:00 AM.
import calls { Edit }
import tasks
import test_tabs { BrowserTab, css }
import server/scenarios { TestClient, wait }
import ./account { joined }
import ./attempts { try_lists }
import ./chores { ChoreForm, EquipmentForm, change_chore, chore_of }
import ./days { start_day }
import ./lists { claim_all }
import ./main { play }

with scenarios, test_tabs

// The ids in a day that `day_with` starts, if Simmer is its first chore.
const burner = 1
const simmer = 2

fn simmering() -> ChoreForm {
  ChoreForm { name: "Simmer", minutes: 60, hands_on: 10, needs: [burner] }
}

// Nonna organizes it. The chores' ids count from 2.
fn day_with(listed: [ChoreForm], burners: Int = 1) -> (Text, TestClient) {
  nonna = joined("nonna")
  day = start_day(nonna, name: "Nonna")
  nonna.send(Server.chores.add_equipment(day, EquipmentForm { name: "Burner", count: burners }))
  for chore in listed { nonna.send(Server.chores.add(day, chore)) }
  (day, nonna)
}

const label = 3

fn simmer_label_and_sweep() -> (Text, TestClient) {
  (day, nonna) = day_with([
    simmering(),
    ChoreForm { name: "Label", minutes: 30 },
    ChoreForm { name: "Sweep", minutes: 40 },
  ])

  claim_all(nonna, day, [simmer, label, 4])
  (day, nonna)
}

// ## Writing hands-on minutes

const minutes_field = "Minutes it takes"
const hands_on_field = "Hands-on minutes (optional)"

fn simmers_figures(nonna: TestClient, day: Str) -> (Int, Int) {
  saved = chore_of(nonna, day, simmer)
  (saved.minutes, saved.work())
}

fn save(tab: BrowserTab, field: Str, text: Str) {
  tab.type(field, text)
  tab.click("Save")
}

test "both figures are shown, and totals of work count the hands-on minutes" {
  play(() => {
    (day, nonna) = simmer_label_and_sweep()
    tab = nonna.open_tab("/days/{day}/chores")
    tab.click("Add a chore")
    for (field, text) in [("Chore's name", "Cool"), (minutes_field, "50"), (hands_on_field, "5")] {
      tab.type(field, text)
    }

    tab.click("Add")
    expect tab.texts(css("tbody td")).filter(it => it != "").join("|")
      == "Simmer|60 (10 hands-on)|Burner|Label|30|Sweep|40|Cool|50 (5 hands-on)"
    expect tab.is_visible("4 chores, with 1 h 25 min of work to share.")

    tab.visit("/days/{day}")
    expect tab.texts(css(".facts span:not(.badge)"))
      == ["60 min (10 hands-on)", "30 min", "40 min", "50 min (5 hands-on)"]
    expect tab.texts(css(".total")) == ["3 chores · 1 h 20 min", "1 chore · 5 min"]
  })
}

test "hands-on minutes that don't fit are refused, and the form says why" {
  play(() => {
    (day, nonna) = simmer_label_and_sweep()
    tab = nonna.open_tab("/days/{day}/chores")
    for (field, text, why) in [
      (hands_on_field, "0", "Hands-on minutes go from 1 to the chore's minutes."),
      (hands_on_field, "61", "A chore that takes 60 min can't have 61 hands-on minutes."),
      (hands_on_field, "2.5", "whole number"),
      (minutes_field, "9", "A chore that takes 9 min can't have 10 hands-on minutes."),
    ] {
      tab.click("Edit Simmer")
      save(tab, field, text)
      expect tab.has_text(css("dialog"), why)
      tab.click("Cancel")
    }

    expect simmers_figures(nonna, day) == (60, 10)
    too_many = ChoreForm { name: "Seal", minutes: 5, hands_on: 6 }
    expect nonna.send(Server.chores.add(day, too_many)) fails e and e.kind is :invalid
  })
}

test "a blank, or all the minutes, means hands-on throughout even if the minutes change" {
  play(() => {
    (day, nonna) = simmer_label_and_sweep()
    (name, id, field, text) = each(
      ("Label", label, hands_on_field, "30"),
      ("Simmer", simmer, hands_on_field, ""),
      ("Simmer", simmer, minutes_field, "10"),
    )

    tab = nonna.open_tab("/days/{day}/chores")
    tab.click("Edit {name}")
    save(tab, field, text)
    for minutes in [45, 5] {
      tab.click("Edit {name}")
      expect tab.value(hands_on_field) == ""
      save(tab, minutes_field, "{minutes}")
      saved = chore_of(nonna, day, id)
      expect saved.minutes == minutes and saved.work() == minutes
    }
  })
}

test "two screens can't leave more hands-on minutes than minutes between them" {
  play(() => {
    (day, nonna) = simmer_label_and_sweep()
    (one, other) = (nonna.open_tab("/days/{day}/chores"), nonna.open_tab("/days/{day}/chores"))
    for tab in [copy one, copy other] { tab.click("Edit Simmer") }
    save(one, minutes_field, "20")
    wait(5s)
    save(other, hands_on_field, "30")
    expect other.has_text(
      css("dialog"),
      "A chore that takes 20 min can't have 30 hands-on minutes.",
    )
    expect simmers_figures(nonna, day) == (20, 10)
  })
}

test "if those two edits arrive together, just one is saved" {
  play(() => {
    (day, nonna) = simmer_label_and_sweep()
    edits = [ChoreForm { ..simmering(), minutes: 20 }, ChoreForm { ..simmering(), hands_on: 30 }]
    statuses = tasks.map_index(2, i => {
      nonna.post_call(Server.chores.update(day, simmer, Edit.of(simmering(), edits[i]))).status()
    })

    expect statuses.sorted() == [200, 400]
    expect simmers_figures(nonna, day) == if statuses[0] == 200 { (20, 10) } else { (60, 30) }
  })
}

fn counting(nonna: TestClient, day: Str) -> List<Bool> {
  nonna.send(Server.attempts.scoreboard(day)).scores.map(it => it.counts)
}

test "attempts count only while the hands-on minutes are as they were" {
  play(() => {
    (day, nonna) = simmer_label_and_sweep()
    try_lists(nonna, day)
    nonna.send(Server.lists.move(day, simmer, none))
    try_lists(nonna, day)
    change_chore(nonna, day, simmer, chore => { chore.hands_on = 15 })
    expect counting(nonna, day) == [false, false]
    change_chore(nonna, day, simmer, chore => { chore.hands_on = 10 })
    expect counting(nonna, day) == [true, true]
    change_chore(nonna, day, label, chore => { chore.hands_on = 30 })
    expect counting(nonna, day) == [true, true] and try_lists(nonna, day) == 2
  })
}
