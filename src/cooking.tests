// Chores that cook by themselves, through the server and the page. Every day starts at 8:00 AM.
import calls { Edit }
import tasks
import test_tabs { BrowserTab, css }
import server/scenarios { TestClient, wait }
import ./attempts
import ./chores { ChoreForm }
import ./days
import ./lists
import ./main { play }
import ./helpers/classic { classic_day_alone, fill_the_waits, lunch }
import ./helpers/nonnas_day {
  burner, day_with, label, simmer, simmer_and_seal, simmer_label_and_sweep, simmering,
  three_want_the_burner,
}
import ./helpers/requests {
  bring, change_chore, chore_of, claim_all, details_of, floor_of, try_lists,
}
import ./helpers/screens { chain_of, open_attempt, open_chores, replay_at, sheet_of }

with scenarios, test_tabs

// ## Writing hands-on minutes

const minutes_field = "Minutes it takes"
const hands_on_field = "Hands-on minutes (optional)"

fn simmers_figures(nonna: TestClient, day: Str) -> (Int, Int) {
  saved = chore_of(nonna, day, simmer)
  (saved.minutes, saved.work())
}

fn save(tab: BrowserTab, field: Str, text: Str) {
  tab.type(field, text)
  tab.click("Save")
}

test "both figures are shown, and totals of work count the hands-on minutes" {
  play(() => {
    (day, nonna) = simmer_label_and_sweep()
    tab = open_chores(nonna, day)
    tab.click("Add a chore")
    for (field, text) in [("Chore's name", "Cool"), (minutes_field, "50"), (hands_on_field, "5")] {
      tab.type(field, text)
    }

    tab.click("Add")
    expect tab.texts(css("tbody td")).filter(it => it != "").join("|")
      == "Simmer|60 (10 hands-on)|Burner|Label|30|Sweep|40|Cool|50 (5 hands-on)"
    expect tab.is_visible("4 chores, with 1 h 25 min of work to share.")

    tab.visit("/days/{day}")
    expect tab.texts(css(".facts span:not(.badge)"))
      == ["60 min (10 hands-on)", "30 min", "40 min", "50 min (5 hands-on)"]
    expect tab.texts(css(".total")) == ["3 chores · 1 h 20 min", "1 chore · 5 min"]
  })
}

test "hands-on minutes that don't fit are refused, and the form says why" {
  play(() => {
    (day, nonna) = simmer_label_and_sweep()
    tab = open_chores(nonna, day)
    for (field, text, why) in [
      (hands_on_field, "0", "Hands-on minutes go from 1 to the chore's minutes."),
      (hands_on_field, "61", "A chore that takes 60 min can't have 61 hands-on minutes."),
      (hands_on_field, "2.5", "whole number"),
      (minutes_field, "9", "A chore that takes 9 min can't have 10 hands-on minutes."),
    ] {
      tab.click("Edit Simmer")
      save(tab, field, text)
      expect tab.has_text(css("dialog"), why)
      tab.click("Cancel")
    }

    expect simmers_figures(nonna, day) == (60, 10)
    too_many = ChoreForm { name: "Seal", minutes: 5, hands_on: 6 }
    expect nonna.send(Server.chores.add(day, too_many)) fails e and e.kind is :invalid

    // The message is at the hands-on minutes, but mending the other field is enough.
    tab.click("Edit Simmer")
    save(tab, hands_on_field, "61")
    save(tab, minutes_field, "90")
    expect simmers_figures(nonna, day) == (90, 61)
  })
}

test "a blank, or all the minutes, means hands-on throughout even if the minutes change" {
  play(() => {
    (day, nonna) = simmer_label_and_sweep()
    (name, id, field, text) = each(
      ("Label", label, hands_on_field, "30"),
      ("Simmer", simmer, hands_on_field, ""),
      ("Simmer", simmer, minutes_field, "10"),
    )

    tab = open_chores(nonna, day)
    tab.click("Edit {name}")
    save(tab, field, text)
    for minutes in [45, 5] {
      tab.click("Edit {name}")
      expect tab.value(hands_on_field) == ""
      save(tab, minutes_field, "{minutes}")
      saved = chore_of(nonna, day, id)
      expect saved.minutes == minutes and saved.work() == minutes
    }
  })
}

test "two screens can't leave more hands-on minutes than minutes between them" {
  play(() => {
    (day, nonna) = simmer_label_and_sweep()
    (one, other) = (open_chores(nonna, day), open_chores(nonna, day))
    for tab in [copy one, copy other] { tab.click("Edit Simmer") }
    save(one, minutes_field, "20")
    wait(5s)
    save(other, hands_on_field, "30")
    expect other.has_text(
      css("dialog"),
      "A chore that takes 20 min can't have 30 hands-on minutes.",
    )
    expect simmers_figures(nonna, day) == (20, 10)
  })
}

test "if those two edits arrive together, just one is saved" {
  play(() => {
    (day, nonna) = simmer_label_and_sweep()
    edits = [ChoreForm { ..simmering(), minutes: 20 }, ChoreForm { ..simmering(), hands_on: 30 }]
    statuses = tasks.map_index(2, i => {
      nonna.post_call(Server.chores.update(day, simmer, Edit.of(simmering(), edits[i]))).status()
    })

    expect statuses.sorted() == [200, 400]
    expect simmers_figures(nonna, day) == if statuses[0] == 200 { (20, 10) } else { (60, 30) }
  })
}

fn counting(nonna: TestClient, day: Str) -> List<Bool> {
  nonna.send(Server.attempts.scoreboard(day)).scores.map(it => it.counts)
}

test "attempts count only while the hands-on minutes are as they were" {
  play(() => {
    (day, nonna) = simmer_label_and_sweep()
    try_lists(nonna, day)
    nonna.send(Server.lists.move(day, simmer, none))
    try_lists(nonna, day)
    change_chore(nonna, day, simmer, chore => { chore.hands_on = 15 })
    expect counting(nonna, day) == [false, false]
    expect nonna.open_tab("/days/{day}/attempts/1").texts(css(".banner p"))
      == ["The first time on the board."]
    change_chore(nonna, day, simmer, chore => { chore.hands_on = 10 })
    expect counting(nonna, day) == [true, true]
    change_chore(nonna, day, label, chore => { chore.hands_on = 30 })
    expect counting(nonna, day) == [true, true] and try_lists(nonna, day) == 2
  })
}

// ## Playing

test "someone labels and sweeps while their pot cooks, or rests until it's done" {
  play(() => {
    (day, nonna) = simmer_label_and_sweep()
    first = open_attempt(nonna, day)
    expect first.texts(css(".banner h2, .banner dd"))
      == ["All done at 9:20 AM", "1 h 20 min", "0 min"]
    expect floor_of(nonna, day) == 80
    expect sheet_of(first) == [
      "8:00 AM | Simmer Then it cooks by itself, and is done at 9:00 AM. | 10 min",
      "8:10 AM | Label | 30 min",
      "8:40 AM | Sweep | 40 min",
    ]
    expect chain_of(first) == [
      "Nonna: Simmer | Started first thing. | 8:00 AM to 8:10 AM",
      "Nonna: Label | Came next on Nonna's list. | 8:10 AM to 8:40 AM",
      "Nonna: Sweep | Came next on Nonna's list. | 8:40 AM to 9:20 AM",
    ]

    cooking = "“Simmer” is cooking until 9:00 AM"
    expect [9, 10, 59, 60].map(minute => replay_at(first, minute).join(" | "))
      == ["Simmer", "Label | {cooking}", "Sweep | {cooking}", "Sweep"]
    first.set_printing(true)
    expect first.is_visible("Then it cooks by itself, and is done at 9:00 AM.")
    first.set_printing(false)

    nonna.send(Server.lists.move(day, simmer, none))
    second = open_attempt(nonna, day)
    expect second.texts(css(".banner h2, .banner dd"))
      == ["All done at 10:10 AM", "2 h 10 min", "0 min"]
    expect chain_of(second).last()
      == "Nonna: Simmer | Came next on Nonna's list. | 9:10 AM to 10:10 AM"
    expect replay_at(second, 80) == ["Rests in the shade", "“Simmer” is cooking until 10:10 AM"]
  })
}

test "the lists don't suggest playing again once the best can't be beaten, whichever are played" {
  play(() => {
    (day, nonna) = simmer_label_and_sweep()
    for number in [1, 2] {
      try_lists(nonna, day)
      expect nonna.open_tab("/days/{day}").texts(css(".banner h2, .banner p"))
        == ["1 h 20 min can't be beaten. Bravi!", "These lists were attempt {number}."]
      nonna.send(Server.lists.move(day, simmer, none))
    }
  })
}

test "waits for a chore that cooks name it, and make no circle" {
  play(() => {
    (day, nonna) = day_with([
      simmering(),
      ChoreForm { name: "Jar", minutes: 20, after: [simmer] },
      ChoreForm { name: "Fry", minutes: 15, needs: [burner] },
    ])

    claim_all(nonna, day, [simmer, 3])
    claim_all(bring(nonna, day, "Sal"), day, [4])
    tab = open_attempt(nonna, day)
    expect tab.texts(css(".banner h2, .banner dd"))
      == ["All done at 9:20 AM", "1 h 20 min", "1 h 50 min", "1 h"]
    expect tab.count(css(".circle")) == 0
    expect tab.texts(css(".block.waits, .block.queues"))
      == ["Waits for Simmer", "Waits for Burner (Simmer)"]
    expect sheet_of(tab)[1] == "8:10 AM | Waits for “Simmer” to be done | 50 min"
    tab.click(css("[role=tab]", text: "Sal"))
    expect sheet_of(tab)[0] == "8:00 AM | Waits for the Burner, until “Simmer” is done | 60 min"
    expect chain_of(tab) == [
      "Nonna: Simmer | Started first thing. | 8:00 AM to 9:00 AM",
      "Nonna: Jar | Has to come after “Simmer”. | 9:00 AM to 9:20 AM",
    ]
  })
}

test "the chain doesn't blame someone who has walked away from their pot" {
  play(() => {
    (day, nonna) = day_with([simmering(), ChoreForm { name: "Jar", minutes: 20, after: [simmer] }])
    claim_all(nonna, day, [simmer])
    claim_all(bring(nonna, day, "Sal"), day, [3])
    expect chain_of(open_attempt(nonna, day))[1]
      == "Sal: Jar | Couldn't start until “Simmer” was done. | 9:00 AM to 9:20 AM"
  })
}

test "someone whose own pot has the burner isn't said to wait for themselves" {
  play(() => {
    (day, nonna) = simmer_and_seal(1)
    tab = open_attempt(nonna, day)
    expect tab.is_visible("All done at 9:40 AM") and floor_of(nonna, day) == 100
    expect sheet_of(tab)[1] == "8:10 AM | Waits for the Burner, until “Simmer” is done | 50 min"
    expect chain_of(tab)[1]
      == "Nonna: Seal | Stood 50 min waiting for the Burner, until “Simmer” was done. | 9:00 AM to 9:40 AM"
    for words in ["behind Nonna", "for Nonna", "until Nonna"] {
      expect not tab.screen().contains(words)
    }
  })
}

test "with two burners, both pots cook while their person rests" {
  play(() => {
    (day, nonna) = simmer_and_seal(2)
    tab = open_attempt(nonna, day)
    expect tab.is_visible("All done at 9:00 AM")
    expect sheet_of(tab)[1]
      == "8:10 AM | Seal Then it cooks by itself, and is done at 8:50 AM. | 5 min"
    expect chain_of(tab) == ["Nonna: Simmer | Started first thing. | 8:00 AM to 9:00 AM"]
    expect replay_at(tab, 30) == [
      "Rests in the shade",
      "“Simmer” is cooking until 9:00 AM",
      "“Seal” is cooking until 8:50 AM",
    ]
  })
}

test "the burner goes to whoever had their hands free first, and the day outlasts everyone's work" {
  play(() => {
    (day, nonna) = three_want_the_burner()
    tab = open_attempt(nonna, day)
    expect sheet_of(tab)[1..]
      == ["8:05 AM | Waits for the Burner, behind Sal | 25 min", "8:30 AM | Fry | 10 min"]
    tab.click(css("[role=tab]", text: "Rosa"))
    expect sheet_of(tab).last() == "8:40 AM | Boil | 10 min"
    resting = "Rests in the shade"
    expect replay_at(tab, 50) == [resting, "“Cool” is cooking until 9:00 AM", resting, resting]
    expect tab.is_visible("All done at 9:00 AM")
  })
}

test "a stuck attempt's pot cooks on, and its replay stops when that's done" {
  play(() => {
    (pick, wash, jar, labeling) = (3, 4, 5, 6)
    (day, nonna) = day_with([
      simmering(),
      ChoreForm { name: "Pick", minutes: 10 },
      ChoreForm { name: "Wash", minutes: 10 },
      ChoreForm { name: "Jar", minutes: 10, after: [wash] },
      ChoreForm { name: "Label", minutes: 10, after: [pick] },
    ])

    claim_all(nonna, day, [simmer, jar, pick])
    claim_all(bring(nonna, day, "Sal"), day, [labeling, wash])
    tab = open_attempt(nonna, day)
    expect tab.texts(css(".banner h2, .banner p, .banner dd, .circle h2")) == [
      "The day ground to a halt",
      "1 of 5 chores got done.",
      "Nonna and Sal are waiting on each other",
    ]
    expect tab.attribute(css(".piece .block"), "aria-label") == "Simmer, 8:00 AM to 9:00 AM"
    expect tab.texts(css(".replay strong")) == ["9:00 AM"]
    expect replay_at(tab, 10)
      == ["Can't start “Jar”", "“Simmer” is cooking until 9:00 AM", "Can't start “Label”"]

    tab.click("Replay")
    wait(20s)
    expect tab.texts(css(".replay strong")) == ["9:00 AM"] and tab.is_visible("Replay")
    expect tab.texts(css(".snapshot small")) == ["Can't start “Jar”", "Can't start “Label”"]
    expect tab.count(css(".veil")) == 0
  })
}

// ## The timeline

// What each block in these lanes says, and the percentages of the day that it runs between.
fn blocks_in(tab: BrowserTab, lanes: Str) -> List<(Text, F64, F64)> {
  track = tab.bounding_box(css(".axis .track"))
  labels = tab.texts(css("{lanes} .block span"))
  boxes = tab.bounding_boxes(css("{lanes} .block"))
  List.filled_by(boxes.size, i => {
    left = boxes[i].x - track.x
    (
      copy labels[i],
      (left * 100.0 / track.width).round(),
      ((left + boxes[i].width) * 100.0 / track.width).round(),
    )
  })
}

fn pots_in(tab: BrowserTab) -> List<Text> {
  tab.texts(css(".pot .who")).map(it => it.replace("\n", " "))
}

test "two pots that cook at once each have a row, on a phone too" {
  play(() => {
    (day, nonna) = simmer_and_seal(2)
    tab = open_attempt(nonna, day)
    for width in [1200, 390] {
      tab.resize(width, 800)
      expect blocks_in(tab, ".person") == [("Simmer", 0.0, 17.0), ("Seal", 17.0, 25.0)]
      expect blocks_in(tab, ".pot")
        == [("Cooking (Nonna)", 17.0, 100.0), ("Cooking (Nonna)", 25.0, 83.0)]
      expect blocks_in(tab, ".piece") == [("Simmer", 0.0, 100.0), ("Seal", 17.0, 83.0)]
      expect pots_in(tab) == ["Simmer done 9:00 AM", "Seal done 8:50 AM"]
      boxes = tab.bounding_boxes(css(".block"))
      for i, box in boxes {
        expect box.height > 20.0 and not boxes[..i].any(it => it.y != box.y and it.overlaps(box))
      }

      expect not tab.overflows_horizontally(css("html"))
    }
  })
}

test "a chore with no equipment is seen to cook on, under its own person" {
  play(() => {
    (day, nonna) = three_want_the_burner()
    tab = open_attempt(nonna, day)
    expect tab.texts(css(".person strong, .pot small")) == ["Nonna", "done 9:00 AM", "Sal", "Rosa"]
    expect tab.attribute(css(".pot .block"), "aria-label")
      == "Nonna's “Cool” cooks by itself, 8:05 AM to 9:00 AM"
    expect tab.is_visible("Cooking by itself")
  })
}

test "cooking is marked as on the chain only if its link lasts until it's done" {
  play(() => {
    (day, nonna) = simmer_label_and_sweep()
    marked = [".person .on-chain", ".pot .on-chain", ".piece .on-chain"]
    first = open_attempt(nonna, day)
    expect marked.map(it => first.count(css(it))) == [3, 0, 0]
    nonna.send(Server.lists.move(day, simmer, none))
    second = open_attempt(nonna, day)
    expect marked.map(it => second.count(css(it))) == [3, 1, 1]
  })
}

// ## The classic day

test "someone alone can do the classic day in its 7 h 30 min of work" {
  play(() => {
    (day, nonna) = classic_day_alone()
    expect open_chores(nonna, day).is_visible("21 chores, with 7 h 30 min of work to share.")
    expect floor_of(nonna, day) == 450
    first = nonna.send(Server.attempts.report(day, try_lists(nonna, day)))
    expect first.score.finish == 480 and not first.is_unbeatable
    expect first.waits.map(it => "{it.end - it.start} before {first.jobs[it.job].chore.name}")
      == ["10 before Jar the Romas", "20 before Cook lunch"]

    fill_the_waits(nonna, day)
    expect open_attempt(nonna, day).is_visible("7 h 30 min can't be beaten. Bravi!")
  })
}

test "five of the classic chores cook, and a copy keeps its source's hands-on minutes" {
  play(() => {
    (day, nonna) = classic_day_alone()
    change_chore(nonna, day, lunch, chore => { chore.hands_on = 15 })
    next_year = nonna.send(Server.days.start(:copy_of(day), details_of("Next year"), "Nonna"))
    cooking = nonna.send(Server.chores.all(next_year)).chores.filter(it => it.cooks())
    expect cooking.map(it => "{it.name}: {it.work()}") == [
      "Sterilize the jars: 5",
      "Simmer the Romas: 10",
      "Simmer the Marzanos: 10",
      "Seal the Romas: 10",
      "Seal the Marzanos: 10",
      "Cook lunch: 15",
    ]
  })
}
