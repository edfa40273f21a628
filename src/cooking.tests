// How an attempt goes, and what its page says, when chores cook by themselves.
import test_tabs { css }
import server/scenarios { wait }
import ./chores { ChoreForm }
import ./lists
import ./main { play }
import ./helpers/nonnas_day {
  burner, day_with, simmer, simmer_and_seal, simmer_label_and_sweep, simmering,
  three_want_the_burner,
}
import ./helpers/requests { bring, claim_all, floor_of, try_lists }
import ./helpers/screens { chain_of, open_attempt, replay_at, sheet_of }

with scenarios, test_tabs

test "someone labels and sweeps while their pot cooks, or rests until it's done" {
  play(() => {
    (day, nonna) = simmer_label_and_sweep()
    first = open_attempt(nonna, day)
    expect first.texts(css(".banner h2, .banner dd"))
      == ["All done at 9:20 AM", "1 h 20 min", "0 min"]
    expect floor_of(nonna, day) == 80
    expect sheet_of(first) == [
      "8:00 AM | Simmer Then it cooks by itself, and is done at 9:00 AM. | 10 min",
      "8:10 AM | Label | 30 min",
      "8:40 AM | Sweep | 40 min",
    ]
    expect chain_of(first) == [
      "Nonna: Simmer | Started first thing. | 8:00 AM to 8:10 AM",
      "Nonna: Label | Came next on Nonna's list. | 8:10 AM to 8:40 AM",
      "Nonna: Sweep | Came next on Nonna's list. | 8:40 AM to 9:20 AM",
    ]

    cooking = "“Simmer” is cooking until 9:00 AM"
    expect [9, 10, 59, 60].map(minute => replay_at(first, minute).join(" | "))
      == ["Simmer", "Label | {cooking}", "Sweep | {cooking}", "Sweep"]
    first.set_printing(true)
    expect first.is_visible("Then it cooks by itself, and is done at 9:00 AM.")
    first.set_printing(false)

    nonna.send(Server.lists.move(day, simmer, none))
    second = open_attempt(nonna, day)
    expect second.texts(css(".banner h2, .banner dd"))
      == ["All done at 10:10 AM", "2 h 10 min", "0 min"]
    expect chain_of(second).last()
      == "Nonna: Simmer | Came next on Nonna's list. | 9:10 AM to 10:10 AM"
    expect replay_at(second, 80) == ["Rests in the shade", "“Simmer” is cooking until 10:10 AM"]
  })
}

test "the lists don't suggest playing again once the best can't be beaten, whichever are played" {
  play(() => {
    (day, nonna) = simmer_label_and_sweep()
    for number in [1, 2] {
      try_lists(nonna, day)
      expect nonna.open_tab("/days/{day}").texts(css(".banner h2, .banner p"))
        == ["1 h 20 min can't be beaten. Bravi!", "These lists were attempt {number}."]
      nonna.send(Server.lists.move(day, simmer, none))
    }
  })
}

test "waits for a chore that cooks name it, and make no circle" {
  play(() => {
    (day, nonna) = day_with([
      simmering(),
      ChoreForm { name: "Jar", minutes: 20, after: [simmer] },
      ChoreForm { name: "Fry", minutes: 15, needs: [burner] },
    ])

    claim_all(nonna, day, [simmer, 3])
    claim_all(bring(nonna, day, "Sal"), day, [4])
    tab = open_attempt(nonna, day)
    expect tab.texts(css(".banner h2, .banner dd"))
      == ["All done at 9:20 AM", "1 h 20 min", "1 h 50 min", "1 h"]
    expect tab.count(css(".circle")) == 0
    expect tab.texts(css(".block.waits, .block.queues"))
      == ["Waits for Simmer", "Waits for Burner (Simmer)"]
    expect sheet_of(tab)[1] == "8:10 AM | Waits for “Simmer” to be done | 50 min"
    tab.click(css("[role=tab]", text: "Sal"))
    expect sheet_of(tab)[0] == "8:00 AM | Waits for the Burner, until “Simmer” is done | 60 min"
    expect chain_of(tab) == [
      "Nonna: Simmer | Started first thing. | 8:00 AM to 9:00 AM",
      "Nonna: Jar | Has to come after “Simmer”. | 9:00 AM to 9:20 AM",
    ]
  })
}

test "the chain doesn't blame someone who has walked away from their pot" {
  play(() => {
    (day, nonna) = day_with([simmering(), ChoreForm { name: "Jar", minutes: 20, after: [simmer] }])
    claim_all(nonna, day, [simmer])
    claim_all(bring(nonna, day, "Sal"), day, [3])
    expect chain_of(open_attempt(nonna, day))[1]
      == "Sal: Jar | Couldn't start until “Simmer” was done. | 9:00 AM to 9:20 AM"
  })
}

test "someone whose own pot has the burner isn't said to wait for themselves" {
  play(() => {
    (day, nonna) = simmer_and_seal(1)
    tab = open_attempt(nonna, day)
    expect tab.is_visible("All done at 9:40 AM") and floor_of(nonna, day) == 100
    expect sheet_of(tab)[1] == "8:10 AM | Waits for the Burner, until “Simmer” is done | 50 min"
    expect chain_of(tab)[1]
      == "Nonna: Seal | Stood 50 min waiting for the Burner, until “Simmer” was done. | 9:00 AM to 9:40 AM"
    for words in ["behind Nonna", "for Nonna", "until Nonna"] {
      expect not tab.screen().contains(words)
    }
  })
}

test "with two burners, both pots cook while their person rests" {
  play(() => {
    (day, nonna) = simmer_and_seal(2)
    tab = open_attempt(nonna, day)
    expect tab.is_visible("All done at 9:00 AM")
    expect sheet_of(tab)[1]
      == "8:10 AM | Seal Then it cooks by itself, and is done at 8:50 AM. | 5 min"
    expect chain_of(tab) == ["Nonna: Simmer | Started first thing. | 8:00 AM to 9:00 AM"]
    expect replay_at(tab, 30) == [
      "Rests in the shade",
      "“Simmer” is cooking until 9:00 AM",
      "“Seal” is cooking until 8:50 AM",
    ]
  })
}

test "the burner goes to whoever had their hands free first, and the day outlasts everyone's work" {
  play(() => {
    (day, nonna) = three_want_the_burner()
    tab = open_attempt(nonna, day)
    expect sheet_of(tab)[1..]
      == ["8:05 AM | Waits for the Burner, behind Sal | 25 min", "8:30 AM | Fry | 10 min"]
    tab.click(css("[role=tab]", text: "Rosa"))
    expect sheet_of(tab).last() == "8:40 AM | Boil | 10 min"
    resting = "Rests in the shade"
    expect replay_at(tab, 50) == [resting, "“Cool” is cooking until 9:00 AM", resting, resting]
    expect tab.is_visible("All done at 9:00 AM")
  })
}

test "a stuck attempt's pot cooks on, and its replay stops when that's done" {
  play(() => {
    (pick, wash, jar, labeling) = (3, 4, 5, 6)
    (day, nonna) = day_with([
      simmering(),
      ChoreForm { name: "Pick", minutes: 10 },
      ChoreForm { name: "Wash", minutes: 10 },
      ChoreForm { name: "Jar", minutes: 10, after: [wash] },
      ChoreForm { name: "Label", minutes: 10, after: [pick] },
    ])

    claim_all(nonna, day, [simmer, jar, pick])
    claim_all(bring(nonna, day, "Sal"), day, [labeling, wash])
    tab = open_attempt(nonna, day)
    expect tab.texts(css(".banner h2, .banner p, .banner dd, .circle h2")) == [
      "The day ground to a halt",
      "1 of 5 chores got done.",
      "Nonna and Sal are waiting on each other",
    ]
    expect tab.attribute(css(".piece .block"), "aria-label") == "Simmer, 8:00 AM to 9:00 AM"
    expect tab.texts(css(".replay strong")) == ["9:00 AM"]
    expect replay_at(tab, 10)
      == ["Can't start “Jar”", "“Simmer” is cooking until 9:00 AM", "Can't start “Label”"]

    tab.click("Replay")
    wait(20s)
    expect tab.texts(css(".replay strong")) == ["9:00 AM"] and tab.is_visible("Replay")
    expect tab.texts(css(".snapshot small")) == ["Can't start “Jar”", "Can't start “Label”"]
    expect tab.count(css(".veil")) == 0
  })
}
