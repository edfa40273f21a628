// Reads an attempt back from the page. `gather_with_lists` says how its day goes.
import test_tabs { css }
import server/scenarios { becomes_true, wait }
import ./attempts
import ./family
import ./lists
import ./main { play }
import ./helpers/anns_day {
  fill_jars, gather_with_chores, gather_with_lists, give_ann_the_jars, mill_plums, mill_reds, wash,
}
import ./helpers/classic { classic_day_alone, fill_the_waits }
import ./helpers/requests {
  bring, change_chore, claim_all, floor_of, id_of, put_back_own, try_lists,
}
import ./helpers/screens { chain_of, open_attempt, replay_at, sheet_of }

with scenarios, test_tabs

test "an attempt has its figures, and the chain that set its finish" {
  play(() => {
    (day, ann, bo, _) = gather_with_lists()
    tab = ann.open_tab("/days/{day}/attempts/{try_lists(bo, day)}")
    expect tab.texts(css(".banner hgroup > *")) == [
      "Attempt 1, played by Bo",
      "All done at 9:15 AM",
      "The first time on the board. Can you beat it?",
    ]
    expect tab.texts(css(".banner dd")) == ["1 h 15 min", "50 min", "30 min"]
    expect tab.is_visible("In line for the Mill")
    expect chain_of(tab) == [
      "Ann: Wash | Started first thing. | 8:00 AM to 8:10 AM",
      "Bo: Mill reds | Couldn't start until Ann had finished “Wash”. | 8:10 AM to 8:40 AM",
      "Cy: Mill plums | Stood 30 min waiting for the Mill, until Bo was done. | 8:40 AM to 9:00 AM",
      "Cy: Fill jars | Came next on Cy's list. | 9:00 AM to 9:15 AM",
    ]

    expect tab.texts(css(".avoidable")).map(it => Text(it.first_bytes(5))) == ["Stood", "Came "]
    expect tab.has_text(css(".chain"), "try breaking a marked link")
  })
}

test "a quicker attempt is a new best, until the chores change" {
  play(() => {
    (day, ann, _, _) = gather_with_lists()
    try_lists(ann, day)
    give_ann_the_jars(ann, day)
    tab = open_attempt(ann, day)
    expect tab.is_visible("A new best, by 15 min!") and tab.count(css(".alert")) == 0
    expect tab.texts(css(".person .on-chain > *"))
      == ["Wash", "1", "Mill reds", "2", "Mill plums", "3"]
    change_chore(ann, day, wash, chore => { chore.minutes = 5 })
    tab.reload()
    expect tab.has_text(css(".alert"), "this attempt no longer counts")
  })
}

test "an attempt that no lists can go below can't be beaten, until more hands come" {
  play(() => {
    (day, nonna) = classic_day_alone()
    fill_the_waits(nonna, day)
    tab = open_attempt(nonna, day)
    expect tab.texts(css(".banner p"))
      == ["The first time on the board.", "7 h 30 min can't be beaten. Bravi!"]
    expect not tab.has_text(css(".chain"), "try breaking") and tab.count(css(".avoidable")) == 0

    _ = bring(nonna, day, "Sal")
    expect floor_of(nonna, day) == 3 * 60 + 45
    expect becomes_true(5s, () => tab.has_text(css(".chain"), "try breaking a marked link"))
    expect tab.texts(css(".banner p")) == ["The first time on the board. Can you beat it?"]
  })
}

test "an attempt's page calls it unbeatable just while it counts and equals the floor" {
  set_time_limit(2m)
  play(() => {
    // The attempts are the first, a new best, a tie and a slower one. The middle two take an hour.
    (day, ann, bo, _) = gather_with_lists()
    try_lists(ann, day)
    give_ann_the_jars(ann, day)
    try_lists(ann, day)
    change_chore(ann, day, wash, chore => { chore.name = "Rinse" })
    try_lists(ann, day)
    put_back_own(ann, day, "Ann", [fill_jars])
    claim_all(bo, day, [fill_jars])
    ann.send(Server.lists.put_back(day, mill_plums, id_of(ann, day, "Cy")))
    claim_all(bo, day, [mill_plums])
    try_lists(ann, day)

    // The floor stays at an hour, but the first two stop the quick attempts from counting.
    match each("Bo leaves", "quicker jars", "nothing") {
      "Bo leaves" => bo.send(Server.family.leave(day))
      "quicker jars" => change_chore(ann, day, fill_jars, chore => { chore.minutes = 14 })
      else => {}
    }

    board = ann.send(Server.attempts.scoreboard(day))
    expect board.floor == 60
    expect board.scores.map(it => it.finish) == [some(75), some(60), some(60), some(75)]
    for score in board.scores {
      shown = ann.open_tab("/days/{day}/attempts/{score.number}").screen()
      is_unbeatable = score.counts and score.finish == board.floor
      expect shown.contains("can't be beaten") == is_unbeatable
      expect shown.contains("try breaking a marked link") != is_unbeatable
      expect shown.contains("Can you beat it?") == (score.number == 1 and score.counts)
    }
  })
}

test "a circle is reported by name, without the person who is only stuck behind it" {
  play(() => {
    (day, ann, bo, cy) = gather_with_chores()
    claim_all(ann, day, [mill_plums])
    claim_all(bo, day, [fill_jars, wash])
    claim_all(cy, day, [mill_reds])
    tab = open_attempt(ann, day)
    expect tab.texts(css(".circle h2, .circle li")) == [
      "Bo and Cy are waiting on each other",
      "Bo can't start “Fill jars” until Cy does “Mill reds”.",
      "Cy can't start “Mill reds” until Bo does “Wash”.",
    ]

    expect tab.is_visible("0 of 4 chores got done.") and tab.count(css(".chain, .banner dd")) == 0
    expect tab.texts(css(".stuck span"))
      == ["Can't start “Mill plums”", "Can't start “Fill jars”", "Can't start “Mill reds”"]

    // Nothing got done, so the replay has nowhere to go.
    tab.visit("{tab.address()}?watch=true")
    wait(20s)
    expect tab.texts(css(".replay strong")) == ["8:00 AM"] and tab.is_disabled("Replay")
  })
}

test "a list that's stuck on its own order doesn't have its owner waiting for themselves" {
  play(() => {
    (day, ann, _, _) = gather_with_chores()
    claim_all(ann, day, [mill_reds, wash, mill_plums, fill_jars])
    tab = open_attempt(ann, day)
    expect tab.texts(css(".circle h2, .circle li, .circle p:not(.muted)")) == [
      "Ann is waiting on their own list",
      "Ann can't start “Mill reds” before “Wash”, which is further down.",
    ]
  })
}

test "a replay says what everyone is doing at each minute, and stops at the end" {
  play(() => {
    (day, ann, _, _) = gather_with_lists()
    tab = open_attempt(ann, day)
    expect replay_at(tab, 39)
      == ["Rests in the shade", "Mill reds", "Waits for the Mill, behind Bo"]
    expect replay_at(tab, 40) == ["Rests in the shade", "Rests in the shade", "Mill plums"]
    expect tab.texts(css(".replay strong")) == ["8:40 AM"]

    tab.click("Replay")
    wait(10s)
    expect tab.texts(css(".replay strong")) == ["9:15 AM"] and tab.is_visible("Replay")
  })
}

test "each person gets their own day by the clock, and can read the others'" {
  play(() => {
    (day, _, _, cy) = gather_with_lists()
    tab = open_attempt(cy, day)
    expect sheet_of(tab) == [
      "8:00 AM | Waits for Ann to finish “Wash” | 10 min",
      "8:10 AM | Waits for the Mill, behind Bo | 30 min",
      "8:40 AM | Mill plums | 20 min",
      "9:00 AM | Fill jars | 15 min",
    ]

    tab.click(css("[role=tab]", text: "Ann"))
    expect sheet_of(tab) == ["8:00 AM | Wash | 10 min"]
  })
}
