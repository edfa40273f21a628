import calls { Edit, Seen }
import random
import tasks
import test_tabs { css }
import server/scenarios { TestClient, becomes_true, kill, start, wait }
import ./account { joined, signed_in }
import ./chores { ChoreForm, EquipmentForm }
import ./days
import ./family
import ./game/plans { plan_with }
import ./lists
import ./main { play }
import ./people
import ./helpers/anns_day {
  fill_jars, gather, gather_with_chores, gather_with_lists, give_ann_the_jars, mill_reds, the_mill,
  wash, write_recipe,
}
import ./helpers/nonnas_day { simmer, simmer_label_and_sweep }
import ./helpers/requests {
  bring, change_chore, claim_all, details_of, id_of, link_of, start_day, try_lists,
}

fn best_number(relative: TestClient, day: Str) -> Int? {
  relative.send(Server.attempts.scoreboard(day)).best?.number
}

test "the lists aren't played until there are chores, and all are claimed" with scenarios {
  play(() => {
    (day, ann, bo, _) = gather()
    expect try_lists(bo, day) fails e and e.message == "There are no chores to play yet."
    write_recipe(ann, day)
    claim_all(bo, day, [wash, mill_reds, fill_jars])
    expect try_lists(bo, day) fails e and e.message == "Nobody has claimed “Mill plums” yet."
    expect bo.send(Server.attempts.report(day, each(-1, 0, 1))) fails e and e.kind is :not_found
  })
}

test "the best attempt is the quickest, and not the latest or one that got stuck" with scenarios {
  play(() => {
    (day, ann, bo, _) = gather_with_lists()
    try_lists(bo, day)
    give_ann_the_jars(ann, day)
    try_lists(bo, day)
    ann.send(Server.lists.move(day, wash, none))
    try_lists(bo, day)
    scores = bo.send(Server.attempts.scoreboard(day)).scores
    expect scores.map(it => it.finish) == [some(75), some(60), none]
    expect best_number(bo, day) == 2
    expect [1, 2, 3].map(n => bo.send(Server.attempts.report(day, n)).to_beat)
      == [none, some(75), some(60)]
  })
}

test "an attempt counts only while the chores are the same, whatever they're called"
    with scenarios {
  play(() => {
    (day, ann, bo, _) = gather_with_lists()
    try_lists(bo, day)
    change_chore(ann, day, wash, chore => { chore.name = "Rinse" })
    expect try_lists(bo, day) == 2 and best_number(bo, day) == 1
    change_chore(ann, day, wash, chore => { chore.minutes = 1 })
    expect best_number(bo, day) is none
    expect try_lists(bo, day) == 3 and bo.send(Server.attempts.report(day, 3)).to_beat is none
    change_chore(ann, day, wash, chore => { chore.minutes = 10 })
    expect best_number(bo, day) == 1
    change_chore(ann, day, fill_jars, chore => { chore.after = [] })
    expect best_number(bo, day) is none
    change_chore(ann, day, fill_jars, chore => { chore.after = [mill_reds] })
    change_chore(ann, day, wash, chore => { chore.needs = [the_mill] })
    expect best_number(bo, day) is none
    change_chore(ann, day, wash, chore => { chore.needs = [] })

    mills = Edit.of(EquipmentForm { name: "Mill" }, EquipmentForm { name: "Mill", count: 2 })
    _ = ann.send(Server.chores.update_equipment(day, the_mill, mills))
    expect best_number(bo, day) is none
  })
}

fn counting(nonna: TestClient, day: Str) -> List<Bool> {
  nonna.send(Server.attempts.scoreboard(day)).scores.map(it => it.counts)
}

test "attempts count only while the hands-on minutes are as they were" with scenarios, test_tabs {
  play(() => {
    (day, nonna) = simmer_label_and_sweep()
    try_lists(nonna, day)
    nonna.send(Server.lists.move(day, simmer, none))
    try_lists(nonna, day)
    change_chore(nonna, day, simmer, chore => { chore.hands_on = 15 })
    expect counting(nonna, day) == [false, false]
    expect nonna.open_tab("/days/{day}/attempts/1").texts(css(".banner p"))
      == ["The first time on the board."]
    change_chore(nonna, day, simmer, chore => { chore.hands_on = 10 })
    expect counting(nonna, day) == [true, true]
    change_chore(nonna, day, nonnas_day.label, chore => { chore.hands_on = 30 })
    expect counting(nonna, day) == [true, true] and try_lists(nonna, day) == 2
  })
}

test "deleting equipment that a chore needs stops the earlier attempts counting for good"
    with scenarios {
  play(() => {
    (nonna, mill, milling, new_mill) = (joined("nonna"), 1, 3, 6)
    day = start_day(nonna, name: "Nonna")
    for name in ["Mill", "Ladle"] {
      nonna.send(Server.chores.add_equipment(day, EquipmentForm { name }))
    }

    nonna.send(Server.chores.add(day, ChoreForm { name: "Mill", minutes: 30, needs: [mill] }))
    claim_all(nonna, day, [milling])
    try_lists(nonna, day)

    for kind in nonna.send(Server.chores.all(day)).equipment.reversed() {
      nonna.send(Server.chores.delete_equipment(day, Seen.of(kind)))
      expect nonna.send(Server.attempts.report(day, 1)).score.counts == (kind.name == "Ladle")
    }

    nonna.send(Server.chores.add_equipment(day, EquipmentForm { name: "Mill" }))
    change_chore(nonna, day, milling, chore => { chore.needs = [new_mill] })
    expect not nonna.send(Server.attempts.report(day, 1)).score.counts
  })
}

test "the same lists make a new attempt only when something on their sheets is new" with scenarios {
  play(() => {
    (day, ann, bo, _) = gather_with_lists()
    expect try_lists(bo, day) == 1 and try_lists(ann, day) == 1
    _ = bo.send(Server.family.rename(day, Edit.of("Bo", "Zio Bo")))
    expect try_lists(bo, day) == 2
    expect [1, 2].map(n => copy bo.send(Server.attempts.report(day, n)).plan.workers[1].name)
      == ["Bo", "Zio Bo"]

    _ = bo.send(Server.family.rename(day, Edit.of("Zio Bo", "Bo")))
    expect try_lists(bo, day) == 1
    change_chore(ann, day, wash, chore => { chore.name = "Rinse" })
    expect try_lists(bo, day) == 3
    expect bo.send(Server.attempts.report(day, 3)).jobs[0].chore.name == "Rinse"
    _ = bring(ann, day, "Di")
    expect try_lists(bo, day) == 4 and best_number(bo, day) == 1
  })
}

test "three people press play at once, and share one attempt" with scenarios {
  play(() => {
    (day, ann, bo, cy) = gather_with_lists()
    everyone = [ann, bo, cy]
    expect tasks.map_index(3, i => try_lists(everyone[i], day)) == [1, 1, 1]
  })
}

test "an attempt is saved once, even if the server crashes or its disk fails" with scenarios {
  play(() => {
    (day, ann, _, _) = gather_with_lists()
    _ = simulate(() => ann.post_call(Server.attempts.play_lists(day)))
    expect try_lists(ann, day) == 1
  })
}

test "an attempt stays as it was after a restart, and after its people have left" with scenarios {
  play(() => {
    (day, ann, bo, _) = gather_with_lists()
    first = Server.attempts.report(day, try_lists(bo, day))
    as_played = ann.send(first)
    bo.send(Server.family.leave(day))
    kill()
    start([])
    short_handed = Score { ..as_played.score, counts: false, people_needed: 3 }
    expect ann.send(first) == Report { ..as_played, score: short_handed }
    for outsider in [bo, joined("mal")] {
      expect outsider.send(first) fails e and e.kind is :not_found
      expect try_lists(outsider, day) fails e and e.kind is :not_found
    }

    ann.send(Server.days.delete(day))
  })
}

test "a day can still be played once its date has passed" with scenarios {
  play(() => {
    (day, ann, _, _) = gather_with_lists()
    var dated = details_of("Passata")
    dated.date = time.Date.parse("2027-03-01")
    _ = ann.send(Server.days.update(day, Edit.of(details_of("Passata"), dated)))
    wait(48h)
    expect try_lists(signed_in("bo"), day) == 1
  })
}

// ## Through the page

test "a relative plays the lists once all are claimed, and the others are told"
    with scenarios, test_tabs {
  play(() => {
    (day, ann, bo, _) = gather_with_chores()
    claim_all(ann, day, [wash, mill_reds, fill_jars])
    (tab, watcher) = (bo.open_tab("/days/{day}"), ann.open_tab("/days/{day}"))
    expect tab.is_visible("1 chore still needs a pair of hands.")
      and tab.is_disabled("Play the lists")
    tab.click("Claim Mill plums")
    tab.set_network(each(:ok, :lost_reply(1)))
    tab.click("Play the lists")
    expect becomes_true(5s, () => watcher.is_visible("1 h can't be beaten. Bravi!"))
    expect watcher.is_visible("Bo has played the lists.") and watcher.is_visible("See how it went")
    wait(1s)
    watcher.click("Watch")
    expect watcher.address() == "/days/{day}/attempts/1?watch=true" and watcher.is_visible("Pause")
    expect becomes_true(45s, () => tab.is_visible("All done at 9:00 AM"))
    expect not tab.is_visible("Bo has played the lists.")
  })
}

test "the attempts are listed with their times, and the best is marked" with scenarios, test_tabs {
  play(() => {
    (day, ann, bo, _) = gather_with_lists()
    tab = bo.open_tab("/days/{day}/attempts")
    expect tab.has_text(css(".empty"), "Nothing has been played yet.")
    try_lists(bo, day)
    give_ann_the_jars(ann, day)
    try_lists(bo, day)
    change_chore(ann, day, wash, chore => { chore.minutes = 1 })
    try_lists(bo, day)
    change_chore(ann, day, wash, chore => { chore.minutes = 10 })
    ann.send(Server.lists.move(day, wash, none))
    try_lists(bo, day)

    tab.reload()
    expect tab.texts(css(".banner hgroup > *"))
      == ["The family's best is 1 h", "Attempt 2 had it all done at 9:00 AM."]
    expect tab.texts(css(".scores a, .scores .result, .scores .badge")).join("|")
      == "Attempt 4|Stuck in a circle|Attempt 3|51 min|Other chores|Attempt 2|1 h|Best|Attempt 1|1 h 15 min"
    expect tab.attribute(css(".best .bar"), "style")?.contains("80%") == true
  })
}

test "on a phone, the widest nickname leaves room for the time and the badge"
    with scenarios, test_tabs {
  play(() => {
    (day, _, bo, _) = gather_with_lists()
    _ = bo.send(Server.family.rename(day, Edit.of("Bo", "W".repeat(24))))
    try_lists(bo, day)
    tab = bo.open_tab("/days/{day}/attempts")
    tab.resize(390, 800)
    expect tab.texts(css(".scores .result, .scores .badge")) == ["1 h 15 min", "Best"]
    for box in tab.bounding_boxes(css(".scores .result, .scores .badge")) {
      expect box.x >= 0.0 and box.x + box.width <= 390.0
    }

    expect not tab.overflows_horizontally(css("html"))
  })
}

test "the lists show the time to beat, the floor and the last timeline" with scenarios, test_tabs {
  play(() => {
    (day, ann, _, _) = gather_with_lists()
    try_lists(ann, day)
    tab = ann.open_tab("/days/{day}")
    expect tab.texts(css(".banner h2, .banner dd")) == ["The time to beat is 1 h 15 min", "1 h"]
    expect tab.is_visible(
      "These lists were attempt 1. Reorder yours or trade a chore, and play again."
    )
    tab.click("Look back at attempt 1")
    expect tab.texts(css(".person small")) == ["waited 10 min", "waited 40 min"]
  })
}

// ## When people come and go

const label = 3

// Wash, Pick and Label take 30 minutes each. Ann, Bo and Cy take one each, and play attempt 1.
fn play_one_chore_each() -> (Text, TestClient, TestClient, TestClient) {
  (day, ann, bo, cy) = gather()
  for i, (relative, name) in [(copy ann, "Wash"), (copy bo, "Pick"), (copy cy, "Label")] {
    ann.send(Server.chores.add(day, ChoreForm { name, minutes: 30 }))
    claim_all(relative, day, [i + 1])
  }

  try_lists(ann, day)
  (day, ann, bo, cy)
}

fn verdict_of(relative: TestClient, day: Str, number: Int) -> Text {
  copy relative.open_tab("/days/{day}/attempts/{number}").texts(css(".banner p"))[0]
}

fn listed_attempts(relative: TestClient, day: Str) -> Text {
  tab = relative.open_tab("/days/{day}/attempts")
  tab.texts(css(".scores a, .scores .result, .scores .badge")).join("|")
}

test "an attempt counts only while there are as many people as had chores in it"
    with scenarios, test_tabs {
  play(() => {
    (day, ann, bo, cy) = play_one_chore_each()
    cy.send(Server.family.leave(day))
    expect ann.open_tab("/days/{day}").texts(css(".banner h2, .banner dd"))
      == ["No time on the board yet", "45 min"]
    expect ann.open_tab("/days/{day}/attempts/1").texts(css(".alert"))
      == ["This attempt needs 3 people, so it won't count until more join."]

    claim_all(bo, day, [label])
    first_time = "The first time on the board. Can you beat it?"
    expect verdict_of(ann, day, try_lists(ann, day)) == first_time
    expect listed_attempts(ann, day) == "Attempt 2|1 h|Best|Attempt 1|30 min|Needs 3 people"

    di = bring(ann, day, "Di")
    expect best_number(ann, day) == 1 and verdict_of(ann, day, 2) == first_time
    slower = "That's 30 min slower than the best before it."
    expect try_lists(di, day) == 3 and verdict_of(ann, day, 3) == slower

    di.send(Server.family.leave(day))
    expect listed_attempts(ann, day)
      == "Attempt 3|1 h|Attempt 2|1 h|Best|Attempt 1|30 min|Needs 3 people"
    expect verdict_of(ann, day, 3) == slower
  })
}

test "the head count is blamed only if the chores are the same" with scenarios, test_tabs {
  play(() => {
    (day, ann, _, cy) = play_one_chore_each()
    cy.send(Server.family.leave(day))
    change_chore(ann, day, label, chore => { chore.minutes = 5 })
    expect listed_attempts(ann, day) == "Attempt 1|30 min|Other chores"
    expect ann.open_tab("/days/{day}/attempts/1").texts(css(".alert"))
      == ["The chores or equipment have changed since, so this attempt no longer counts."]
  })
}

test "a relative whose account is disabled counts as a pair of hands until they're removed"
    with scenarios, test_tabs {
  play(() => {
    nonna = joined("nonna")
    day = start_day(nonna, name: "Nonna")
    for i, (relative, name) in [(copy nonna, "Wash"), (bring(nonna, day, "Sal"), "Pick")] {
      nonna.send(Server.chores.add(day, ChoreForm { name, minutes: 30 }))
      claim_all(relative, day, [i + 1])
    }

    try_lists(nonna, day)
    sal_id = id_of(nonna, day, "Sal")
    signed_in("admin").send(Server.people.set_disabled(sal_id, true))
    expect nonna.open_tab("/days/{day}").texts(css(".banner h2, .banner dd"))
      == ["30 min can't be beaten. Bravi!", "30 min"]

    nonna.send(Server.family.remove(day, sal_id))
    expect nonna.open_tab("/days/{day}").texts(css(".banner h2, .banner dd"))
      == ["No time on the board yet", "1 h"]
    expect listed_attempts(nonna, day) == "Attempt 1|30 min|Needs 2 people"
  })
}

table Cousin | nickname: Str {
  bo         | "Bo"
  cy         | "Cy"
  di         | "Di"
}

type Turn = comes_or_goes(Cousin) | is_removed(Cousin) | plays(seed: u8) | retimes_the_washing
type Turns = List<Turn> where it.size <= 14

// Gives each chore to someone at random, and plays the lists.
fn deal_and_play(family: [TestClient], day: Str, seed: u8) -> Int {
  var rng = random.new(seed)
  for list in family[0].send(Server.lists.board(day)).lists {
    for id in list.chores { family[0].send(Server.lists.put_back(day, id, list.id)) }
  }

  for id in 1..=3 { claim_all(family[rng.below(family.size)], day, [id]) }
  try_lists(family[0], day)
}

// How long the people in the day take if each has one of this attempt's lists. It's none if there
// aren't enough of them.
fn time_to_repeat(ann: TestClient, day: Str, number: Int) -> Int? {
  board = ann.send(Server.lists.board(day))
  var lists = ann.send(Server.attempts.report(day, number)).plan.workers
    .map(worker => board.recipe.chores_with(worker.chores.map(it => it.id)))
  lists.retain(it => not it.is_empty())
  if lists.size > board.lists.size { return none }
  schedule.play(plan_with(board.recipe.equipment, lists)).map(it => it.end).max()
}

test "whoever comes and goes, the people in a day can match its time to beat" (turns: Turns)
    with scenarios {
  set_time_limit(5m)
  play(() => {
    (day, ann, bo, cy) = play_one_chore_each()
    cousins = [bo, cy, bring(ann, day, "Di")]

    // For each attempt, the washing's minutes and the best on the board as it was played.
    var is_in = [true, true, true], washing = 30, played: List<(Int, Int?)> = [(30, none)]
    for turn in turns + [:is_removed(:di), :is_removed(:cy)] {
      match turn {
        :comes_or_goes(who) => {
          if is_in[Int(who)] {
            cousins[Int(who)].send(Server.family.leave(day))
          } else {
            _ = cousins[Int(who)].send(Server.family.join(link_of(ann, day), who.nickname))
          }

          is_in[Int(who)] = not is_in[Int(who)]
        }
        :is_removed(who) => if replace(edit is_in[Int(who)], false) {
          ann.send(Server.family.remove(day, id_of(ann, day, who.nickname)))
        }
        :plays(seed) => {
          var family: List<TestClient> = [copy ann]
          for i, cousin in cousins {
            if is_in[i] { family.push(cousin) }
          }

          to_beat = ann.send(Server.attempts.scoreboard(day)).best?.finish
          if deal_and_play(family, day, seed) > played.size { played.push((washing, to_beat)) }
        }
        :retimes_the_washing => {
          washing = 70 - washing
          change_chore(ann, day, 1, chore => { chore.minutes = washing })
        }
      }

      var in_reach = List<Int>()
      for i, (minutes, to_beat) in played {
        expect ann.send(Server.attempts.report(day, i + 1)).to_beat == to_beat
        if minutes == washing and time_to_repeat(ann, day, i + 1) is some(time) {
          in_reach.push(time)
        }
      }

      expect ann.send(Server.attempts.scoreboard(day)).best?.finish == in_reach.min()
    }
  })
}
