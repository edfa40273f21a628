// Bringing back a deleted chore, through the server and the page. Every day starts at 8:00 AM.
import calls { Edit, Seen }
import tasks
import test_tabs { BrowserTab, css }
import server/scenarios { TestClient, kill, start, wait }
import /share/recipe { Chore }
import ./account { joined, signed_in }
import ./attempts
import ./chores { ChoreForm, EquipmentForm }
import ./days
import ./family
import ./lists
import ./main { play }
import ./helpers/classic {
  basil, classic_day, classic_day_alone, crates, lunch, mill_romas, scald_romas, skins, wash_romas,
}
import ./helpers/nonnas_day { burner, day_with, label, sweep, wash, wash_label_and_sweep }
import ./helpers/requests {
  bring, bring_back_last, change_chore, chore_of, claim_all, delete_and_bring_back, delete_chore,
  details_of, id_of, link_of, own_list, put_back_own, try_lists,
}
import ./helpers/screens { listing, offers, open_chores, put_first, row }

with scenarios, test_tabs

test "a chore that's brought back is listed where it was, and so wins the same ties" {
  play(() => {
    (scald, fry, eat) = (2, 3, 4)
    (day, nonna) = day_with([
      ChoreForm { name: "Scald", minutes: 30, needs: [burner] },
      ChoreForm { name: "Fry", minutes: 10, needs: [burner] },
      ChoreForm { name: "Eat", minutes: 20, after: [fry] },
    ])

    tab = open_chores(nonna, day)
    expect offers(tab) == []
    for step in ["Edit Scald", "Delete this chore", "Delete", "Bring back “Scald”"] {
      tab.click(step)
    }

    expect listing(tab) == ["Scald", "Fry", "Eat"] and offers(tab) == []
    expect nonna.send(Server.lists.board(day)).unclaimed == [scald, fry, eat]
    claim_all(bring(nonna, day, "Sal"), day, [scald])
    claim_all(nonna, day, [fry, eat])
    report = nonna.send(Server.attempts.report(day, try_lists(nonna, day)))
    expect report.jobs.map(it => "{it.chore.name} at {it.start}")
      == ["Scald at 0", "Fry at 30", "Eat at 40"]
    expect report.score.finish == 60
  })
}

test "the offer outlasts a restart, and other edits are kept" {
  play(() => {
    (day, nonna) = classic_day()
    delete_chore(nonna, day, 8)
    change_chore(nonna, day, 14, chore => { chore.minutes = 25 })
    renaming =
      Edit.of(EquipmentForm { name: "Burner", count: 2 }, EquipmentForm { name: "Ring", count: 2 })
    _ = nonna.send(Server.chores.update_equipment(day, 103, renaming))
    kill()
    start([])

    tab = open_chores(nonna, day)
    tab.click("Bring back “Sterilize the jars”")
    expect [8, 14, 15].map(number => row(tab, number)) == [
      "Sterilize the jars|25 (5 hands-on)|Big pot, Ring|Wash the jars",
      "Jar the Romas|25|Funnel|Pick the basil, Sterilize the jars, Simmer the Romas",
      "Jar the Marzanos|25|Funnel|Pick the basil, Sterilize the jars, Simmer the Marzanos",
    ]
  })
}

test "equipment that's deleted meanwhile stays deleted, and leaves the offer" {
  play(() => {
    (day, nonna) = day_with([ChoreForm { name: "Scald", minutes: 30, needs: [burner] }])
    delete_chore(nonna, day, 2)
    kind = copy nonna.send(Server.chores.all(day)).equipment[0]
    nonna.send(Server.chores.delete_equipment(day, Seen.of(kind)))
    nonna.send(Server.chores.add_equipment(day, EquipmentForm { name: "Burner" }))
    bring_back_last(nonna, day)
    expect chore_of(nonna, day, 2).needs == []
  })
}

const only_the_last = "Only the last chore that was deleted can be brought back."

test "only the last chore is offered, and a screen that offers an earlier one is refused" {
  play(() => {
    (day, nonna) = wash_label_and_sweep()
    delete_chore(nonna, day, label)
    behind = open_chores(nonna, day)
    behind.set_network(:late_request(5s))
    behind.click("Bring back “Label”")
    delete_chore(nonna, day, sweep)
    wait(30s)
    expect behind.is_visible(only_the_last)
    expect listing(behind) == ["Wash"] and offers(behind) == ["Bring back “Sweep”"]

    tabs = [copy behind, open_chores(nonna, day)]
    for tab in tabs {
      tab.set_network(:late_request(2s))
      tab.click("Bring back “Sweep”")
    }

    wait(30s)
    for tab in tabs {
      expect listing(tab) == ["Wash", "Sweep"] and offers(tab) == []
    }
  })
}

test "a chore is gone for good once another is deleted, and a new one of its name starts afresh" {
  play(() => {
    (day, nonna) = classic_day()
    for id in [skins, basil] { delete_chore(nonna, day, id) }
    bring_back_last(nonna, day)
    nonna.send(Server.chores.add(day, ChoreForm { name: "Mill the skins again", minutes: 20 }))
    tab = open_chores(nonna, day)
    expect offers(tab) == []
    expect [17, 19, 21].map(number => row(tab, number)) == [
      "Cook lunch|45|Big pot, Burner|Pick the basil",
      "Scrub the mill|25|Wash tub, Mill|Mill the Marzanos",
      "Mill the skins again|20",
    ]
    expect listing(tab).size == 21
  })
}

test "a screen that's behind doesn't bring back its chore under another name" {
  play(() => {
    (day, nonna) = wash_label_and_sweep()
    late_press = Server.chores.bring_back(day, Seen.of(chore_of(nonna, day, label)))
    delete_chore(nonna, day, label)
    bring_back_last(nonna, day)
    expect nonna.send(late_press) fails e
      and e.message == "There's no chore to bring back any more."
    change_chore(nonna, day, label, chore => { chore.name = "Tag" })
    delete_chore(nonna, day, label)
    expect nonna.send(late_press) fails e and e.message == only_the_last
  })
}

test "two presses and another deletion at once never list a chore twice, or the wrong one" {
  play(() => {
    simulate(only: [], () => {
      (day, nonna) = wash_label_and_sweep()
      pressing = Server.chores.bring_back(day, Seen.of(chore_of(nonna, day, label)))
      deleting = Server.chores.delete(day, Seen.of(chore_of(nonna, day, sweep)))
      delete_chore(nonna, day, label)
      requests = [copy pressing, deleting, pressing]
      saved = tasks.map_index(3, i => nonna.post_call(requests[i]).status() == 200)
      expect saved[1] and not (saved[0] and saved[2])
      expect nonna.send(Server.chores.all(day)).chores.map(it => it.id)
        == if saved[0] or saved[2] { [wash, label][..] } else { [wash][..] }
      expect nonna.send(Server.chores.offer(day))?.id == sweep
    })
  })
}

test "a chore isn't brought back while its name is taken" {
  play(() => {
    (day, nonna) = wash_label_and_sweep()
    delete_chore(nonna, day, label)
    name = each("label", "Label", "La bel")
    nonna.send(Server.chores.add(day, ChoreForm { name, minutes: 5 }))
    tab = open_chores(nonna, day)
    tab.click("Bring back “Label”")
    expect tab.is_visible("That name is taken. Rename the chore that's now called “{name}”.")

    tab.click("Edit {name}")
    tab.type("Chore's name", "Tag")
    for step in ["Save", "Bring back “Label”"] { tab.click(step) }
    expect listing(tab) == ["Wash", "Label", "Sweep", "Tag"]
    expect not tab.screen().contains("is taken")
  })
}

test "a chore isn't brought back while the day has 60" {
  play(() => {
    (day, nonna) = day_with(List.filled_by(60, n => ChoreForm { name: "No. {n}", minutes: 1 }))
    delete_chore(nonna, day, 2)
    bring_back_last(nonna, day)
    delete_chore(nonna, day, 2)
    nonna.send(Server.chores.add(day, ChoreForm { name: "More", minutes: 1 }))
    tab = open_chores(nonna, day)
    tab.click("Bring back “No. 0”")
    expect tab.is_visible("A day can have up to 60 chores.")
    expect offers(tab) == ["Bring back “No. 0”"] and listing(tab).size == 60
  })
}

test "a chore isn't brought back while it would have to come after itself" {
  play(() => {
    (day, nonna) = wash_label_and_sweep()
    change_chore(nonna, day, label, chore => { chore.after = [wash] })
    change_chore(nonna, day, sweep, chore => { chore.after = [label] })
    written = nonna.send(Server.chores.all(day))
    delete_chore(nonna, day, label)
    change_chore(nonna, day, wash, chore => { chore.after = [sweep] })
    expect bring_back_last(nonna, day) fails e
      and e.message == "That would go in a circle: “Wash” after “Sweep” after “Label” after “Wash”."
    change_chore(nonna, day, wash, chore => { chore.after = [] })
    bring_back_last(nonna, day)
    expect nonna.send(Server.chores.all(day)) == written
  })
}

test "nobody else is offered the chore or can bring it back, and a copy has no offer" {
  play(() => {
    (day, nonna) = wash_label_and_sweep()
    sal = bring(nonna, day, "Sal")
    pressing = Server.chores.bring_back(day, Seen.of(chore_of(nonna, day, label)))
    delete_chore(nonna, day, label)
    tab = open_chores(sal, day)
    expect offers(tab) == [] and not tab.received_text().contains("Label")
    expect sal.send(pressing) fails e and e.message == "Only the organizer can do that."
    for stranger in [joined("mal"), signed_in("admin")] {
      expect stranger.send(pressing) fails e and e.kind is :not_found
      expect stranger.send(Server.chores.offer(day)) fails e and e.kind is :not_found
    }

    next_year = nonna.send(Server.days.start(:copy_of(day), details_of("Next year"), "Nonna"))
    copied = open_chores(nonna, next_year)
    expect listing(copied) == ["Wash", "Sweep"] and offers(copied) == []
    expect offers(open_chores(nonna, day)) == ["Bring back “Label”"]
  })
}

// ## Its place on a list

test "the organizer's own chore is back on her list, and the same attempts count" {
  play(() => {
    (day, nonna) = classic_day_alone()
    try_lists(nonna, day)
    delete_chore(nonna, day, 11)
    try_lists(nonna, day)
    tab = open_chores(nonna, day)
    tab.click("Bring back “Mill the skins again”")
    expect [11, 18, 20].map(number => row(tab, number)) == [
      "Mill the skins again|20|Mill|Mill the Romas",
      "Cook lunch|45|Big pot, Burner|Pick the basil, Mill the skins again",
      "Scrub the mill|25|Wash tub, Mill|Mill the Marzanos, Mill the skins again",
    ]
    expect offers(tab) == []

    tab.visit("/days/{day}")
    expect tab.texts(css(".mine .chore strong"))[10] == "Mill the skins again"
    expect tab.is_visible("The time to beat is 8 h") and try_lists(nonna, day) == 1
    expect nonna.send(Server.attempts.scoreboard(day)).scores.map(it => (it.finish, it.counts))
      == [(some(480), true), (some(460), false)]
  })
}

test "a chore has its old number on the list, or is last if that's now too short" {
  play(() => {
    (day, nonna) = wash_label_and_sweep()
    claim_all(nonna, day, [wash, label, sweep])
    delete_chore(nonna, day, label)
    nonna.send(Server.lists.move(day, sweep, wash))
    bring_back_last(nonna, day)
    expect own_list(nonna, day) == [sweep, label, wash]

    delete_chore(nonna, day, wash)
    put_back_own(nonna, day, "Nonna", [sweep, label])
    bring_back_last(nonna, day)
    expect own_list(nonna, day) == [wash]
  })
}

// Label was second of Sal's three chores, and has been deleted and brought back.
fn sals_label_is_back() -> (Text, TestClient, TestClient) {
  (day, nonna) = wash_label_and_sweep()
  sal = bring(nonna, day, "Sal")
  claim_all(sal, day, [wash, label, sweep])
  try_lists(sal, day)
  delete_chore(nonna, day, label)
  bring_back_last(nonna, day)
  (day, nonna, sal)
}

test "the organizer adds nothing to another's list, and one press has the chore back in its place" {
  play(() => {
    (day, nonna, sal) = sals_label_is_back()
    kill()
    start([])
    expect own_list(sal, day) == [wash, sweep]
    expect nonna.open_tab("/days/{day}").texts(css(".unclaimed .chore small"))
      == ["This was Sal's before it was deleted."]

    tab = sal.open_tab("/days/{day}")
    expect tab.is_visible("This was yours. Claim it to have it back in its old place.")
    tab.click("Claim Label")
    expect tab.texts(css(".mine .chore strong")) == ["Wash", "Label", "Sweep"]
    expect try_lists(sal, day) == 1
  })
}

test "a place is used once, whether by claiming or by going back to an attempt" {
  play(() => {
    (day, _, sal) = sals_label_is_back()
    if each(true, false) {
      claim_all(sal, day, [label])
    } else {
      _ = sal.send(Server.lists.restore(day, 1))
    }

    put_back_own(sal, day, "Sal", [label])
    claim_all(sal, day, [label])
    expect own_list(sal, day) == [wash, sweep, label]
  })
}

test "a place is no use to anyone else, and waits for its person" {
  play(() => {
    (day, nonna, sal) = sals_label_is_back()
    nonna.send(Server.chores.add(day, ChoreForm { name: "Nap", minutes: 5 }))
    nonna.send(Server.chores.add(day, ChoreForm { name: "Eat", minutes: 5 }))
    claim_all(nonna, day, nonna.send(Server.lists.board(day)).unclaimed.reversed())
    expect own_list(nonna, day).last() == label
    expect claim_all(sal, day, [label]) fails e and e.message == "Nonna has already claimed that."

    put_back_own(nonna, day, "Nonna", [label])
    delete_chore(nonna, day, label)
    bring_back_last(nonna, day)
    delete_chore(nonna, day, own_list(nonna, day)[0])
    claim_all(sal, day, [label])
    expect own_list(sal, day) == [wash, label, sweep]
  })
}

test "someone who leaves loses their places, and a day that has some can be deleted" {
  play(() => {
    (day, nonna, sal) = sals_label_is_back()
    delete_chore(nonna, day, wash)
    if each(true, false) {
      sal.send(Server.family.leave(day))
    } else {
      nonna.send(Server.family.remove(day, id_of(nonna, day, "Sal")))
    }

    bring_back_last(nonna, day)
    _ = sal.send(Server.family.join(link_of(nonna, day), "Sal"))
    claim_all(sal, day, [sweep, wash, label])
    expect own_list(sal, day) == [sweep, wash, label]
    delete_chore(nonna, day, wash)
    nonna.send(Server.days.delete(day))
  })
}

fn sal_has(chore_ids: [Int]) -> (Text, TestClient, TestClient) {
  (day, nonna) = classic_day()
  sal = bring(nonna, day, "Sal")
  claim_all(sal, day, chore_ids)
  (day, nonna, sal)
}

const romas: List<Int> = [crates, wash_romas, scald_romas, mill_romas]

test "two chores that come back don't swap places" {
  play(() => {
    (day, nonna, sal) = sal_has(romas[..3])
    delete_and_bring_back(nonna, day, [wash_romas, scald_romas])
    tab = sal.open_tab("/days/{day}")
    for step in ["Claim Wash the Romas", "Claim Scald the Romas"] { tab.click(step) }
    expect tab.texts(css(".mine .chore strong"))
      == ["Unload the crates", "Wash the Romas", "Scald the Romas"]
  })
}

test "a list is as it was, whichever chore is deleted first and whichever is claimed first" {
  play(() => {
    (day, nonna, sal) = sal_has(romas)
    delete_and_bring_back(nonna, day, each([wash_romas, scald_romas], [scald_romas, wash_romas]))
    if each(false, true) {
      kill()
      start([])
    }

    claim_all(sal, day, each([wash_romas, scald_romas], [scald_romas, wash_romas]))
    expect own_list(sal, day) == romas
  })
}

test "a list keeps its order when someone else claims one of its chores" {
  play(() => {
    (day, nonna, sal) = sal_has(romas)
    delete_and_bring_back(nonna, day, each([wash_romas, scald_romas], [scald_romas, wash_romas]))
    claim_all(bring(nonna, day, "Gino"), day, [wash_romas])
    claim_all(sal, day, [scald_romas])
    expect own_list(sal, day) == [crates, scald_romas, mill_romas]
  })
}

test "a list's order comes ahead of a chore's old number" {
  play(() => {
    (day, nonna, sal) = sal_has(romas)
    delete_and_bring_back(nonna, day, [wash_romas])
    delete_chore(nonna, day, crates)
    if each(false, true) { delete_chore(nonna, day, lunch) }  // The crates are then gone for good.
    claim_all(sal, day, [wash_romas])
    expect own_list(sal, day) == [wash_romas, scald_romas, mill_romas]
  })
}

test "a list keeps its order, even if its chore is deleted from another's meanwhile" {
  play(() => {
    (day, nonna, sal) = sal_has(romas)
    gino = bring(nonna, day, "Gino")
    delete_and_bring_back(nonna, day, [wash_romas])
    claim_all(gino, day, [wash_romas, basil])
    delete_and_bring_back(nonna, day, [wash_romas])
    expect sal.open_tab("/days/{day}").texts(css(".brought-back")) == [
      "This was yours. Claim it to have it back in its old place.",
      "This was Gino's before it was deleted.",
    ]

    (claimant, expected) = each((copy sal, romas[..]), (copy gino, [wash_romas, basil][..]))
    claim_all(claimant, day, [wash_romas])
    expect own_list(claimant, day) == expected
  })
}

test "the one chore that was deleted from a reordered list has its old number" {
  play(() => {
    (day, nonna, sal) = sal_has(romas)
    delete_and_bring_back(nonna, day, [wash_romas])
    sal.send(Server.lists.move(day, mill_romas, crates))
    claim_all(sal, day, [wash_romas])
    expect own_list(sal, day) == [mill_romas, wash_romas, crates, scald_romas]
  })
}

test "two places stay at their numbers while the list is reordered and added to" {
  play(() => {
    (day, nonna, sal) = sal_has(romas)
    delete_and_bring_back(nonna, day, [wash_romas, scald_romas])
    sal.send(Server.lists.move(day, mill_romas, crates))
    claim_all(sal, day, [basil])
    claim_all(sal, day, each([wash_romas, scald_romas], [scald_romas, wash_romas]))
    expect own_list(sal, day) == [mill_romas, wash_romas, scald_romas, crates, basil]
  })
}

fn is_ready(member: TestClient, day: Str) -> Bool {
  member.send(Server.lists.board(day)).lists.any(it => it.is_mine and it.is_ready)
}

test "a list that was ready is ready again once its deleted chore is claimed back" {
  play(() => {
    (day, nonna, sal) = sal_has(romas[..3])
    sal.send(Server.lists.set_ready(day, true))
    expect is_ready(sal, day)
    delete_chore(nonna, day, wash_romas)
    expect not is_ready(sal, day)
    bring_back_last(nonna, day)
    expect not is_ready(sal, day)
    claim_all(sal, day, [wash_romas])
    expect is_ready(sal, day)
  })
}

type AnyChore = Int where 2 <= it <= 8

type Upset =
  | delete(AnyChore)
  | bring_back
  | try_without(AnyChore)
  | claim_back(AnyChore)
  | borrow(AnyChore)
  | give_up(AnyChore)

type Upsets = List<Upset> where it.size <= 30

// Gino borrows the others' chores while they're up for grabs, and they may be deleted from him too.
test "deleting chores and claiming them back never reorders a list" (upsets: Upsets) {
  set_time_limit(2m)
  play(() => {
    (day, nonna) = day_with(List.filled_by(7, n => ChoreForm { name: "No. {n}", minutes: 5 }))
    (sal, gino) = (bring(nonna, day, "Sal"), bring(nonna, day, "Gino"))
    given: List<List<Int>> = [[8, 4], [5, 2, 7, 3, 6]]
    claim_all(nonna, day, given[0])
    claim_all(sal, day, given[1])

    // In the end, Sal has back all that he can.
    ending = given[1].flat_map(id => [Upset.give_up(id), Upset.claim_back(id)])
    for upset in upsets + [Upset.bring_back] + ending {
      board = nonna.send(Server.lists.board(day))
      match upset {
        :delete(id) => if board.recipe.chore(id) is not none { delete_chore(nonna, day, id) }
        :bring_back => if nonna.send(Server.chores.offer(day)) is not none {
          bring_back_last(nonna, day)
        }
        :try_without(id) => if board.recipe.chore(id) is not none {
          delete_and_bring_back(nonna, day, [id])
        }
        :claim_back(id) => if board.unclaimed.has(id) { claim_all(sal, day, [id]) }
        :borrow(id) => if board.unclaimed.has(id) { claim_all(gino, day, [id]) }
        :give_up(id) => if board.lists[2].chores.has(id) { put_back_own(gino, day, "Gino", [id]) }
      }

      lists = nonna.send(Server.lists.board(day)).lists
      for who, order in given {
        expect lists[who].chores == order.filter(id => lists[who].chores.has(id))
      }
    }

    expect nonna.send(Server.lists.board(day)).unclaimed == []
  })
}

type Cook = nonna | sal
type Pick = Int where 2 <= it <= 5
type Step = grab(Cook, Pick) | put_back(Cook, Pick) | to_end(Cook, Pick) | delete(Pick) | bring_back
type Steps = List<Step> where it.size <= 30

// A list written on lined paper, where a deleted chore keeps its line and the rest fill the others.
fn written_out(take list: List<Int>, lines: [Int?]) -> List<Int> {
  var written = List<Int>()
  for line in lines {
    if line is some(id) {
      written.push(id)
    } else if not list.is_empty() {
      written.push(list.remove(0))
    }
  }

  written + list
}

fn kept_lines(written: [Int], list: [Int]) -> List<Int?> {
  written.map(id => if list.has(id) { none } else { some(id) })
}

test "the lists agree with a plain model, whatever is deleted and brought back" (steps: Steps) {
  set_time_limit(2m)
  play(() => {
    (day, nonna) = day_with(["A", "B", "C", "D"].map(name => ChoreForm { name, minutes: 5 }))
    (cooks, names) = ([copy nonna, bring(nonna, day, "Sal")], ["Nonna", "Sal"])
    var model: List<List<Int>> = [[2, 3], [5, 4]], listed: List<Int> = [2, 3, 4, 5]
    var lines: List<List<Int?>> = [[], []], offered: Int? = none
    for i, cook in cooks { claim_all(cook, day, model[i]) }

    for step in steps + [Step.bring_back] {
      var taken: (Int, Int)? = none
      match step {
        :grab(cook, id) => if listed.has(id) and not model.any(it => it.has(id)) {
          claim_all(cooks[Int(cook)], day, [id])
          taken = (Int(cook), id)
        }
        :put_back(cook, id) => if model[Int(cook)].has(id) {
          put_back_own(cooks[Int(cook)], day, names[Int(cook)], [id])
          model[Int(cook)].retain(it => it != id)
        }
        :to_end(cook, id) => if model[Int(cook)].has(id) {
          cooks[Int(cook)].send(Server.lists.move(day, id, none))
          model[Int(cook)].retain(it => it != id)
          model[Int(cook)].push(id)
        }
        :delete(id) => if listed.has(id) {
          delete_chore(nonna, day, id)
          listed.retain(it => it != id)
          for who in 0..2 {
            var written = written_out(model[who], lines[who])
            if not written.any(it => it == offered) and not model[who].has(id) { continue }
            written.retain(it => it != offered)
            model[who].retain(it => it != id)
            lines[who] = kept_lines(written, model[who])
          }

          offered = id
        }
        :bring_back => if offered.take() is some(id) {
          bring_back_last(nonna, day)
          listed = (listed + [id]).sorted()
          if lines[0].has(id) { taken = (0, id) }
        }
      }

      if taken is some((who, id)) {
        if lines[who].has(id) {
          written = written_out(model[who], lines[who])
          model[who] = written.filter(it => it == id or model[who].has(it))
          lines[who] = kept_lines(written, model[who])
        } else {
          model[who].push(id)
        }
      }

      board = nonna.send(Server.lists.board(day))
      expect board.lists.map(it => copy it.chores) == model
      expect board.recipe.chores.map(it => it.id) == listed
      expect nonna.send(Server.chores.offer(day))?.id == offered
    }
  })
}

// ## Forms that are open meanwhile

test "a form that's open all along still has the chore come first, once it's back" {
  set_time_limit(2m)
  play(() => {
    (day, nonna) = wash_label_and_sweep()
    change_chore(nonna, day, sweep, chore => { chore.after = [wash, label] })
    tab = open_chores(nonna, day)
    tab.click("Edit Sweep")
    if each(true, false) { tab.type("Minutes it takes", "20") }
    delete_chore(nonna, day, wash)
    wait(5s)
    bring_back_last(nonna, day)
    wait(5s)
    tab.type("Minutes it takes", "25")
    tab.click("Save")
    expect tab.texts(css("dialog")).is_empty()
    expect chore_of(nonna, day, sweep)
      == Chore { id: sweep, name: "Sweep", minutes: 25, after: [wash, label] }
  })
}

test "a form's new earlier chore is saved beside one that was deleted and brought back meanwhile" {
  set_time_limit(2m)
  play(() => {
    (day, nonna) = classic_day()
    (tab, adds_while_deleted) = (open_chores(nonna, day), each(false, true))
    tab.click("Edit Cook lunch")
    if not adds_while_deleted { put_first(tab, "Unload the crates") }
    delete_chore(nonna, day, skins)
    wait(5s)
    if adds_while_deleted { put_first(tab, "Unload the crates") }
    bring_back_last(nonna, day)
    wait(5s)
    tab.click("Save")
    expect row(tab, 18)
      == "Cook lunch|45|Big pot, Burner|Unload the crates, Pick the basil, Mill the skins again"
  })
}

test "a new chore still comes after one that was deleted and brought back before it was added" {
  play(() => {
    (day, nonna) = classic_day()
    tab = open_chores(nonna, day)
    tab.click("Add a chore")
    tab.type("Chore's name", "Feed the hens")
    tab.type("Minutes it takes", "5")
    put_first(tab, "Mill the skins again")
    delete_chore(nonna, day, skins)
    wait(5s)
    bring_back_last(nonna, day)
    wait(5s)
    tab.click("Add")
    expect row(tab, 22) == "Feed the hens|5|Mill the skins again"
  })
}

test "a form saves at the first press while an earlier chore is deleted, and keeps that for later" {
  set_time_limit(2m)
  play(() => {
    (day, nonna) = classic_day()
    tab = open_chores(nonna, day)
    tab.click("Edit Cook lunch")
    put_first(tab, "Unload the crates")

    // A late request crosses with the deletion.
    is_crossing = each(false, true)
    if is_crossing {
      tab.set_network(:late_request(2s))
      tab.click("Save")
    }

    delete_chore(nonna, day, skins)
    wait(10s)
    if not is_crossing { tab.click("Save") }
    expect tab.texts(css("dialog")).is_empty()
    expect chore_of(nonna, day, lunch).after == [crates, basil]
    bring_back_last(nonna, day)
    expect chore_of(nonna, day, lunch).after == [crates, basil, skins]
  })
}

test "a tab that's still on the last release is sent the earlier chores that a form starts with" {
  play(() => {
    (day, nonna) = classic_day()
    delete_chore(nonna, day, skins)
    expect nonna.send(Server.chores.links(day)).get(lunch) == [basil, skins]
  })
}

type Earlier = Int where 2 <= it <= 4
type Meanwhile = toggle(Earlier) | delete(Earlier) | bring_back
type Meanwhiles = List<Meanwhile> where it.size <= 8

test "a form saves each earlier chore in the day that the organizer didn't take off" (
  steps: Meanwhiles,
  is_new: Bool,
  opens_late: Bool,
) {
  set_time_limit(5m)
  play(() => {
    (day, nonna) = wash_label_and_sweep()
    names = ["Wash", "Label", "Sweep"]
    var wanted: List<Int> = [wash, label], listed: List<Int> = [wash, label, sweep]
    var offered: Int? = none, is_saved_one_gone = false
    if not is_new {
      nonna.send(Server.chores.add(day, ChoreForm { name: "Eat", minutes: 5, after: wanted }))
    }

    if opens_late and not is_new {
      delete_chore(nonna, day, wash)
      offered = listed.remove(0)
    }

    tab = open_chores(nonna, day)
    tab.click(if is_new { "Add a chore" } else { "Edit Eat" })
    tab.type("Chore's name", "Feast")
    tab.type("Minutes it takes", "30")
    if is_new {
      for id in wanted { put_first(tab, names[id - wash]) }
    }

    for step in steps {
      match step {
        :toggle(id) => if listed.has(id) and wanted.has(id) {
          place = wanted.count(it => it < id and listed.has(it)) + 1
          tab.click(css(".chip:nth-child({place} of .chip) > :last-child"))
          wanted.retain(it => it != id)
        } else if listed.has(id) {
          put_first(tab, names[id - wash])
          wanted.push(id)
        }
        :delete(id) => if listed.has(id) {
          delete_chore(nonna, day, id)
          listed.retain(it => it != id)
          is_saved_one_gone =
            is_saved_one_gone or (not is_new and (offered == wash or offered == label))
          offered = id
        }
        :bring_back => if offered.take() is some(id) {
          bring_back_last(nonna, day)
          listed.push(id)
        }
      }

      wait(5s)
    }

    chosen = wanted.filter(it => listed.has(it)).sorted()
    expect tab.texts(css("dialog .chip")) == chosen.map(id => "{names[id - wash]} ×")
    tab.click(if is_new { "Add" } else { "Save" })

    // An earlier chore that was saved and is gone for good is a change, which a form points out
    // once.
    if is_saved_one_gone {
      if tab.is_visible("Keep mine") { tab.click("Keep mine") }
      if tab.is_visible("Save") { tab.click("Save") }
    }

    expect tab.texts(css("dialog")).is_empty()
    saved = nonna.send(Server.chores.all(day)).chores.last() else never
    expect saved.name == "Feast" and saved.after == chosen

    // A chore comes first again only if that was saved before, and she left it on.
    if offered is some(id) {
      bring_back_last(nonna, day)
      expect chore_of(nonna, day, saved.id).after.has(id)
        == (not is_new and id != sweep and wanted.has(id))
    }
  })
}

// ## Dialogs

fn dialogs(tab: BrowserTab) -> List<Text> { tab.texts(css("dialog h2")) }

test "bringing a chore back opens no dialog, in any tab" {
  set_time_limit(2m)
  play(() => {
    (day, nonna) = classic_day()
    (tab, other) = (open_chores(nonna, day), open_chores(nonna, day))
    tab.resize(each(1280, 390), 800)
    other.click("Edit Mill the skins again")
    for step in ["Edit Mill the skins again", "Delete this chore", "Delete"] { tab.click(step) }
    wait(5s)
    other.click("Add a chore")
    other.type("Chore's name", "Feed the hens")

    tab.click("Bring back “Mill the skins again”")
    wait(5s)
    expect listing(tab)[10] == "Mill the skins again" and dialogs(tab) == []
    expect dialogs(other) == ["A new chore"] and other.value("Chore's name") == "Feed the hens"

    other.click("Cancel")
    for either in [tab, other] {
      either.click("Edit Mill the skins again")
      expect dialogs(either) == ["Edit a chore"]
      expect either.value("Chore's name") == "Mill the skins again"
    }
  })
}

type Press = open(Earlier) | add | cancel | delete_here | delete_elsewhere(Earlier) | bring_back
type Presses = List<Press> where it.size <= 8

test "the only dialog is the one that was asked for, until it's closed or its chore goes" (
  presses: Presses,
) {
  set_time_limit(5m)
  play(() => {
    (day, nonna) = wash_label_and_sweep()
    (tab, names) = (open_chores(nonna, day), ["Wash", "Label", "Sweep"])
    var listed: List<Int> = [wash, label, sweep], offered: Int? = none
    var editing: Int? = none, is_adding = false
    for press in [Press.open(wash)] + presses + [Press.bring_back] {
      is_clear = editing is none and not is_adding
      var doomed: Int? = none
      match press {
        :open(id) => if is_clear and listed.has(id) {
          tab.click("Edit {names[id - wash]}")
          editing = id
        }
        :add => if is_clear {
          tab.click("Add a chore")
          is_adding = true
        }
        :cancel => if not is_clear {
          tab.click("Cancel")
          (editing, is_adding) = (none, false)
        }
        :delete_here => if editing is some(id) {
          for step in ["Delete this chore", "Delete"] { tab.click(step) }
          doomed = id
        }
        :delete_elsewhere(id) => if listed.has(id) {
          delete_chore(nonna, day, id)
          doomed = id
        }
        :bring_back => if offered.take() is some(id) {
          bring_back_last(nonna, day)
          listed.push(id)
        }
      }

      if doomed is some(id) {
        listed.retain(it => it != id)
        offered = id
        if editing == id { editing = none }
      }

      wait(5s)
      if editing is some(id) {
        expect dialogs(tab) == ["Edit a chore"] and tab.value("Chore's name") == names[id - wash]
      } else {
        expect dialogs(tab).join(", ") == if is_adding { "A new chore" } else { "" }
      }
    }
  })
}

test "a form closes once its chore is deleted from it, even if that's back before the reply" {
  play(() => {
    (day, nonna) = wash_label_and_sweep()
    tab = open_chores(nonna, day)
    for step in ["Edit Wash", "Delete this chore"] { tab.click(step) }
    tab.set_network(:lost_reply(1))
    tab.click("Delete")
    bring_back_last(nonna, day)
    wait(45s)
    expect listing(tab) == ["Wash", "Label", "Sweep"] and dialogs(tab) == []
  })
}
