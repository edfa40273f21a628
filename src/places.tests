import test_tabs { css }
import server/scenarios { TestClient, kill, start }
import ./attempts
import ./chores { ChoreForm }
import ./days
import ./family
import ./lists
import ./main { play }
import ./helpers/classic {
  basil, classic_day, classic_day_alone, crates, lunch, mill_romas, romas, scald_romas, scrub,
  skins, wash_romas,
}
import ./helpers/nonnas_day { day_with, label, sweep, wash, wash_label_and_sweep }
import ./helpers/requests {
  bring, bring_back_last, claim_all, delete_and_bring_back, delete_chore, id_of, link_of, own_list,
  put_back_own, try_lists,
}
import ./helpers/screens { offers, open_chores, row }

test "a list is filled in as it was, whichever chores were taken out" (are_deleted: List<Bool>) {
  whole = List.filled_by(are_deleted.size, i => 1000 - i)
  var left = List<Int>(), places = List<Place>()
  for index, chore_id in whole {
    if are_deleted[index] {
      places.insert(0, Place { chore_id, index })
    } else {
      left.push(chore_id)
    }
  }

  expect filled_in(left, places) == whole
}

test "places past the end of a list keep their order" {
  places = [Place { chore_id: 2, index: 6 }, Place { chore_id: 3, index: 4 }]
  expect filled_in([1], places) == [1, 3, 2]
}

test "two chores that have one index go in the order that they're listed" {
  places = [Place { chore_id: 3, index: 1 }, Place { chore_id: 2, index: 1 }]
  expect filled_in([1, 4], places) == [1, 2, 3, 4]
}

// ## Through the server and the page

test "the organizer's own chore is back on her list, and the same attempts count"
    with scenarios, test_tabs {
  play(() => {
    (day, nonna) = classic_day_alone()
    try_lists(nonna, day)
    delete_chore(nonna, day, skins)
    try_lists(nonna, day)
    tab = open_chores(nonna, day)
    tab.click("Bring back “Mill the skins again”")
    expect [skins, lunch, scrub].map(number => row(tab, number)) == [
      "Mill the skins again|20|Mill|Mill the Romas",
      "Cook lunch|45|Big pot, Burner|Pick the basil, Mill the skins again",
      "Scrub the mill|25|Wash tub, Mill|Mill the Marzanos, Mill the skins again",
    ]
    expect offers(tab) == []

    tab.visit("/days/{day}")
    expect tab.texts(css(".mine .chore strong"))[10] == "Mill the skins again"
    expect tab.is_visible("The time to beat is 8 h") and try_lists(nonna, day) == 1
    expect nonna.send(Server.attempts.scoreboard(day)).scores.map(it => (it.finish, it.counts))
      == [(some(480), true), (some(460), false)]
  })
}

test "a chore has its old number on the list, or is last if that's now too short" with scenarios {
  play(() => {
    (day, nonna) = wash_label_and_sweep()
    claim_all(nonna, day, [wash, label, sweep])
    delete_chore(nonna, day, label)
    nonna.send(Server.lists.move(day, sweep, wash))
    bring_back_last(nonna, day)
    expect own_list(nonna, day) == [sweep, label, wash]

    delete_chore(nonna, day, wash)
    put_back_own(nonna, day, "Nonna", [sweep, label])
    bring_back_last(nonna, day)
    expect own_list(nonna, day) == [wash]
  })
}

// Label was second of Sal's three chores, and has been deleted and brought back.
fn sals_label_is_back() -> (Text, TestClient, TestClient) {
  (day, nonna) = wash_label_and_sweep()
  sal = bring(nonna, day, "Sal")
  claim_all(sal, day, [wash, label, sweep])
  try_lists(sal, day)
  delete_and_bring_back(nonna, day, [label])
  (day, nonna, sal)
}

test "the organizer adds nothing to another's list, and one press has the chore back in its place"
    with scenarios, test_tabs {
  play(() => {
    (day, nonna, sal) = sals_label_is_back()
    kill()
    start([])
    expect own_list(sal, day) == [wash, sweep]
    expect nonna.open_tab("/days/{day}").texts(css(".unclaimed .chore small"))
      == ["This was Sal's before it was deleted."]

    tab = sal.open_tab("/days/{day}")
    expect tab.is_visible("This was yours. Claim it to have it back in its old place.")
    tab.click("Claim Label")
    expect tab.texts(css(".mine .chore strong")) == ["Wash", "Label", "Sweep"]
    expect try_lists(sal, day) == 1
  })
}

test "a place is used once, whether by claiming or by going back to an attempt" with scenarios {
  play(() => {
    (day, _, sal) = sals_label_is_back()
    if each(true, false) {
      claim_all(sal, day, [label])
    } else {
      _ = sal.send(Server.lists.restore(day, 1))
    }

    put_back_own(sal, day, "Sal", [label])
    claim_all(sal, day, [label])
    expect own_list(sal, day) == [wash, sweep, label]
  })
}

test "a place is no use to anyone else, and waits for its person" with scenarios {
  play(() => {
    (day, nonna, sal) = sals_label_is_back()
    nonna.send(Server.chores.add(day, ChoreForm { name: "Nap", minutes: 5 }))
    nonna.send(Server.chores.add(day, ChoreForm { name: "Eat", minutes: 5 }))
    claim_all(nonna, day, nonna.send(Server.lists.board(day)).unclaimed.reversed())
    expect own_list(nonna, day).last() == label
    expect claim_all(sal, day, [label]) fails e and e.message == "Nonna has already claimed that."

    put_back_own(nonna, day, "Nonna", [label])
    delete_and_bring_back(nonna, day, [label])
    delete_chore(nonna, day, own_list(nonna, day)[0])
    claim_all(sal, day, [label])
    expect own_list(sal, day) == [wash, label, sweep]
  })
}

test "someone who leaves loses their places, and a day that has some can be deleted"
    with scenarios {
  play(() => {
    (day, nonna, sal) = sals_label_is_back()
    delete_chore(nonna, day, wash)
    if each(true, false) {
      sal.send(Server.family.leave(day))
    } else {
      nonna.send(Server.family.remove(day, id_of(nonna, day, "Sal")))
    }

    bring_back_last(nonna, day)
    _ = sal.send(Server.family.join(link_of(nonna, day), "Sal"))
    claim_all(sal, day, [sweep, wash, label])
    expect own_list(sal, day) == [sweep, wash, label]
    delete_chore(nonna, day, wash)
    nonna.send(Server.days.delete(day))
  })
}

fn sal_has(chore_ids: [Int]) -> (Text, TestClient, TestClient) {
  (day, nonna) = classic_day()
  sal = bring(nonna, day, "Sal")
  claim_all(sal, day, chore_ids)
  (day, nonna, sal)
}

test "two chores that come back don't swap places" with scenarios, test_tabs {
  play(() => {
    (day, nonna, sal) = sal_has(romas[..3])
    delete_and_bring_back(nonna, day, [wash_romas, scald_romas])
    tab = sal.open_tab("/days/{day}")
    for step in ["Claim Wash the Romas", "Claim Scald the Romas"] { tab.click(step) }
    expect tab.texts(css(".mine .chore strong"))
      == ["Unload the crates", "Wash the Romas", "Scald the Romas"]
  })
}

test "a list is as it was, whichever chore is deleted first and whichever is claimed first"
    with scenarios {
  play(() => {
    (day, nonna, sal) = sal_has(romas)
    delete_and_bring_back(nonna, day, each([wash_romas, scald_romas], [scald_romas, wash_romas]))
    if each(false, true) {
      kill()
      start([])
    }

    claim_all(sal, day, each([wash_romas, scald_romas], [scald_romas, wash_romas]))
    expect own_list(sal, day) == romas
  })
}

test "a list keeps its order when someone else claims one of its chores" with scenarios {
  play(() => {
    (day, nonna, sal) = sal_has(romas)
    delete_and_bring_back(nonna, day, each([wash_romas, scald_romas], [scald_romas, wash_romas]))
    claim_all(bring(nonna, day, "Gino"), day, [wash_romas])
    claim_all(sal, day, [scald_romas])
    expect own_list(sal, day) == [crates, scald_romas, mill_romas]
  })
}

test "a list's order comes ahead of a chore's old number" with scenarios {
  play(() => {
    (day, nonna, sal) = sal_has(romas)
    delete_and_bring_back(nonna, day, [wash_romas])
    delete_chore(nonna, day, crates)
    if each(false, true) { delete_chore(nonna, day, lunch) }  // The crates are then gone for good.
    claim_all(sal, day, [wash_romas])
    expect own_list(sal, day) == [wash_romas, scald_romas, mill_romas]
  })
}

test "a list keeps its order, even if its chore is deleted from another's meanwhile"
    with scenarios, test_tabs {
  play(() => {
    (day, nonna, sal) = sal_has(romas)
    gino = bring(nonna, day, "Gino")
    delete_and_bring_back(nonna, day, [wash_romas])
    claim_all(gino, day, [wash_romas, basil])
    delete_and_bring_back(nonna, day, [wash_romas])
    expect sal.open_tab("/days/{day}").texts(css(".brought-back")) == [
      "This was yours. Claim it to have it back in its old place.",
      "This was Gino's before it was deleted.",
    ]

    (claimant, expected) = each((copy sal, romas[..]), (copy gino, [wash_romas, basil][..]))
    claim_all(claimant, day, [wash_romas])
    expect own_list(claimant, day) == expected
  })
}

test "the one chore that was deleted from a reordered list has its old number" with scenarios {
  play(() => {
    (day, nonna, sal) = sal_has(romas)
    delete_and_bring_back(nonna, day, [wash_romas])
    sal.send(Server.lists.move(day, mill_romas, crates))
    claim_all(sal, day, [wash_romas])
    expect own_list(sal, day) == [mill_romas, wash_romas, crates, scald_romas]
  })
}

test "two places stay at their numbers while the list is reordered and added to" with scenarios {
  play(() => {
    (day, nonna, sal) = sal_has(romas)
    delete_and_bring_back(nonna, day, [wash_romas, scald_romas])
    sal.send(Server.lists.move(day, mill_romas, crates))
    claim_all(sal, day, [basil])
    claim_all(sal, day, each([wash_romas, scald_romas], [scald_romas, wash_romas]))
    expect own_list(sal, day) == [mill_romas, wash_romas, scald_romas, crates, basil]
  })
}

fn is_ready(member: TestClient, day: Str) -> Bool {
  member.send(Server.lists.board(day)).lists.any(it => it.is_mine and it.is_ready)
}

test "a list that was ready is ready again once its deleted chore is claimed back" with scenarios {
  play(() => {
    (day, nonna, sal) = sal_has(romas[..3])
    sal.send(Server.lists.set_ready(day, true))
    expect is_ready(sal, day)
    delete_chore(nonna, day, wash_romas)
    expect not is_ready(sal, day)
    bring_back_last(nonna, day)
    expect not is_ready(sal, day)
    claim_all(sal, day, [wash_romas])
    expect is_ready(sal, day)
  })
}

type AnyChore = Int where 2 <= it <= 8

type Upset =
  | delete(AnyChore)
  | bring_back
  | try_without(AnyChore)
  | claim_back(AnyChore)
  | borrow(AnyChore)
  | give_up(AnyChore)

type Upsets = List<Upset> where it.size <= 30

// Gino borrows the others' chores while they're up for grabs, and they may be deleted from him too.
test "deleting chores and claiming them back never reorders a list" (upsets: Upsets)
    with scenarios {
  set_time_limit(2m)
  play(() => {
    (day, nonna) = day_with(List.filled_by(7, n => ChoreForm { name: "No. {n}", minutes: 5 }))
    (sal, gino) = (bring(nonna, day, "Sal"), bring(nonna, day, "Gino"))
    given: List<List<Int>> = [[8, 4], [5, 2, 7, 3, 6]]
    claim_all(nonna, day, given[0])
    claim_all(sal, day, given[1])

    // In the end, Sal has back all that he can.
    ending = given[1].flat_map(id => [Upset.give_up(id), Upset.claim_back(id)])
    for upset in upsets + [Upset.bring_back] + ending {
      board = nonna.send(Server.lists.board(day))
      match upset {
        :delete(id) => if board.recipe.chore(id) is not none { delete_chore(nonna, day, id) }
        :bring_back => if nonna.send(Server.chores.offer(day)) is not none {
          bring_back_last(nonna, day)
        }
        :try_without(id) => if board.recipe.chore(id) is not none {
          delete_and_bring_back(nonna, day, [id])
        }
        :claim_back(id) => if board.unclaimed.has(id) { claim_all(sal, day, [id]) }
        :borrow(id) => if board.unclaimed.has(id) { claim_all(gino, day, [id]) }
        :give_up(id) => if board.lists[2].chores.has(id) { put_back_own(gino, day, "Gino", [id]) }
      }

      lists = nonna.send(Server.lists.board(day)).lists
      for who, order in given {
        expect lists[who].chores == order.filter(id => lists[who].chores.has(id))
      }
    }

    expect nonna.send(Server.lists.board(day)).unclaimed == []
  })
}

type Cook = nonna | sal
type Pick = Int where 2 <= it <= 5
type Step = grab(Cook, Pick) | put_back(Cook, Pick) | to_end(Cook, Pick) | delete(Pick) | bring_back
type Steps = List<Step> where it.size <= 30

// A list written on lined paper, where a deleted chore keeps its line and the rest fill the others.
fn written_out(take list: List<Int>, lines: [Int?]) -> List<Int> {
  var written = List<Int>()
  for line in lines {
    if line is some(id) {
      written.push(id)
    } else if not list.is_empty() {
      written.push(list.remove(0))
    }
  }

  written + list
}

fn kept_lines(written: [Int], list: [Int]) -> List<Int?> {
  written.map(id => if list.has(id) { none } else { some(id) })
}

test "the lists agree with a plain model, whatever is deleted and brought back" (steps: Steps)
    with scenarios {
  set_time_limit(2m)
  play(() => {
    (day, nonna) = day_with(["A", "B", "C", "D"].map(name => ChoreForm { name, minutes: 5 }))
    (cooks, names) = ([copy nonna, bring(nonna, day, "Sal")], ["Nonna", "Sal"])
    var model: List<List<Int>> = [[2, 3], [5, 4]], listed: List<Int> = [2, 3, 4, 5]
    var lines: List<List<Int?>> = [[], []], offered: Int? = none
    for i, cook in cooks { claim_all(cook, day, model[i]) }

    for step in steps + [Step.bring_back] {
      var taken: (Int, Int)? = none
      match step {
        :grab(cook, id) => if listed.has(id) and not model.any(it => it.has(id)) {
          claim_all(cooks[Int(cook)], day, [id])
          taken = (Int(cook), id)
        }
        :put_back(cook, id) => if model[Int(cook)].has(id) {
          put_back_own(cooks[Int(cook)], day, names[Int(cook)], [id])
          model[Int(cook)].retain(it => it != id)
        }
        :to_end(cook, id) => if model[Int(cook)].has(id) {
          cooks[Int(cook)].send(Server.lists.move(day, id, none))
          model[Int(cook)].retain(it => it != id)
          model[Int(cook)].push(id)
        }
        :delete(id) => if listed.has(id) {
          delete_chore(nonna, day, id)
          listed.retain(it => it != id)
          for who in 0..2 {
            var written = written_out(model[who], lines[who])
            if not written.any(it => it == offered) and not model[who].has(id) { continue }
            written.retain(it => it != offered)
            model[who].retain(it => it != id)
            lines[who] = kept_lines(written, model[who])
          }

          offered = id
        }
        :bring_back => if offered.take() is some(id) {
          bring_back_last(nonna, day)
          listed = (listed + [id]).sorted()
          if lines[0].has(id) { taken = (0, id) }
        }
      }

      if taken is some((who, id)) {
        if lines[who].has(id) {
          written = written_out(model[who], lines[who])
          model[who] = written.filter(it => it == id or model[who].has(it))
          lines[who] = kept_lines(written, model[who])
        } else {
          model[who].push(id)
        }
      }

      board = nonna.send(Server.lists.board(day))
      expect board.lists.map(it => copy it.chores) == model
      expect board.recipe.chores.map(it => it.id) == listed
      expect nonna.send(Server.chores.offer(day))?.id == offered
    }
  })
}
