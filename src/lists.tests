import tasks
import test_tabs { BrowserTab, css }
import server/scenarios { TestClient, becomes_true, wait }
import ./account { joined }
import ./attempts
import ./days
import ./family
import ./main { play }
import ./helpers/anns_day {
  fill_jars, gather_with_chores, gather_with_lists, give_ann_the_jars, mill_plums, mill_reds, wash,
}
import ./helpers/requests {
  bring, claim_all, delete_chore, id_of, own_list, put_back_own, try_lists,
}
import ./helpers/screens { open_attempt }

test "a relative claims chores, reorders them and puts one back" with scenarios {
  play(() => {
    (day, _, bo, _) = gather_with_chores()
    claim_all(bo, day, [fill_jars, wash, mill_reds, wash])
    expect own_list(bo, day) == [fill_jars, wash, mill_reds]
    bo.send(Server.lists.move(day, fill_jars, none))
    expect own_list(bo, day) == [wash, mill_reds, fill_jars]
    bo.send(Server.lists.move(day, wash, fill_jars))
    expect own_list(bo, day) == [mill_reds, wash, fill_jars]
    put_back_own(bo, day, "Bo", [mill_reds])
    expect bo.send(Server.lists.board(day)).unclaimed == [mill_reds, mill_plums]
    claim_all(bo, day, [mill_reds])
    expect own_list(bo, day) == [wash, fill_jars, mill_reds]
  })
}

test "three people reach for one chore, and the others are told who got it" with scenarios {
  play(() => {
    simulate(only: [], () => {
      (day, ann, bo, cy) = gather_with_chores()
      family = [copy ann, bo, cy]
      replies = tasks.map_index(3, i => family[i].post_call(Server.lists.claim_chore(day, wash)))
      winners = ann.send(Server.lists.board(day)).lists.filter(it => it.chores.has(wash))
      expect winners.size == 1
      expect replies.count(it => it.contains("{winners[0].name} has already claimed that.")) == 2
    })
  })
}

test "nobody else can reorder a list or take from it, not even the organizer" with scenarios {
  play(() => {
    (day, ann, bo, cy) = gather_with_chores()
    claim_all(bo, day, [wash, mill_reds])
    for other in [ann, cy] {
      expect other.send(Server.lists.move(day, wash, none)) fails e
        and e.message == "You can only reorder your own list."
      expect claim_all(other, day, [wash]) fails e and e.message == "Bo has already claimed that."
    }

    expect claim_all(joined("mal"), day, [fill_jars]) fails e and e.kind is :not_found
    expect own_list(bo, day) == [wash, mill_reds]
  })
}

test "only the organizer puts back another's chore, and only if it's still theirs" with scenarios {
  play(() => {
    (day, ann, bo, cy) = gather_with_chores()
    claim_all(bo, day, [wash])
    from_bo = Server.lists.put_back(day, wash, id_of(bo, day, "Bo"))
    expect cy.send(from_bo) fails e and e.kind is :forbidden
    expect cy.send(Server.lists.put_back(day, wash, id_of(cy, day, "Cy"))) fails e
      and e.kind is :invalid
    ann.send(from_bo)
    claim_all(cy, day, [wash])
    expect ann.send(from_bo) fails e and e.message == "That chore is on someone else's list now."
  })
}

test "a deleted chore leaves its list, and a leaver's chores go back" with scenarios {
  play(() => {
    (day, ann, bo, cy) = gather_with_chores()
    claim_all(bo, day, [wash, mill_reds])
    claim_all(cy, day, [fill_jars])
    delete_chore(ann, day, wash)
    expect own_list(bo, day) == [mill_reds]
    expect claim_all(bo, day, [wash]) fails e and e.message == "That chore has been deleted."
    expect bo.send(Server.lists.move(day, mill_reds, wash)) fails e
      and e.message == "Your list has changed. Try that again."

    bo.send(Server.family.leave(day))
    expect ann.send(Server.lists.board(day)).unclaimed == [mill_reds, mill_plums]
    ann.send(Server.days.delete(day))
  })
}

test "going back to an attempt restores the order, without the chores that are gone"
    with scenarios {
  play(() => {
    (day, ann, bo, cy) = gather_with_lists()
    going_back = Server.lists.restore(day, try_lists(cy, day))
    cy.send(Server.lists.move(day, mill_plums, none))
    delete_chore(ann, day, mill_reds)
    expect cy.send(going_back).is_empty() and own_list(cy, day) == [mill_plums, fill_jars]
    expect bo.send(going_back).is_empty() and own_list(bo, day).is_empty()
    expect bring(ann, day, "Di").send(going_back) fails e
      and e.message == "You had no list in that attempt."
  })
}

test "a list is ready again if its change is undone before anyone plays" with scenarios {
  play(() => {
    (day, ann, _, cy) = gather_with_lists()
    cy.send(Server.lists.set_ready(day, true))
    for (chore_id, is_ready) in [(mill_plums, false), (fill_jars, true)] {
      cy.send(Server.lists.move(day, chore_id, none))
      expect ann.send(Server.lists.board(day)).lists[2].is_ready == is_ready
    }
  })
}

// ## Through the page

fn chores_in(tab: BrowserTab, list: Str) -> List<Text> { tab.texts(css("{list} .chore strong")) }

test "the board shows whose each chore is, what it needs and what it adds up to"
    with scenarios, test_tabs {
  play(() => {
    (day, ann, bo, _) = gather_with_chores()
    claim_all(ann, day, [wash])
    tab = bo.open_tab("/days/{day}")
    tab.click("Claim Mill reds")
    tab.click("Claim Fill jars")
    expect chores_in(tab, ".mine") == ["Mill reds", "Fill jars"]
    expect chores_in(tab, ".unclaimed") == ["Mill plums"] and chores_in(tab, ".theirs") == ["Wash"]
    expect tab.texts(css(".total")) == ["2 chores · 45 min", "1 chore · 20 min", "1 chore · 10 min"]
    expect tab.texts(css(".mine .facts span")) == ["30 min", "Mill", "15 min"]
    expect tab.texts(css(".mine .chore small")) == ["After Wash (Ann)", "After Mill reds (you)"]
    expect not tab.is_visible("Put back Wash")

    tab.click("Put back Mill reds")
    organizer = ann.open_tab("/days/{day}")
    organizer.click("Put back Fill jars")
    organizer.click("Take it off")
    expect becomes_true(
      5s,
      () => chores_in(tab, ".unclaimed") == ["Mill reds", "Mill plums", "Fill jars"],
    )
  })
}

test "a relative reorders their list, and the family sees it" with scenarios, test_tabs {
  play(() => {
    (day, ann, bo, _) = gather_with_chores()
    claim_all(bo, day, [mill_reds, wash, fill_jars])
    (tab, watcher) = (bo.open_tab("/days/{day}"), ann.open_tab("/days/{day}"))
    expect tab.texts(css(".mine .danger")) == ["Put “Wash” above this, or you'll be stuck."]

    tab.set_network(:late_request(2s))
    tab.press_in("Move Mill reds", "space")
    for key in ["arrowdown", "space"] { tab.press(key) }
    expect chores_in(tab, ".mine") == ["Wash", "Mill reds", "Fill jars"]
    expect tab.count(css(".mine .danger")) == 0
    expect becomes_true(
      9s,
      () => chores_in(watcher, ".theirs") == ["Wash", "Mill reds", "Fill jars"],
    )
  })
}

test "someone whose claim arrives second is told who was quicker" with scenarios, test_tabs {
  play(() => {
    (day, _, bo, cy) = gather_with_chores()
    tab = cy.open_tab("/days/{day}")
    tab.set_network(:late_request(2s))
    tab.click("Claim Wash")
    claim_all(bo, day, [wash])
    expect becomes_true(9s, () => tab.is_visible("Bo has already claimed that."))
    expect own_list(cy, day).is_empty()
  })
}

test "the organizer can put back a second chore while the first is on its way"
    with scenarios, test_tabs {
  play(() => {
    (day, ann, _, cy) = gather_with_lists()
    tab = ann.open_tab("/days/{day}")
    tab.set_network(:late_request(3s))
    for label in ["Put back Mill plums", "Take it off", "Put back Fill jars"] { tab.click(label) }
    expect tab.is_visible("Take “Fill jars” off Cy's list?")
    tab.click("Take it off")
    wait(30s)
    expect own_list(cy, day).is_empty()
  })
}

test "on a slow line, no row's button ignores a press because of another's"
    with scenarios, test_tabs {
  play(() => {
    (day, ann, bo, _) = gather_with_chores()
    (verb, holder, confirm) = each<(Str, TestClient?, Str?)>(
      ("Claim", none, none),
      ("Put back", some(copy ann), none),
      ("Put back", some(copy bo), some("Take it off")),
      ("Remove", none, some("Remove")),
    )

    if holder is some(relative) { claim_all(relative, day, [wash, mill_reds]) }
    (path, rows) = if verb == "Remove" {
      ("/family", ["Bo", "Cy"])
    } else {
      ("", ["Wash", "Mill reds"])
    }

    tab = ann.open_tab("/days/{day}{path}")
    tab.set_network(:late_request(3s))
    for row in rows {
      tab.click("{verb} {row}")
      if confirm is some(label) {
        expect tab.is_visible(label)
        tab.click(label)
      }
    }

    wait(30s)
    for row in rows { expect not tab.is_visible("{verb} {row}") }
  })
}

test "a chore is claimed once, whatever the network does" with scenarios, test_tabs {
  play(() => {
    (day, _, bo, _) = gather_with_chores()
    tab = bo.open_tab("/days/{day}")
    tab.set_network(each(:lost_request(1), :lost_reply(1), :repeat(5s)))
    tab.click("Claim Wash")
    wait(45s)
    expect own_list(bo, day) == [wash] and chores_in(tab, ".mine") == ["Wash"]
  })
}

test "going back to an attempt never takes a chore from someone else" with scenarios, test_tabs {
  play(() => {
    (day, ann, _, cy) = gather_with_lists()
    tab = open_attempt(cy, day)
    give_ann_the_jars(ann, day)
    tab.click("Put my list back as it was here")
    tab.click("Go back")
    expect tab.is_visible("Your list is back, except for “Fill jars”, which someone else has now.")
    expect chores_in(tab, ".mine") == ["Mill plums"] and own_list(ann, day) == [wash, fill_jars]

    for relative in [ann, copy cy] { _ = relative.send(Server.lists.restore(day, 1)) }
    expect cy.send(Server.attempts.scoreboard(day)).current == 1
  })
}

test "the family sees who is ready, until their list changes or is played"
    with scenarios, test_tabs {
  play(() => {
    (day, ann, bo, cy) = gather_with_lists()
    (tab, watcher) = (cy.open_tab("/days/{day}"), ann.open_tab("/days/{day}"))
    tab.click("My list is ready")
    expect becomes_true(5s, () => watcher.has_text(css(".banner"), "Still thinking: Ann and Bo."))
    expect watcher.texts(css(".theirs h3 strong, .theirs .success")) == ["Bo", "Cy", "Ready"]
    for relative in [copy ann, bo] { relative.send(Server.lists.set_ready(day, true)) }
    expect becomes_true(5s, () => watcher.has_text(css(".banner"), "Every list is ready."))

    cy.send(Server.lists.move(day, mill_plums, none))
    expect becomes_true(5s, () => watcher.has_text(css(".banner"), "Still thinking: Cy."))
    try_lists(ann, day)
    expect not ann.send(Server.lists.board(day)).lists.any(it => it.is_ready)
  })
}
