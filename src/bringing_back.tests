// The offer to bring back a deleted chore, and when it's refused. places.tests has where the chore
// goes on a list.
import calls { Edit, Seen }
import tasks
import test_tabs
import server/scenarios { kill, start, wait }
import ./account { joined, signed_in }
import ./attempts
import ./chores { ChoreForm, EquipmentForm }
import ./days
import ./lists
import ./main { play }
import ./helpers/classic {
  basil, classic_day, jar_marzanos, jar_romas, skins, sterilize, the_burners,
}
import ./helpers/nonnas_day { burner, day_with, label, sweep, wash, wash_label_and_sweep }
import ./helpers/requests {
  bring, bring_back_last, change_chore, chore_of, claim_all, delete_and_bring_back, delete_chore,
  details_of, try_lists,
}
import ./helpers/screens { listing, offers, open_chores, row }

with scenarios, test_tabs

test "a chore that's brought back is listed where it was, and so wins the same ties" {
  play(() => {
    (scald, fry, eat) = (2, 3, 4)
    (day, nonna) = day_with([
      ChoreForm { name: "Scald", minutes: 30, needs: [burner] },
      ChoreForm { name: "Fry", minutes: 10, needs: [burner] },
      ChoreForm { name: "Eat", minutes: 20, after: [fry] },
    ])

    tab = open_chores(nonna, day)
    expect offers(tab) == []
    for step in ["Edit Scald", "Delete this chore", "Delete", "Bring back “Scald”"] {
      tab.click(step)
    }

    expect listing(tab) == ["Scald", "Fry", "Eat"] and offers(tab) == []
    expect nonna.send(Server.lists.board(day)).unclaimed == [scald, fry, eat]
    claim_all(bring(nonna, day, "Sal"), day, [scald])
    claim_all(nonna, day, [fry, eat])
    report = nonna.send(Server.attempts.report(day, try_lists(nonna, day)))
    expect report.jobs.map(it => "{it.chore.name} at {it.start}")
      == ["Scald at 0", "Fry at 30", "Eat at 40"]
    expect report.score.finish == 60
  })
}

test "the offer outlasts a restart, and other edits are kept" {
  play(() => {
    (day, nonna) = classic_day()
    delete_chore(nonna, day, sterilize)
    change_chore(nonna, day, jar_romas, chore => { chore.minutes = 25 })
    renaming =
      Edit.of(EquipmentForm { name: "Burner", count: 2 }, EquipmentForm { name: "Ring", count: 2 })
    _ = nonna.send(Server.chores.update_equipment(day, the_burners, renaming))
    kill()
    start([])

    tab = open_chores(nonna, day)
    tab.click("Bring back “Sterilize the jars”")
    expect [sterilize, jar_romas, jar_marzanos].map(number => row(tab, number)) == [
      "Sterilize the jars|25 (5 hands-on)|Big pot, Ring|Wash the jars",
      "Jar the Romas|25|Funnel|Pick the basil, Sterilize the jars, Simmer the Romas",
      "Jar the Marzanos|25|Funnel|Pick the basil, Sterilize the jars, Simmer the Marzanos",
    ]
  })
}

test "equipment that's deleted meanwhile stays deleted, and leaves the offer" {
  play(() => {
    scald = 2
    (day, nonna) = day_with([ChoreForm { name: "Scald", minutes: 30, needs: [burner] }])
    delete_chore(nonna, day, scald)
    kind = copy nonna.send(Server.chores.all(day)).equipment[0]
    nonna.send(Server.chores.delete_equipment(day, Seen.of(kind)))
    nonna.send(Server.chores.add_equipment(day, EquipmentForm { name: "Burner" }))
    bring_back_last(nonna, day)
    expect chore_of(nonna, day, scald).needs == []
  })
}

const only_the_last = "Only the last chore that was deleted can be brought back."

test "only the last chore is offered, and a screen that offers an earlier one is refused" {
  play(() => {
    (day, nonna) = wash_label_and_sweep()
    delete_chore(nonna, day, label)
    behind = open_chores(nonna, day)
    behind.set_network(:late_request(5s))
    behind.click("Bring back “Label”")
    delete_chore(nonna, day, sweep)
    wait(30s)
    expect behind.is_visible(only_the_last)
    expect listing(behind) == ["Wash"] and offers(behind) == ["Bring back “Sweep”"]

    tabs = [copy behind, open_chores(nonna, day)]
    for tab in tabs {
      tab.set_network(:late_request(2s))
      tab.click("Bring back “Sweep”")
    }

    wait(30s)
    for tab in tabs {
      expect listing(tab) == ["Wash", "Sweep"] and offers(tab) == []
    }
  })
}

test "a chore is gone for good once another is deleted, and a new one of its name starts afresh" {
  play(() => {
    (day, nonna) = classic_day()
    for id in [skins, basil] { delete_chore(nonna, day, id) }
    bring_back_last(nonna, day)
    nonna.send(Server.chores.add(day, ChoreForm { name: "Mill the skins again", minutes: 20 }))
    tab = open_chores(nonna, day)
    expect offers(tab) == []
    expect [17, 19, 21].map(number => row(tab, number)) == [
      "Cook lunch|45|Big pot, Burner|Pick the basil",
      "Scrub the mill|25|Wash tub, Mill|Mill the Marzanos",
      "Mill the skins again|20",
    ]
    expect listing(tab).size == 21
  })
}

test "a screen that's behind doesn't bring back its chore under another name" {
  play(() => {
    (day, nonna) = wash_label_and_sweep()
    late_press = Server.chores.bring_back(day, Seen.of(chore_of(nonna, day, label)))
    delete_and_bring_back(nonna, day, [label])
    expect nonna.send(late_press) fails e
      and e.message == "There's no chore to bring back any more."
    change_chore(nonna, day, label, chore => { chore.name = "Tag" })
    delete_chore(nonna, day, label)
    expect nonna.send(late_press) fails e and e.message == only_the_last
  })
}

test "two presses and another deletion at once never list a chore twice, or the wrong one" {
  play(() => {
    simulate(only: [], () => {
      (day, nonna) = wash_label_and_sweep()
      pressing = Server.chores.bring_back(day, Seen.of(chore_of(nonna, day, label)))
      deleting = Server.chores.delete(day, Seen.of(chore_of(nonna, day, sweep)))
      delete_chore(nonna, day, label)
      requests = [copy pressing, deleting, pressing]
      saved = tasks.map_index(3, i => nonna.post_call(requests[i]).status() == 200)
      expect saved[1] and not (saved[0] and saved[2])
      expect nonna.send(Server.chores.all(day)).chores.map(it => it.id)
        == if saved[0] or saved[2] { [wash, label][..] } else { [wash][..] }
      expect nonna.send(Server.chores.offer(day))?.id == sweep
    })
  })
}

test "a chore isn't brought back while its name is taken" {
  play(() => {
    (day, nonna) = wash_label_and_sweep()
    delete_chore(nonna, day, label)
    name = each("label", "Label", "La bel")
    nonna.send(Server.chores.add(day, ChoreForm { name, minutes: 5 }))
    tab = open_chores(nonna, day)
    tab.click("Bring back “Label”")
    expect tab.is_visible("That name is taken. Rename the chore that's now called “{name}”.")

    tab.click("Edit {name}")
    tab.type("Chore's name", "Tag")
    for step in ["Save", "Bring back “Label”"] { tab.click(step) }
    expect listing(tab) == ["Wash", "Label", "Sweep", "Tag"]
    expect not tab.screen().contains("is taken")
  })
}

test "a chore isn't brought back while the day has 60" {
  play(() => {
    (day, nonna) = day_with(List.filled_by(60, n => ChoreForm { name: "No. {n}", minutes: 1 }))
    delete_and_bring_back(nonna, day, [2])
    delete_chore(nonna, day, 2)
    nonna.send(Server.chores.add(day, ChoreForm { name: "More", minutes: 1 }))
    tab = open_chores(nonna, day)
    tab.click("Bring back “No. 0”")
    expect tab.is_visible("A day can have up to 60 chores.")
    expect offers(tab) == ["Bring back “No. 0”"] and listing(tab).size == 60
  })
}

test "a chore isn't brought back while it would have to come after itself" {
  play(() => {
    (day, nonna) = wash_label_and_sweep()
    change_chore(nonna, day, label, chore => { chore.after = [wash] })
    change_chore(nonna, day, sweep, chore => { chore.after = [label] })
    written = nonna.send(Server.chores.all(day))
    delete_chore(nonna, day, label)
    change_chore(nonna, day, wash, chore => { chore.after = [sweep] })
    expect bring_back_last(nonna, day) fails e
      and e.message == "That would go in a circle: “Wash” after “Sweep” after “Label” after “Wash”."
    change_chore(nonna, day, wash, chore => { chore.after = [] })
    bring_back_last(nonna, day)
    expect nonna.send(Server.chores.all(day)) == written
  })
}

test "nobody else is offered the chore or can bring it back, and a copy has no offer" {
  play(() => {
    (day, nonna) = wash_label_and_sweep()
    sal = bring(nonna, day, "Sal")
    pressing = Server.chores.bring_back(day, Seen.of(chore_of(nonna, day, label)))
    delete_chore(nonna, day, label)
    tab = open_chores(sal, day)
    expect offers(tab) == [] and not tab.received_text().contains("Label")
    expect sal.send(pressing) fails e and e.message == "Only the organizer can do that."
    for stranger in [joined("mal"), signed_in("admin")] {
      expect stranger.send(pressing) fails e and e.kind is :not_found
      expect stranger.send(Server.chores.offer(day)) fails e and e.kind is :not_found
    }

    next_year = nonna.send(Server.days.start(:copy_of(day), details_of("Next year"), "Nonna"))
    copied = open_chores(nonna, next_year)
    expect listing(copied) == ["Wash", "Sweep"] and offers(copied) == []
    expect offers(open_chores(nonna, day)) == ["Bring back “Label”"]
  })
}
