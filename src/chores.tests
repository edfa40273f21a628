import tasks
import test_tabs { BrowserTab, css }
import server/scenarios { TestClient, wait }
import ./main { play }
import ./helpers/anns_day { fill_jars, gather, mill_plums, mill_reds, the_mill, wash, write_recipe }
import ./helpers/nonnas_day { simmer, simmer_label_and_sweep, simmering }
import ./helpers/requests { change_chore, chore_of, delete_chore }
import ./helpers/screens { open_chores }

test "a relative reads the recipe, but can't change any of it" with scenarios {
  play(() => {
    (day, ann, bo, _) = gather()
    write_recipe(ann, day)
    written = bo.send(Server.chores.all(day))
    expect written.chore_names([wash, fill_jars]) == ["Wash", "Fill jars"]
    for call in [
      Server.chores.add(day, ChoreForm { name: "Nap", minutes: 60 }),
      Server.chores.delete(day, Seen.of(written.chores[0])),
      Server.chores.add_equipment(day, EquipmentForm { name: "Hammock" }),
      Server.chores.delete_equipment(day, Seen.of(written.equipment[0])),
    ] {
      expect bo.send(call) fails e and e.kind is :forbidden
    }

    two_mills = Edit.of(EquipmentForm { name: "Mill" }, EquipmentForm { name: "Mill", count: 2 })
    expect bo.send(Server.chores.update_equipment(day, the_mill, two_mills)) fails e
      and e.kind is :forbidden
    expect change_chore(bo, day, wash, chore => { chore.minutes = 1 }) fails e
      and e.kind is :forbidden
  })
}

test "an edit that would make the day unplayable is refused" with scenarios {
  play(() => {
    (day, ann, _, _) = gather()
    write_recipe(ann, day)
    expect change_chore(ann, day, wash, chore => { chore.after = [mill_reds] }) fails e
      and e.message == "That would go in a circle: “Wash” after “Mill reds” after “Wash”."
    expect change_chore(ann, day, wash, chore => { chore.needs = [99] }) fails e
      and e.kind is :invalid

    for id in [the_mill, 99] {
      expect change_chore(ann, day, wash, chore => { chore.after = [id] }) fails e
        and e.kind is :invalid
    }

    // A chore that needed the only mill twice could never start.
    change_chore(ann, day, wash, chore => { chore.needs = [the_mill, the_mill] })
    expect chore_of(ann, day, wash)
      == Chore { id: wash, name: "Wash", minutes: 10, needs: [the_mill] }
  })
}

test "a screen that's behind can't delete a changed chore, or edit a deleted one" with scenarios {
  play(() => {
    (day, ann, _, _) = gather()
    write_recipe(ann, day)
    stale = chore_of(ann, day, fill_jars)
    change_chore(ann, day, fill_jars, chore => { chore.minutes = 5 })
    expect ann.send(Server.chores.delete(day, Seen.of(stale))) fails e
      and e.code == "changed_elsewhere"

    delete_chore(ann, day, fill_jars)
    ann.send(Server.chores.add(day, ChoreForm(stale, none)))
    change = Edit.of(ChoreForm(stale, none), ChoreForm { name: "Nap", minutes: 60 })
    expect ann.send(Server.chores.update(day, fill_jars, change)) fails e
      and e.message == "That chore has been deleted."
  })
}

test "a day holds 60 chores and 12 kinds of equipment" with scenarios {
  play(() => {
    (day, ann, _, _) = gather()
    for n in 1..=60 {
      ann.send(Server.chores.add(day, ChoreForm { name: "No. {n}", minutes: 1 }))
    }

    for n in 1..=12 {
      ann.send(Server.chores.add_equipment(day, EquipmentForm { name: "No. {n}" }))
    }

    expect ann.send(Server.chores.add(day, ChoreForm { name: "More", minutes: 1 })) fails e
      and e.message == "A day can have up to 60 chores."
    expect ann.send(Server.chores.add_equipment(day, EquipmentForm { name: "More" })) fails e
      and e.message == "A day can have up to 12 kinds of equipment."
  })
}

// ## Through the page

test "a relative sees every chore and piece of equipment, and no buttons"
    with scenarios, test_tabs {
  play(() => {
    (day, ann, bo, _) = gather()
    write_recipe(ann, day)
    tab = open_chores(bo, day)
    expect tab.is_visible("4 chores, with 1 h 15 min of work to share.")
    expect tab.texts(css(".shelf span, .shelf strong, .shelf small"))
      == ["1×", "Mill", "for 2 chores"]
    expect tab.texts(css("tbody td")).filter(it => it != "").join("|")
      == "Wash|10|Mill reds|30|Mill|Wash|Mill plums|20|Mill|Wash|Fill jars|15|Mill reds"
    for label in ["Add a chore", "Edit Wash", "Add equipment", "Edit equipment Mill"] {
      expect not tab.is_visible(label)
    }
  })
}

test "the organizer adds a chore, and is told of their mistakes" with scenarios, test_tabs {
  play(() => {
    (day, ann, _, _) = gather()
    write_recipe(ann, day)
    tab = open_chores(ann, day)
    tab.click("Add a chore")
    tab.type("Chore's name", "Rinse the mill")
    tab.type("Minutes it takes", "0")
    tab.click(css("dialog input[type=checkbox]"))
    tab.type("Chores that come first", "plum")
    tab.click(css("[role=option]", text: "Mill plums"))
    tab.click("Add")
    expect tab.is_visible("A chore takes from 1 to 480 minutes.")
    tab.type("Minutes it takes", "5")
    tab.click("Add")
    expect chore_of(ann, day, 6)
      == Chore { id: 6, name: "Rinse the mill", minutes: 5, needs: [the_mill], after: [mill_plums] }

    tab.click("Edit Wash")
    tab.type("Chores that come first", "reds")
    tab.click(css("[role=option]", text: "Mill reds"))
    tab.click("Save")
    expect tab.has_text(css("dialog"), "That would go in a circle")
  })
}

test "the organizer edits and deletes chores and equipment" with scenarios, test_tabs {
  play(() => {
    (day, ann, _, _) = gather()
    write_recipe(ann, day)
    tab = open_chores(ann, day)
    tab.click("Add equipment")
    tab.type("What it is", "Burner")
    tab.click("Add")
    tab.click("Edit equipment Burner")
    tab.type("How many you have", "2")
    tab.click("Save")
    expect tab.texts(css(".shelf .count")) == ["1×", "2×"]

    tab.click("Edit Mill reds")
    tab.type("Minutes it takes", "25")
    tab.click("Save")
    for label in ["Edit equipment Mill", "Delete this equipment", "Delete"] { tab.click(label) }
    for label in ["Edit Wash", "Delete this chore", "Delete"] { tab.click(label) }
    expect chore_of(ann, day, mill_reds) == Chore { id: mill_reds, name: "Mill reds", minutes: 25 }
    expect tab.is_visible("3 chores, with 1 h of work to share.")
  })
}

// ## Hands-on minutes

const minutes_field = "Minutes it takes"
const hands_on_field = "Hands-on minutes (optional)"

fn simmers_figures(nonna: TestClient, day: Str) -> (Int, Int) {
  saved = chore_of(nonna, day, simmer)
  (saved.minutes, saved.work())
}

fn save(tab: BrowserTab, field: Str, text: Str) {
  tab.type(field, text)
  tab.click("Save")
}

test "both figures are shown, and totals of work count the hands-on minutes"
    with scenarios, test_tabs {
  play(() => {
    (day, nonna) = simmer_label_and_sweep()
    tab = open_chores(nonna, day)
    tab.click("Add a chore")
    for (field, text) in [("Chore's name", "Cool"), (minutes_field, "50"), (hands_on_field, "5")] {
      tab.type(field, text)
    }

    tab.click("Add")
    expect tab.texts(css("tbody td")).filter(it => it != "").join("|")
      == "Simmer|60 (10 hands-on)|Burner|Label|30|Sweep|40|Cool|50 (5 hands-on)"
    expect tab.is_visible("4 chores, with 1 h 25 min of work to share.")

    tab.visit("/days/{day}")
    expect tab.texts(css(".facts span:not(.badge)"))
      == ["60 min (10 hands-on)", "30 min", "40 min", "50 min (5 hands-on)"]
    expect tab.texts(css(".total")) == ["3 chores · 1 h 20 min", "1 chore · 5 min"]
  })
}

test "hands-on minutes that don't fit are refused, and the form says why"
    with scenarios, test_tabs {
  play(() => {
    (day, nonna) = simmer_label_and_sweep()
    tab = open_chores(nonna, day)
    for (field, text, why) in [
      (hands_on_field, "0", "Hands-on minutes go from 1 to the chore's minutes."),
      (hands_on_field, "61", "A chore that takes 60 min can't have 61 hands-on minutes."),
      (hands_on_field, "2.5", "whole number"),
      (minutes_field, "9", "A chore that takes 9 min can't have 10 hands-on minutes."),
    ] {
      tab.click("Edit Simmer")
      save(tab, field, text)
      expect tab.has_text(css("dialog"), why)
      tab.click("Cancel")
    }

    expect simmers_figures(nonna, day) == (60, 10)
    too_many = ChoreForm { name: "Seal", minutes: 5, hands_on: 6 }
    expect nonna.send(Server.chores.add(day, too_many)) fails e and e.kind is :invalid

    // The message is at the hands-on minutes, but mending the other field is enough.
    tab.click("Edit Simmer")
    save(tab, hands_on_field, "61")
    save(tab, minutes_field, "90")
    expect simmers_figures(nonna, day) == (90, 61)
  })
}

test "a blank, or all the minutes, means hands-on throughout even if the minutes change"
    with scenarios, test_tabs {
  play(() => {
    (day, nonna) = simmer_label_and_sweep()
    (name, id, field, text) = each(
      ("Label", nonnas_day.label, hands_on_field, "30"),
      ("Simmer", simmer, hands_on_field, ""),
      ("Simmer", simmer, minutes_field, "10"),
    )

    tab = open_chores(nonna, day)
    tab.click("Edit {name}")
    save(tab, field, text)
    for minutes in [45, 5] {
      tab.click("Edit {name}")
      expect tab.value(hands_on_field) == ""
      save(tab, minutes_field, "{minutes}")
      saved = chore_of(nonna, day, id)
      expect saved.minutes == minutes and saved.work() == minutes
    }
  })
}

test "two screens can't leave more hands-on minutes than minutes between them"
    with scenarios, test_tabs {
  play(() => {
    (day, nonna) = simmer_label_and_sweep()
    (one, other) = (open_chores(nonna, day), open_chores(nonna, day))
    for tab in [copy one, copy other] { tab.click("Edit Simmer") }
    save(one, minutes_field, "20")
    wait(5s)
    save(other, hands_on_field, "30")
    expect other.has_text(
      css("dialog"),
      "A chore that takes 20 min can't have 30 hands-on minutes.",
    )
    expect simmers_figures(nonna, day) == (20, 10)
  })
}

test "if those two edits arrive together, just one is saved" with scenarios {
  play(() => {
    (day, nonna) = simmer_label_and_sweep()
    edits = [ChoreForm { ..simmering(), minutes: 20 }, ChoreForm { ..simmering(), hands_on: 30 }]
    statuses = tasks.map_index(2, i => {
      nonna.post_call(Server.chores.update(day, simmer, Edit.of(simmering(), edits[i]))).status()
    })

    expect statuses.sorted() == [200, 400]
    expect simmers_figures(nonna, day) == if statuses[0] == 200 { (20, 10) } else { (60, 30) }
  })
}
