import test_tabs { css }
import server/scenarios
import ./main { play }
import ./helpers/anns_day { fill_jars, gather, mill_plums, mill_reds, the_mill, wash, write_recipe }
import ./helpers/requests { change_chore, chore_of, delete_chore }
import ./helpers/screens { open_chores }

test "a relative reads the recipe, but can't change any of it" with scenarios {
  play(() => {
    (day, ann, bo, _) = gather()
    write_recipe(ann, day)
    written = bo.send(Server.chores.all(day))
    expect written.chore_names([wash, fill_jars]) == ["Wash", "Fill jars"]
    for call in [
      Server.chores.add(day, ChoreForm { name: "Nap", minutes: 60 }),
      Server.chores.delete(day, Seen.of(written.chores[0])),
      Server.chores.add_equipment(day, EquipmentForm { name: "Hammock" }),
      Server.chores.delete_equipment(day, Seen.of(written.equipment[0])),
    ] {
      expect bo.send(call) fails e and e.kind is :forbidden
    }

    two_mills = Edit.of(EquipmentForm { name: "Mill" }, EquipmentForm { name: "Mill", count: 2 })
    expect bo.send(Server.chores.update_equipment(day, the_mill, two_mills)) fails e
      and e.kind is :forbidden
    expect change_chore(bo, day, wash, chore => { chore.minutes = 1 }) fails e
      and e.kind is :forbidden
  })
}

test "an edit that would make the day unplayable is refused" with scenarios {
  play(() => {
    (day, ann, _, _) = gather()
    write_recipe(ann, day)
    expect change_chore(ann, day, wash, chore => { chore.after = [mill_reds] }) fails e
      and e.message == "That would go in a circle: “Wash” after “Mill reds” after “Wash”."
    expect change_chore(ann, day, wash, chore => { chore.needs = [99] }) fails e
      and e.kind is :invalid

    for id in [the_mill, 99] {
      expect change_chore(ann, day, wash, chore => { chore.after = [id] }) fails e
        and e.kind is :invalid
    }

    // A chore that needed the only mill twice could never start.
    change_chore(ann, day, wash, chore => { chore.needs = [the_mill, the_mill] })
    expect chore_of(ann, day, wash)
      == Chore { id: wash, name: "Wash", minutes: 10, needs: [the_mill] }
  })
}

test "a screen that's behind can't delete a changed chore, or edit a deleted one" with scenarios {
  play(() => {
    (day, ann, _, _) = gather()
    write_recipe(ann, day)
    stale = chore_of(ann, day, fill_jars)
    change_chore(ann, day, fill_jars, chore => { chore.minutes = 5 })
    expect ann.send(Server.chores.delete(day, Seen.of(stale))) fails e
      and e.code == "changed_elsewhere"

    delete_chore(ann, day, fill_jars)
    ann.send(Server.chores.add(day, ChoreForm(stale, none)))
    change = Edit.of(ChoreForm(stale, none), ChoreForm { name: "Nap", minutes: 60 })
    expect ann.send(Server.chores.update(day, fill_jars, change)) fails e
      and e.message == "That chore has been deleted."
  })
}

test "a day holds 60 chores and 12 kinds of equipment" with scenarios {
  play(() => {
    (day, ann, _, _) = gather()
    for n in 1..=60 {
      ann.send(Server.chores.add(day, ChoreForm { name: "No. {n}", minutes: 1 }))
    }

    for n in 1..=12 {
      ann.send(Server.chores.add_equipment(day, EquipmentForm { name: "No. {n}" }))
    }

    expect ann.send(Server.chores.add(day, ChoreForm { name: "More", minutes: 1 })) fails e
      and e.message == "A day can have up to 60 chores."
    expect ann.send(Server.chores.add_equipment(day, EquipmentForm { name: "More" })) fails e
      and e.message == "A day can have up to 12 kinds of equipment."
  })
}

// ## Through the page

test "a relative sees every chore and piece of equipment, and no buttons"
    with scenarios, test_tabs {
  play(() => {
    (day, ann, bo, _) = gather()
    write_recipe(ann, day)
    tab = open_chores(bo, day)
    expect tab.is_visible("4 chores, with 1 h 15 min of work to share.")
    expect tab.texts(css(".shelf span, .shelf strong, .shelf small"))
      == ["1×", "Mill", "for 2 chores"]
    expect tab.texts(css("tbody td")).filter(it => it != "").join("|")
      == "Wash|10|Mill reds|30|Mill|Wash|Mill plums|20|Mill|Wash|Fill jars|15|Mill reds"
    for label in ["Add a chore", "Edit Wash", "Add equipment", "Edit equipment Mill"] {
      expect not tab.is_visible(label)
    }
  })
}

test "the organizer adds a chore, and is told of their mistakes" with scenarios, test_tabs {
  play(() => {
    (day, ann, _, _) = gather()
    write_recipe(ann, day)
    tab = open_chores(ann, day)
    tab.click("Add a chore")
    tab.type("Chore's name", "Rinse the mill")
    tab.type("Minutes it takes", "0")
    tab.click(css("dialog input[type=checkbox]"))
    tab.type("Chores that come first", "plum")
    tab.click(css("[role=option]", text: "Mill plums"))
    tab.click("Add")
    expect tab.is_visible("A chore takes from 1 to 480 minutes.")
    tab.type("Minutes it takes", "5")
    tab.click("Add")
    expect chore_of(ann, day, 6)
      == Chore { id: 6, name: "Rinse the mill", minutes: 5, needs: [the_mill], after: [mill_plums] }

    tab.click("Edit Wash")
    tab.type("Chores that come first", "reds")
    tab.click(css("[role=option]", text: "Mill reds"))
    tab.click("Save")
    expect tab.has_text(css("dialog"), "That would go in a circle")
  })
}

test "the organizer edits and deletes chores and equipment" with scenarios, test_tabs {
  play(() => {
    (day, ann, _, _) = gather()
    write_recipe(ann, day)
    tab = open_chores(ann, day)
    tab.click("Add equipment")
    tab.type("What it is", "Burner")
    tab.click("Add")
    tab.click("Edit equipment Burner")
    tab.type("How many you have", "2")
    tab.click("Save")
    expect tab.texts(css(".shelf .count")) == ["1×", "2×"]

    tab.click("Edit Mill reds")
    tab.type("Minutes it takes", "25")
    tab.click("Save")
    for label in ["Edit equipment Mill", "Delete this equipment", "Delete"] { tab.click(label) }
    for label in ["Edit Wash", "Delete this chore", "Delete"] { tab.click(label) }
    expect chore_of(ann, day, mill_reds) == Chore { id: mill_reds, name: "Mill reds", minutes: 25 }
    expect tab.is_visible("3 chores, with 1 h of work to share.")
  })
}
