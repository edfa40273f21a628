// What becomes of an open form as chores and equipment are deleted, and chores are brought back.
import calls { Seen }
import test_tabs { BrowserTab, css }
import server/scenarios { wait }
import /share/recipe { Chore }
import ./chores { ChoreForm }
import ./main { play }
import ./helpers/anns_day { gather, mill_plums, mill_reds, the_mill, write_recipe }
import ./helpers/classic { basil, classic_day, crates, lunch, skins }
import ./helpers/nonnas_day { label, sweep, wash, wash_label_and_sweep }
import ./helpers/requests { bring_back_last, change_chore, chore_of, delete_chore }
import ./helpers/screens { listing, open_chores, put_first, row }

with scenarios, test_tabs

// ## What it saves

test "a new chore can still be added once equipment that was ticked for it is deleted" {
  play(() => {
    (day, ann, _, _) = gather()
    write_recipe(ann, day)
    tab = open_chores(ann, day)
    tab.click("Add a chore")
    tab.type("Chore's name", "Rinse")
    tab.type("Minutes it takes", "5")
    tab.click(css("dialog input[type=checkbox]"))

    mill = copy ann.send(Server.chores.all(day)).equipment[0]
    ann.send(Server.chores.delete_equipment(day, Seen.of(mill)))
    wait(5s)
    tab.click("Add")
    expect tab.texts(css("dialog")).is_empty()
    expect chore_of(ann, day, 7) == Chore { id: 7, name: "Rinse", minutes: 5 }
  })
}

// Opens a form for a chore that needs the mill, and comes after the washing and the reds.
fn open_form(tab: BrowserTab, is_new: Bool) {
  tab.click(if is_new { "Add a chore" } else { "Edit Mill plums" })
  tab.type("Chore's name", "Rinse")
  tab.type("Minutes it takes", "5")
  if is_new { tab.click(css("dialog input[type=checkbox]")) }
  for name in if is_new { ["Wash", "Mill reds"][..] } else { ["Mill reds"][..] } {
    put_first(tab, name)
  }
}

test "whatever is deleted while a chore's form is open, the rest of the form is saved" {
  set_time_limit(3m)
  play(() => {
    (day, ann, _, _) = gather()
    write_recipe(ann, day)
    (is_new, deleted) = (each(true, false), each(the_mill, anns_day.wash, mill_reds))
    tab = open_chores(ann, day)
    open_form(tab, is_new)

    written = ann.send(Server.chores.all(day))
    if written.kind(deleted) is some(kind) {
      ann.send(Server.chores.delete_equipment(day, Seen.of(kind)))
    } else {
      delete_chore(ann, day, deleted)
    }

    wait(5s)
    tab.click(if is_new { "Add" } else { "Save" })

    // The saved chore needed the mill too and so has changed, which a form points out once.
    if not is_new and deleted == the_mill {
      expect tab.has_text(css("dialog"), "this has changed since you opened it")
      tab.click("Save")
    }

    expect tab.texts(css("dialog")).is_empty()
    saved = chore_of(ann, day, if is_new { 7 } else { mill_plums })
    expect saved == Chore {
      id: saved.id,
      name: "Rinse",
      minutes: 5,
      needs: [the_mill].filter(id => id != deleted),
      after: [anns_day.wash, mill_reds].filter(id => id != deleted),
    }
  })
}

test "a form that's open all along still has the chore come first, once it's back" {
  set_time_limit(2m)
  play(() => {
    (day, nonna) = wash_label_and_sweep()
    change_chore(nonna, day, sweep, chore => { chore.after = [wash, label] })
    tab = open_chores(nonna, day)
    tab.click("Edit Sweep")
    if each(true, false) { tab.type("Minutes it takes", "20") }
    delete_chore(nonna, day, wash)
    wait(5s)
    bring_back_last(nonna, day)
    wait(5s)
    tab.type("Minutes it takes", "25")
    tab.click("Save")
    expect tab.texts(css("dialog")).is_empty()
    expect chore_of(nonna, day, sweep)
      == Chore { id: sweep, name: "Sweep", minutes: 25, after: [wash, label] }
  })
}

test "a form's new earlier chore is saved beside one that was deleted and brought back meanwhile" {
  set_time_limit(2m)
  play(() => {
    (day, nonna) = classic_day()
    (tab, adds_while_deleted) = (open_chores(nonna, day), each(false, true))
    tab.click("Edit Cook lunch")
    if not adds_while_deleted { put_first(tab, "Unload the crates") }
    delete_chore(nonna, day, skins)
    wait(5s)
    if adds_while_deleted { put_first(tab, "Unload the crates") }
    bring_back_last(nonna, day)
    wait(5s)
    tab.click("Save")
    expect row(tab, lunch)
      == "Cook lunch|45|Big pot, Burner|Unload the crates, Pick the basil, Mill the skins again"
  })
}

test "a new chore still comes after one that was deleted and brought back before it was added" {
  play(() => {
    (day, nonna) = classic_day()
    tab = open_chores(nonna, day)
    tab.click("Add a chore")
    tab.type("Chore's name", "Feed the hens")
    tab.type("Minutes it takes", "5")
    put_first(tab, "Mill the skins again")
    delete_chore(nonna, day, skins)
    wait(5s)
    bring_back_last(nonna, day)
    wait(5s)
    tab.click("Add")
    expect row(tab, 22) == "Feed the hens|5|Mill the skins again"
  })
}

test "a form saves at the first press while an earlier chore is deleted, and keeps that for later" {
  set_time_limit(2m)
  play(() => {
    (day, nonna) = classic_day()
    tab = open_chores(nonna, day)
    tab.click("Edit Cook lunch")
    put_first(tab, "Unload the crates")

    // A late request crosses with the deletion.
    is_crossing = each(false, true)
    if is_crossing {
      tab.set_network(:late_request(2s))
      tab.click("Save")
    }

    delete_chore(nonna, day, skins)
    wait(10s)
    if not is_crossing { tab.click("Save") }
    expect tab.texts(css("dialog")).is_empty()
    expect chore_of(nonna, day, lunch).after == [crates, basil]
    bring_back_last(nonna, day)
    expect chore_of(nonna, day, lunch).after == [crates, basil, skins]
  })
}

test "a tab that's still on the last release is sent the earlier chores that a form starts with" {
  play(() => {
    (day, nonna) = classic_day()
    delete_chore(nonna, day, skins)
    expect nonna.send(Server.chores.links(day)).get(lunch) == [basil, skins]
  })
}

type Earlier = Int where 2 <= it <= 4
type Meanwhile = toggle(Earlier) | delete(Earlier) | bring_back
type Meanwhiles = List<Meanwhile> where it.size <= 8

test "a form saves each earlier chore in the day that the organizer didn't take off" (
  steps: Meanwhiles,
  is_new: Bool,
  opens_late: Bool,
) {
  set_time_limit(5m)
  play(() => {
    (day, nonna) = wash_label_and_sweep()
    names = ["Wash", "Label", "Sweep"]
    var wanted: List<Int> = [wash, label], listed: List<Int> = [wash, label, sweep]
    var offered: Int? = none, is_saved_one_gone = false
    if not is_new {
      nonna.send(Server.chores.add(day, ChoreForm { name: "Eat", minutes: 5, after: wanted }))
    }

    if opens_late and not is_new {
      delete_chore(nonna, day, wash)
      offered = listed.remove(0)
    }

    tab = open_chores(nonna, day)
    tab.click(if is_new { "Add a chore" } else { "Edit Eat" })
    tab.type("Chore's name", "Feast")
    tab.type("Minutes it takes", "30")
    if is_new {
      for id in wanted { put_first(tab, names[id - wash]) }
    }

    for step in steps {
      match step {
        :toggle(id) => if listed.has(id) and wanted.has(id) {
          place = wanted.count(it => it < id and listed.has(it)) + 1
          tab.click(css(".chip:nth-child({place} of .chip) > :last-child"))
          wanted.retain(it => it != id)
        } else if listed.has(id) {
          put_first(tab, names[id - wash])
          wanted.push(id)
        }
        :delete(id) => if listed.has(id) {
          delete_chore(nonna, day, id)
          listed.retain(it => it != id)
          is_saved_one_gone =
            is_saved_one_gone or (not is_new and (offered == wash or offered == label))
          offered = id
        }
        :bring_back => if offered.take() is some(id) {
          bring_back_last(nonna, day)
          listed.push(id)
        }
      }

      wait(5s)
    }

    chosen = wanted.filter(it => listed.has(it)).sorted()
    expect tab.texts(css("dialog .chip")) == chosen.map(id => "{names[id - wash]} ×")
    tab.click(if is_new { "Add" } else { "Save" })

    // An earlier chore that was saved and is gone for good is a change, which a form points out
    // once.
    if is_saved_one_gone {
      if tab.is_visible("Keep mine") { tab.click("Keep mine") }
      if tab.is_visible("Save") { tab.click("Save") }
    }

    expect tab.texts(css("dialog")).is_empty()
    saved = nonna.send(Server.chores.all(day)).chores.last() else never
    expect saved.name == "Feast" and saved.after == chosen

    // A chore comes first again only if that was saved before, and she left it on.
    if offered is some(id) {
      bring_back_last(nonna, day)
      expect chore_of(nonna, day, saved.id).after.has(id)
        == (not is_new and id != sweep and wanted.has(id))
    }
  })
}

// ## Which dialog shows

fn dialogs(tab: BrowserTab) -> List<Text> { tab.texts(css("dialog h2")) }

test "bringing a chore back opens no dialog, in any tab" {
  set_time_limit(2m)
  play(() => {
    (day, nonna) = classic_day()
    (tab, other) = (open_chores(nonna, day), open_chores(nonna, day))
    tab.resize(each(1280, 390), 800)
    other.click("Edit Mill the skins again")
    for step in ["Edit Mill the skins again", "Delete this chore", "Delete"] { tab.click(step) }
    wait(5s)
    other.click("Add a chore")
    other.type("Chore's name", "Feed the hens")

    tab.click("Bring back “Mill the skins again”")
    wait(5s)
    expect listing(tab)[10] == "Mill the skins again" and dialogs(tab) == []
    expect dialogs(other) == ["A new chore"] and other.value("Chore's name") == "Feed the hens"

    other.click("Cancel")
    for either in [tab, other] {
      either.click("Edit Mill the skins again")
      expect dialogs(either) == ["Edit a chore"]
      expect either.value("Chore's name") == "Mill the skins again"
    }
  })
}

type Press = open(Earlier) | add | cancel | delete_here | delete_elsewhere(Earlier) | bring_back
type Presses = List<Press> where it.size <= 8

test "the only dialog is the one that was asked for, until it's closed or its chore goes" (
  presses: Presses,
) {
  set_time_limit(5m)
  play(() => {
    (day, nonna) = wash_label_and_sweep()
    (tab, names) = (open_chores(nonna, day), ["Wash", "Label", "Sweep"])
    var listed: List<Int> = [wash, label, sweep], offered: Int? = none
    var editing: Int? = none, is_adding = false
    for press in [Press.open(wash)] + presses + [Press.bring_back] {
      is_clear = editing is none and not is_adding
      var doomed: Int? = none
      match press {
        :open(id) => if is_clear and listed.has(id) {
          tab.click("Edit {names[id - wash]}")
          editing = id
        }
        :add => if is_clear {
          tab.click("Add a chore")
          is_adding = true
        }
        :cancel => if not is_clear {
          tab.click("Cancel")
          (editing, is_adding) = (none, false)
        }
        :delete_here => if editing is some(id) {
          for step in ["Delete this chore", "Delete"] { tab.click(step) }
          doomed = id
        }
        :delete_elsewhere(id) => if listed.has(id) {
          delete_chore(nonna, day, id)
          doomed = id
        }
        :bring_back => if offered.take() is some(id) {
          bring_back_last(nonna, day)
          listed.push(id)
        }
      }

      if doomed is some(id) {
        listed.retain(it => it != id)
        offered = id
        if editing == id { editing = none }
      }

      wait(5s)
      if editing is some(id) {
        expect dialogs(tab) == ["Edit a chore"] and tab.value("Chore's name") == names[id - wash]
      } else {
        expect dialogs(tab).join(", ") == if is_adding { "A new chore" } else { "" }
      }
    }
  })
}

test "a form closes once its chore is deleted from it, even if that's back before the reply" {
  play(() => {
    (day, nonna) = wash_label_and_sweep()
    tab = open_chores(nonna, day)
    for step in ["Edit Wash", "Delete this chore"] { tab.click(step) }
    tab.set_network(:lost_reply(1))
    tab.click("Delete")
    bring_back_last(nonna, day)
    wait(45s)
    expect listing(tab) == ["Wash", "Label", "Sweep"] and dialogs(tab) == []
  })
}
