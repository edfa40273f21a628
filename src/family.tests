import tasks
import test_tabs { css, open_tab }
import server/scenarios { TestClient, becomes_true, wait }
import ./account { join_by_form, joined, signed_in }
import ./chores { ChoreForm, EquipmentForm }
import ./days
import ./game/lookalikes { clear_names, fillers }
import ./main { play }
import ./helpers/anns_day { gather, mill_plums, the_mill, wash, write_recipe }
import ./helpers/classic { classic_day }
import ./helpers/requests { bring, details_of, id_of, link_of, start_day }

fn names(member: TestClient, day: Str) -> List<Text> {
  member.send(Server.family.everyone(day)).relatives.map(it => Text(it.name))
}

test "relatives join by the link, once each, and only the organizer sees it" with scenarios {
  play(() => {
    (day, ann, bo, _) = gather()
    _ = each(copy ann, copy bo).send(Server.family.join(link_of(ann, day), "Again"))
    expect names(bo, day) == ["Ann", "Bo", "Cy"]
    expect bo.send(Server.family.everyone(day)).invitation is none
  })
}

test "a stranger can't see a day or guess their way in, even if they run the site" with scenarios {
  play(() => {
    (day, _, _, _) = gather()
    for stranger in [joined("mal"), signed_in("admin")] {
      expect stranger.send(Server.family.everyone(day)) fails e and e.kind is :not_found
      expect stranger.send(Server.family.join(day, "Mal")) fails e and e.kind is :not_found
      expect stranger.send(Server.family.join("", "Mal")) fails e and e.kind is :not_found
    }
  })
}

test "no two people in a day go by the same name" with scenarios {
  play(() => {
    (day, ann, bo, _) = gather()
    expect joined("di").send(Server.family.join(link_of(ann, day), " bO ")) fails e
      and e.message == "Someone here is already called Bo. Try a nickname."
    expect bo.send(Server.family.rename(day, Edit.of("Bo", "CY"))) fails e and e.kind is :invalid
    _ = bo.send(Server.family.rename(day, Edit.of("Bo", "BO")))
    expect names(ann, day) == ["Ann", "BO", "Cy"]
  })
}

test "nobody joins under a name that looks like another's, or like nothing" with scenarios {
  play(() => {
    ann = joined("ann")
    day = start_day(ann, name: "Zia Maria")
    (bo, link) = (joined("bo"), link_of(ann, day))
    expect bo.send(Server.family.join(link, "Zia  Maria")) fails e
      and e.message == "Someone here is already called Zia Maria. Try a nickname."
    expect bo.send(Server.family.join(link, "\u{3164}")) fails e
      and e.message == "That name can't be read. Try typing it again."
  })
}

// The reasons that a name is refused when someone joins under it or takes it later, and for a chore
// and some equipment. Sal is in the day, and is also the name of a chore and some equipment.
fn refusals_of(name: Str) -> List<Text> {
  (day, ann, bo, _) = gather()
  _ = bring(ann, day, "Sal")
  ann.send(Server.chores.add(day, ChoreForm { name: "Sal", minutes: 5 }))
  ann.send(Server.chores.add_equipment(day, EquipmentForm { name: "Sal" }))
  replies = [
    joined("gino").post_call(Server.family.join(link_of(ann, day), name)),
    bo.post_call(Server.family.rename(day, Edit.of("Bo", name))),
    ann.post_call(Server.chores.add(day, ChoreForm { name, minutes: 5 })),
    ann.post_call(Server.chores.add_equipment(day, EquipmentForm { name })),
  ]

  replies.filter(it => it.status() == 400).map(it => it.text_at("message"))
}

test "a placeholder that isn't drawn gives nobody another's name, or none" with scenarios {
  play(() => {
    expect refusals_of(each("Sal\u{fffc}", "\u{fffc}", "Sal\u{fff9}")).size == 4
  })
}

test "a name that's drawn backwards is refused" with scenarios {
  play(() => {
    expect refusals_of("\u{2067}l\u{200f}a\u{200f}S\u{2069}")
      == List.filled(4, Text("That name can't be read. Try typing it again."))
  })
}

test "no new name reads like one that an earlier release saved backwards" {
  saved: Nickname = each("\u{2067}l\u{200f}a\u{200f}S\u{2069}", "S\u{202e}la", "Sal\u{fffc}")
  seats = [(Text("gino"), Seat { name: saved, color: 0, is_organizer: true })]
  expect check_name(seats, "sal", "Sal") fails e and e.message.starts_with("Someone here is")
  expect check_name(seats, "sal", "Sally") succeeds
  expect naming.first_unclear([saved], [saved, "Sal"]) == "Sal"
  expect naming.first_unclear(["Las"], ["Las", "Sal"]) is none
}

test "no way of giving a name takes one that's blank or a look-alike" with scenarios {
  play(() => {
    (day, ann, bo, _) = gather()
    write_recipe(ann, day)
    ann.send(Server.chores.add_equipment(day, EquipmentForm { name: "Pot" }))
    (di, link) = (joined("di"), link_of(ann, day))
    plums = ChoreForm { name: "Mill plums", minutes: 20, needs: [the_mill], after: [wash] }
    mill = EquipmentForm { name: "Mill" }
    for filler in fillers {
      blank = "\u{ad}{filler}"
      expect ann.post_call(Server.days.start(:blank, details_of("Sugo"), blank)).status() == 400
      for (person, chore, kind) in [
        (copy blank, copy blank, copy blank),
        ("An{filler}n", "Mill {filler}reds", "Po{filler}t"),
        ("{filler}Ann", "{filler}Wash", "Pot{filler}"),
      ] {
        (new_chore, new_kind) = (ChoreForm { ..plums, name: chore }, EquipmentForm { name: kind })
        replies = [
          di.post_call(Server.family.join(link, person)),
          bo.post_call(Server.family.rename(day, Edit.of("Bo", person))),
          ann.post_call(Server.chores.add(day, new_chore)),
          ann.post_call(Server.chores.update(day, mill_plums, Edit.of(plums, new_chore))),
          ann.post_call(Server.chores.add_equipment(day, new_kind)),
          ann.post_call(Server.chores.update_equipment(day, the_mill, Edit.of(mill, new_kind))),
        ]

        expect replies.all(it => it.status() == 400)
      }
    }
  })
}

test "a chore's name is compared only with other chores', and a refusal says why" with scenarios {
  play(() => {
    (day, nonna) = classic_day()
    _ = bring(nonna, day, "Sal")
    for (name, why) in [
      ("cook lunch", "“Cook lunch” is already listed. Choose another name."),
      ("Cooklunch", "“Cooklunch” is already listed. Choose another name."),
      ("Cook lunch\u{200f}", "That name can't be read. Try typing it again."),
    ] {
      expect nonna.send(Server.chores.add(day, ChoreForm { name, minutes: 5 })) fails e
        and e.message == why
    }

    for name in ["Mill", "Sal"] {
      expect nonna.send(Server.chores.add(day, ChoreForm { name, minutes: 5 })) succeeds
    }
  })
}

test "names that a reader can tell apart are saved as they were typed" with scenarios {
  play(() => {
    (day, ann, _, _) = gather()
    for name in clear_names {
      ann.send(Server.chores.add(day, ChoreForm { name, minutes: 5 }))
      _ = ann.send(Server.family.rename(day, Edit.of(names(ann, day)[0], name)))
      expect names(ann, day)[0] == name
    }

    expect ann.send(Server.chores.all(day)).chores.map(it => Text(it.name)) == clear_names
  })
}

test "someone who leaves can come back, but not someone who is removed" with scenarios {
  play(() => {
    (day, ann, bo, _) = gather()
    joining = Server.family.join(link_of(ann, day), "Bo")
    bo.send(Server.family.leave(day))
    expect names(ann, day) == ["Ann", "Cy"]
    _ = bo.send(joining)
    ann.send(Server.family.remove(day, id_of(ann, day, "Bo")))
    expect bo.send(Server.family.everyone(day)) fails e and e.kind is :not_found
    expect bo.send(joining) fails e and e.message.starts_with("That link doesn't work any more.")
  })
}

test "only the organizer removes people or replaces the link, and they can't leave" with scenarios {
  play(() => {
    (day, ann, bo, _) = gather()
    expect bo.send(Server.family.remove(day, id_of(bo, day, "Cy"))) fails e and e.kind is :forbidden
    expect bo.send(Server.family.replace_link(day)) fails e and e.kind is :forbidden
    expect ann.send(Server.family.leave(day)) fails e and e.kind is :invalid
    expect ann.send(Server.family.remove(day, id_of(bo, day, "Ann"))) fails e and e.kind is :invalid
  })
}

test "thirteen relatives rush in at once, and eleven fit, each in their own color" with scenarios {
  play(() => {
    ann = joined("ann")
    day = start_day(ann)
    (link, cousins) = (link_of(ann, day), List.filled_by(13, i => joined("cousin{i}")))
    replies = tasks.map_index(13, i => cousins[i].post_call(Server.family.join(link, "No. {i}")))
    expect replies.count(reply => reply.contains("The courtyard is full.")) == 2
    colors = ann.send(Server.family.everyone(day)).relatives.map(it => it.color)
    expect colors == List.filled_by(12, i => Int(i))
  })
}

// ## Through the page

test "a newcomer follows the link, makes an account and joins" with scenarios, test_tabs {
  play(() => {
    (day, ann, _, _) = gather()
    (organizer, path) = (ann.open_tab("/days/{day}/family"), "/join/{link_of(ann, day)}")
    organizer.click("Copy link")
    expect organizer.copied() is some(link) and link.starts_with("http") and link.ends_with(path)

    tab = open_tab(path)
    join_by_form(tab, "di")
    expect tab.is_visible("Ann is calling everyone to the courtyard. 3 people have come so far.")
    tab.type("What the family calls you", "Zia Di")
    tab.click("Count me in")
    expect becomes_true(
      5s,
      () => organizer.texts(css(".list strong")) == ["Ann", "Bo", "Cy", "Zia Di"],
    )
  })
}

test "a relative renames themselves and leaves, with none of the organizer's buttons"
    with scenarios, test_tabs {
  play(() => {
    (day, ann, bo, _) = gather()
    tab = bo.open_tab("/days/{day}/family")
    for label in ["Copy link", "Remove Cy", "Save day"] { expect not tab.is_visible(label) }
    tab.type("What the family calls you", "Zio Bo")
    tab.click("Save name")
    expect names(ann, day) == ["Ann", "Zio Bo", "Cy"]
    tab.click("Leave this day")
    tab.click("Leave")
    expect tab.address() == "/" and names(ann, day) == ["Ann", "Cy"]
  })
}

test "the organizer removes someone, changes the day and deletes it" with scenarios, test_tabs {
  play(() => {
    (day, ann, bo, _) = gather()
    (tab, removed) = (ann.open_tab("/days/{day}/family"), bo.open_tab("/days/{day}/family"))
    for label in ["Remove Cy", "Cancel", "Remove Bo", "Remove"] { tab.click(label) }
    expect names(ann, day) == ["Ann", "Cy"]
    expect becomes_true(
      5s,
      () => removed.is_visible("That day has been deleted, or you aren't part of it."),
    )
    tab.type("Work starts at", "06:15")
    tab.click("Save day")
    expect tab.is_visible("Starts at 6:15 AM")
    tab.click("Delete this day")
    tab.click("Delete")
    expect tab.address() == "/" and ann.send(Server.days.mine()).is_empty()
  })
}

test "someone who leaves while they're being removed can't use the old link"
    with scenarios, test_tabs {
  play(() => {
    (day, ann, bo, cy) = gather()
    (tab, old_link) = (ann.open_tab("/days/{day}/family"), link_of(ann, day))
    tab.click("Remove Bo")
    bo.send(Server.family.leave(day))
    if each(false, true) {
      expect becomes_true(5s, () => tab.count(css(".list > li")) == 2)
    }

    tab.click("Remove")
    wait(2s)
    new_link = link_of(ann, day)
    expect new_link != old_link and tab.value("Link to join").ends_with(new_link)
    expect not tab.screen().contains("already left") and tab.count(css("[role=alert]")) == 0
    expect bo.send(Server.family.join(old_link, "Bo")) fails e and e.kind is :not_found

    cy.send(Server.family.leave(day))
    expect cy.send(Server.family.join(new_link, "Cy")) == day
  })
}

type Dodge = leaves | joins | is_removed_on_another_screen | waits_for_the_screen_to_follow
type Dodges = List<Dodge> where it.size <= 6

test "whatever happens before a removal is confirmed, it shuts that relative out" (dodges: Dodges)
    with scenarios, test_tabs {
  set_time_limit(5m)
  play(() => {
    (day, ann, bo, _) = gather()
    (tab, bo_id) = (ann.open_tab("/days/{day}/family"), id_of(ann, day, "Bo"))
    var links: List<Text> = [link_of(ann, day)]
    tab.click("Remove Bo")
    for dodge in dodges {
      match dodge {
        :leaves => _ = bo.post_call(Server.family.leave(day))
        :joins => _ = bo.post_call(Server.family.join(link_of(ann, day), "Zio Bo"))
        :is_removed_on_another_screen => _ = ann.post_call(Server.family.remove(day, bo_id))
        :waits_for_the_screen_to_follow => wait(5s)
      }

      links.push(link_of(ann, day))
    }

    tab.click("Remove")
    wait(2s)
    for link in links {
      expect bo.send(Server.family.join(link, "Bo")) fails e and e.kind is :not_found
    }

    expect names(ann, day) == ["Ann", "Cy"] and tab.count(css("[role=alert]")) == 0
  })
}

test "a removal that crosses with leaving and rejoining shuts them out, in any order"
    with scenarios {
  play(() => {
    (day, ann, bo, _) = gather()
    removing = Server.family.remove(day, id_of(ann, day, "Bo"))
    joining = Server.family.join(link_of(ann, day), "Bo")
    (removal, _, _) = simulate(
      only: [],
      () => tasks.all(
        () => ann.post_call(removing),
        () => bo.post_call(Server.family.leave(day)),
        () => bo.post_call(joining),
      ),
    )

    expect removal.status() == 200 and names(ann, day) == ["Ann", "Cy"]
    expect bo.send(joining) fails e and e.kind is :not_found
  })
}
