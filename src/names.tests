// Which names are refused, for people, chores and equipment. game/lookalikes.tests tries each
// character, and earlier_releases.tests has days that have names which are now refused.
import calls { Edit }
import server/scenarios
import ./account { joined }
import ./chores { ChoreForm, EquipmentForm }
import ./days
import ./family
import ./game/lookalikes { clear_names, fillers }
import ./game/naming
import ./main { play }
import ./state { Seat }
import ./helpers/anns_day { gather, mill_plums, the_mill, wash, write_recipe }
import ./helpers/classic { classic_day }
import ./helpers/requests { bring, details_of, link_of, names_in, start_day }

test "no two people in a day go by the same name" with scenarios {
  play(() => {
    (day, ann, bo, _) = gather()
    expect joined("di").send(Server.family.join(link_of(ann, day), " bO ")) fails e
      and e.message == "Someone here is already called Bo. Try a nickname."
    expect bo.send(Server.family.rename(day, Edit.of("Bo", "CY"))) fails e and e.kind is :invalid
    _ = bo.send(Server.family.rename(day, Edit.of("Bo", "BO")))
    expect names_in(ann, day) == ["Ann", "BO", "Cy"]
  })
}

test "nobody joins under a name that looks like another's, or like nothing" with scenarios {
  play(() => {
    ann = joined("ann")
    day = start_day(ann, name: "Zia Maria")
    (bo, link) = (joined("bo"), link_of(ann, day))
    expect bo.send(Server.family.join(link, "Zia  Maria")) fails e
      and e.message == "Someone here is already called Zia Maria. Try a nickname."
    expect bo.send(Server.family.join(link, "\u{3164}")) fails e
      and e.message == "That name can't be read. Try typing it again."
  })
}

// The reasons that a name is refused when someone joins under it or takes it later, and for a chore
// and some equipment. Sal is in the day, and is also the name of a chore and some equipment.
fn refusals_of(name: Str) -> List<Text> {
  (day, ann, bo, _) = gather()
  _ = bring(ann, day, "Sal")
  ann.send(Server.chores.add(day, ChoreForm { name: "Sal", minutes: 5 }))
  ann.send(Server.chores.add_equipment(day, EquipmentForm { name: "Sal" }))
  replies = [
    joined("gino").post_call(Server.family.join(link_of(ann, day), name)),
    bo.post_call(Server.family.rename(day, Edit.of("Bo", name))),
    ann.post_call(Server.chores.add(day, ChoreForm { name, minutes: 5 })),
    ann.post_call(Server.chores.add_equipment(day, EquipmentForm { name })),
  ]

  replies.filter(it => it.status() == 400).map(it => it.text_at("message"))
}

test "a placeholder that isn't drawn gives nobody another's name, or none" with scenarios {
  play(() => {
    expect refusals_of(each("Sal\u{fffc}", "\u{fffc}", "Sal\u{fff9}")).size == 4
  })
}

test "a name that's drawn backwards is refused" with scenarios {
  play(() => {
    expect refusals_of("\u{2067}l\u{200f}a\u{200f}S\u{2069}")
      == List.filled(4, Text("That name can't be read. Try typing it again."))
  })
}

test "no new name reads like one that an earlier release saved backwards" {
  saved: family.Nickname = each("\u{2067}l\u{200f}a\u{200f}S\u{2069}", "S\u{202e}la", "Sal\u{fffc}")
  seats = [(Text("gino"), Seat { name: saved, color: 0, is_organizer: true })]
  expect family.check_name(seats, "sal", "Sal") fails e and e.message.starts_with("Someone here is")
  expect family.check_name(seats, "sal", "Sally") succeeds
  expect naming.first_unclear([saved], [saved, "Sal"]) == "Sal"
  expect naming.first_unclear(["Las"], ["Las", "Sal"]) is none
}

test "no way of giving a name takes one that's blank or a look-alike" with scenarios {
  play(() => {
    (day, ann, bo, _) = gather()
    write_recipe(ann, day)
    ann.send(Server.chores.add_equipment(day, EquipmentForm { name: "Pot" }))
    (di, link) = (joined("di"), link_of(ann, day))
    plums = ChoreForm { name: "Mill plums", minutes: 20, needs: [the_mill], after: [wash] }
    mill = EquipmentForm { name: "Mill" }
    for filler in fillers {
      blank = "\u{ad}{filler}"
      expect ann.post_call(Server.days.start(:blank, details_of("Sugo"), blank)).status() == 400
      for (person, chore, kind) in [
        (copy blank, copy blank, copy blank),
        ("An{filler}n", "Mill {filler}reds", "Po{filler}t"),
        ("{filler}Ann", "{filler}Wash", "Pot{filler}"),
      ] {
        (new_chore, new_kind) = (ChoreForm { ..plums, name: chore }, EquipmentForm { name: kind })
        replies = [
          di.post_call(Server.family.join(link, person)),
          bo.post_call(Server.family.rename(day, Edit.of("Bo", person))),
          ann.post_call(Server.chores.add(day, new_chore)),
          ann.post_call(Server.chores.update(day, mill_plums, Edit.of(plums, new_chore))),
          ann.post_call(Server.chores.add_equipment(day, new_kind)),
          ann.post_call(Server.chores.update_equipment(day, the_mill, Edit.of(mill, new_kind))),
        ]

        expect replies.all(it => it.status() == 400)
      }
    }
  })
}

test "a chore's name is compared only with other chores', and a refusal says why" with scenarios {
  play(() => {
    (day, nonna) = classic_day()
    _ = bring(nonna, day, "Sal")
    for (name, why) in [
      ("cook lunch", "“Cook lunch” is already listed. Choose another name."),
      ("Cooklunch", "“Cooklunch” is already listed. Choose another name."),
      ("Cook lunch\u{200f}", "That name can't be read. Try typing it again."),
    ] {
      expect nonna.send(Server.chores.add(day, ChoreForm { name, minutes: 5 })) fails e
        and e.message == why
    }

    for name in ["Mill", "Sal"] {
      expect nonna.send(Server.chores.add(day, ChoreForm { name, minutes: 5 })) succeeds
    }
  })
}

test "names that a reader can tell apart are saved as they were typed" with scenarios {
  play(() => {
    (day, ann, _, _) = gather()
    for name in clear_names {
      ann.send(Server.chores.add(day, ChoreForm { name, minutes: 5 }))
      _ = ann.send(Server.family.rename(day, Edit.of(names_in(ann, day)[0], name)))
      expect names_in(ann, day)[0] == name
    }

    expect ann.send(Server.chores.all(day)).chores.map(it => Text(it.name)) == clear_names
  })
}
