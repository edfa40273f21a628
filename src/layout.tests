// Draws every screen with the widest names that can be saved.
import test_tabs { css }
import server/scenarios
import ./account { signed_in }
import ./chores { ChoreForm, EquipmentForm }
import ./days
import ./family
import ./lists
import ./main { play }
import ./people { invited }
import ./helpers/requests {
  claim_all, delete_and_bring_back, delete_chore, details_of, link_of, try_lists,
}

fn widest(size: Int, last: Str) -> Text { "W".repeat(size - 1) + last }

test "no name is wide enough to push anything off a screen" with scenarios, test_tabs {
  set_time_limit(3m)
  play(() => {
    ((ann, _), (bo, bo_id), admin) = (invited("ann"), invited("w".repeat(60)), signed_in("admin"))
    day = ann.send(Server.days.start(:blank, details_of(widest(60, "A")), widest(24, "A")))
    _ = bo.send(Server.family.join(link_of(ann, day), widest(24, "B")))
    _ = bo.send(Server.days.start(:blank, details_of("Sugo"), "Bo"))
    ann.send(Server.chores.add_equipment(day, EquipmentForm { name: widest(40, "M") }))
    for (last, after) in [("A", List<Int>()), ("B", []), ("C", [3]), ("D", [2])] {
      ann.send(Server.chores.add(day, ChoreForm {
        name: widest(40, last),
        minutes: 480,
        hands_on: if last is "A" | "D" { some(240) } else { none },
        needs: [1],
        after,
      }))
    }

    // The first attempt gets stuck in a circle, and the second has a queue.
    claim_all(ann, day, [4, 2])
    claim_all(bo, day, [5, 3])
    try_lists(bo, day)
    ann.send(Server.lists.move(day, 4, none))
    bo.send(Server.lists.move(day, 5, none))
    try_lists(bo, day)

    // One of Bo's chores has been brought back, and another is on offer.
    ann.send(Server.chores.add(day, ChoreForm { name: widest(40, "E"), minutes: 5 }))
    delete_and_bring_back(ann, day, [5])
    delete_chore(ann, day, 6)
    admin.send(Server.people.set_disabled(bo_id, true))

    (tab, office) = (ann.open_tab("/"), admin.open_tab("/people"))
    sections = ["", "/attempts", "/attempts/1", "/attempts/2", "/chores", "/family"]
    var too_wide = List<Text>()
    for width in [390, 700] {
      tab.resize(width, 800)
      for path in sections.map(it => "/days/{day}{it}") + ["/", "/join/{link_of(ann, day)}"] {
        tab.visit(path)
        if path.ends_with("/attempts/2") { tab.type("Time of day", "300") }  // while a pot cooks
        if tab.overflows_horizontally(css("html")) { too_wide.push("{path} at {width}") }
      }

      office.resize(width, 800)
      if office.overflows_horizontally(css("html")) { too_wide.push("/people at {width}") }
    }

    expect too_wide == []
    office.resize(390, 800)
    expect not office.overflows_horizontally(css("small", text: "Organizes 1 day, with 2 attempts"))

    // Nor does a name run under its attempt's bar, where that's beside it.
    tab.visit("/days/{day}/attempts")
    name = tab.bounding_box(css(".best small"))
    expect name.x + name.width <= tab.bounding_box(css(".best .bar")).x
  })
}
