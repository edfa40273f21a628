import tasks
import test_tabs { css }
import server/scenarios { anonymous }
import ./account { joined }
import ./chores { ChoreForm }
import ./main { play }
import ./helpers/anns_day { gather, write_recipe }
import ./helpers/requests { details_of, link_of, start_day }

test "someone starts a day, and only they see it" with scenarios, test_tabs {
  play(() => {
    tab = joined("ann").open_tab("/")
    expect tab.has_text(css(".empty"), "Nothing is on the boil yet.")
    tab.click("Organize a day")
    tab.type("Title", "Passata")
    tab.type("Date (optional)", "2027-08-28")
    tab.type("Work starts at", "07:30")
    tab.click("Start the day")
    tab.visit("/")
    expect tab.texts(css(".days h2")) == ["Passata"]
    expect tab.is_visible("Saturday, August 28, 2027, from 7:30 AM")
    expect joined("bo").send(Server.days.mine()).is_empty()
    expect anonymous().send(Server.days.mine()) fails e and e.kind is :signed_out
  })
}

test "a day is started once, even if the call is repeated after a restart" with scenarios {
  play(() => {
    ann = joined("ann")
    same_call = ann.with_header("idempotency-key", "k1")
    first = start_day(same_call)
    scenarios.kill()
    scenarios.start([])
    expect start_day(same_call) == first
    _ = start_day(ann, title: "Pelati")
    expect ann.send(Server.days.mine()).map(day => Text(day.details.title)) == ["Pelati", "Passata"]
  })
}

test "only the organizer changes or deletes a day" with scenarios {
  play(() => {
    (day, ann, bo, _) = gather()
    renaming = Server.days.update(day, Edit.of(details_of("Passata"), details_of("Sugo")))
    expect bo.send(renaming) fails e and e.message == "Only the organizer can do that."
    expect bo.send(Server.days.delete(day)) fails e and e.kind is :forbidden
    _ = ann.send(renaming)
    expect bo.send(Server.days.one(day)).details.title == "Sugo"
    ann.send(Server.days.delete(day))
    expect bo.send(Server.days.mine()).is_empty()
    expect bo.send(Server.days.one(day)) fails e and e.kind is :not_found
  })
}

test "a new day has the classic chores unless the organizer chooses otherwise"
    with scenarios, test_tabs {
  play(() => {
    (day, ann, bo, _) = gather()
    write_recipe(ann, day)
    (choice, count) = each(("", 21), ("None, I'll write my own", 0), ("Those of “Passata”", 4))
    tab = bo.open_tab("/")
    tab.click("Organize a day")
    tab.type("Title", "Next year")
    if choice != "" { tab.type("Chores to start with", choice) }
    tab.click("Start the day")
    expect bo.send(Server.chores.all(bo.send(Server.days.mine())[0].id)).chores.size == count
  })
}

test "a copy's ids go on from the original's, and a stranger can't make one" with scenarios {
  play(() => {
    (day, ann, _, _) = gather()
    write_recipe(ann, day)
    copying = Server.days.start(:copy_of(day), details_of("Next year"), "Me")
    expect joined("mal").send(copying) fails e and e.kind is :not_found
    next_year = ann.send(copying)
    ann.send(Server.chores.add(next_year, ChoreForm { name: "Sweep", minutes: 5 }))
    expect ann.send(Server.chores.all(next_year)).chores.map(it => it.id) == [2, 3, 4, 5, 6]
  })
}

// ## The limit on days

pub const too_many_days = "You can't start a day while you organize 10 or more. Delete one first."

test "nobody starts a day while they organize ten, and joined days don't count" with scenarios {
  play(() => {
    (nonna, sal, rosa) = (joined("nonna"), joined("sal"), joined("rosa"))
    (sals_day, rosas_day) = (start_day(sal, name: "Sal"), start_day(rosa, name: "Rosa"))
    _ = nonna.send(Server.family.join(link_of(sal, sals_day), "Nonna"))
    own = List.filled_by(9, _ => start_day(nonna))
    starting = Server.days.start(:blank, details_of("Sugo"), "Nonna")
    expect tasks.map_index(2, _ => nonna.post_call(starting).status()).sorted() == [200, 400]
    for source in [Source.blank, :sample, :copy_of(own[0]), :copy_of(sals_day)] {
      expect nonna.send(Server.days.start(source, details_of("Sugo"), "Nonna")) fails e
        and e.message == too_many_days
    }

    _ = nonna.send(Server.family.join(link_of(rosa, rosas_day), "Nonna"))
    nonna.send(Server.days.delete(own[0]))
    _ = nonna.send(starting)
    expect nonna.send(Server.days.mine()).count(it => it.is_organizer) == 10
  })
}

test "the form for an eleventh day says to delete one first" with scenarios, test_tabs {
  play(() => {
    nonna = joined("nonna")
    for _ in 0..10 { _ = start_day(nonna) }
    tab = nonna.open_tab("/")
    tab.click("Organize a day")
    tab.type("Title", "One more")
    tab.click("Start the day")
    expect tab.is_visible(too_many_days) and tab.address() == "/"
  })
}
