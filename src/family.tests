import tasks
import test_tabs { css, open_tab }
import server/scenarios { becomes_true, wait }
import ./account { join_by_form, joined, signed_in }
import ./days
import ./main { play }
import ./helpers/anns_day { gather }
import ./helpers/requests { id_of, link_of, names_in, start_day }

test "relatives join by the link, once each, and only the organizer sees it" with scenarios {
  play(() => {
    (day, ann, bo, _) = gather()
    _ = each(copy ann, copy bo).send(Server.family.join(link_of(ann, day), "Again"))
    expect names_in(bo, day) == ["Ann", "Bo", "Cy"]
    expect bo.send(Server.family.everyone(day)).invitation is none
  })
}

test "a stranger can't see a day or guess their way in, even if they run the site" with scenarios {
  play(() => {
    (day, _, _, _) = gather()
    for stranger in [joined("mal"), signed_in("admin")] {
      expect stranger.send(Server.family.everyone(day)) fails e and e.kind is :not_found
      expect stranger.send(Server.family.join(day, "Mal")) fails e and e.kind is :not_found
      expect stranger.send(Server.family.join("", "Mal")) fails e and e.kind is :not_found
    }
  })
}

test "someone who leaves can come back, but not someone who is removed" with scenarios {
  play(() => {
    (day, ann, bo, _) = gather()
    joining = Server.family.join(link_of(ann, day), "Bo")
    bo.send(Server.family.leave(day))
    expect names_in(ann, day) == ["Ann", "Cy"]
    _ = bo.send(joining)
    ann.send(Server.family.remove(day, id_of(ann, day, "Bo")))
    expect bo.send(Server.family.everyone(day)) fails e and e.kind is :not_found
    expect bo.send(joining) fails e and e.message.starts_with("That link doesn't work any more.")
  })
}

test "only the organizer removes people or replaces the link, and they can't leave" with scenarios {
  play(() => {
    (day, ann, bo, _) = gather()
    expect bo.send(Server.family.remove(day, id_of(bo, day, "Cy"))) fails e and e.kind is :forbidden
    expect bo.send(Server.family.replace_link(day)) fails e and e.kind is :forbidden
    expect ann.send(Server.family.leave(day)) fails e and e.kind is :invalid
    expect ann.send(Server.family.remove(day, id_of(bo, day, "Ann"))) fails e and e.kind is :invalid
  })
}

test "thirteen relatives rush in at once, and eleven fit, each in their own color" with scenarios {
  play(() => {
    ann = joined("ann")
    day = start_day(ann)
    (link, cousins) = (link_of(ann, day), List.filled_by(13, i => joined("cousin{i}")))
    replies = tasks.map_index(13, i => cousins[i].post_call(Server.family.join(link, "No. {i}")))
    expect replies.count(reply => reply.contains("The courtyard is full.")) == 2
    colors = ann.send(Server.family.everyone(day)).relatives.map(it => it.color)
    expect colors == List.filled_by(12, i => Int(i))
  })
}

// ## Through the page

test "a newcomer follows the link, makes an account and joins" with scenarios, test_tabs {
  play(() => {
    (day, ann, _, _) = gather()
    (organizer, path) = (ann.open_tab("/days/{day}/family"), "/join/{link_of(ann, day)}")
    organizer.click("Copy link")
    expect organizer.copied() is some(link) and link.starts_with("http") and link.ends_with(path)

    tab = open_tab(path)
    join_by_form(tab, "di")
    expect tab.is_visible("Ann is calling everyone to the courtyard. 3 people have come so far.")
    tab.type("What the family calls you", "Zia Di")
    tab.click("Count me in")
    expect becomes_true(
      5s,
      () => organizer.texts(css(".list strong")) == ["Ann", "Bo", "Cy", "Zia Di"],
    )
  })
}

test "a relative renames themselves and leaves, with none of the organizer's buttons"
    with scenarios, test_tabs {
  play(() => {
    (day, ann, bo, _) = gather()
    tab = bo.open_tab("/days/{day}/family")
    for label in ["Copy link", "Remove Cy", "Save day"] { expect not tab.is_visible(label) }
    tab.type("What the family calls you", "Zio Bo")
    tab.click("Save name")
    expect names_in(ann, day) == ["Ann", "Zio Bo", "Cy"]
    tab.click("Leave this day")
    tab.click("Leave")
    expect tab.address() == "/" and names_in(ann, day) == ["Ann", "Cy"]
  })
}

test "the organizer removes someone, changes the day and deletes it" with scenarios, test_tabs {
  play(() => {
    (day, ann, bo, _) = gather()
    (tab, removed) = (ann.open_tab("/days/{day}/family"), bo.open_tab("/days/{day}/family"))
    for label in ["Remove Cy", "Cancel", "Remove Bo", "Remove"] { tab.click(label) }
    expect names_in(ann, day) == ["Ann", "Cy"]
    expect becomes_true(
      5s,
      () => removed.is_visible("That day has been deleted, or you aren't part of it."),
    )
    tab.type("Work starts at", "06:15")
    tab.click("Save day")
    expect tab.is_visible("Starts at 6:15 AM")
    tab.click("Delete this day")
    tab.click("Delete")
    expect tab.address() == "/" and ann.send(Server.days.mine()).is_empty()
  })
}

test "someone who leaves while they're being removed can't use the old link"
    with scenarios, test_tabs {
  play(() => {
    (day, ann, bo, cy) = gather()
    (tab, old_link) = (ann.open_tab("/days/{day}/family"), link_of(ann, day))
    tab.click("Remove Bo")
    bo.send(Server.family.leave(day))
    if each(false, true) {
      expect becomes_true(5s, () => tab.count(css(".list > li")) == 2)
    }

    tab.click("Remove")
    wait(2s)
    new_link = link_of(ann, day)
    expect new_link != old_link and tab.value("Link to join").ends_with(new_link)
    expect not tab.screen().contains("already left") and tab.count(css("[role=alert]")) == 0
    expect bo.send(Server.family.join(old_link, "Bo")) fails e and e.kind is :not_found

    cy.send(Server.family.leave(day))
    expect cy.send(Server.family.join(new_link, "Cy")) == day
  })
}

type Dodge = leaves | joins | is_removed_on_another_screen | waits_for_the_screen_to_follow
type Dodges = List<Dodge> where it.size <= 6

test "whatever happens before a removal is confirmed, it shuts that relative out" (dodges: Dodges)
    with scenarios, test_tabs {
  set_time_limit(5m)
  play(() => {
    (day, ann, bo, _) = gather()
    (tab, bo_id) = (ann.open_tab("/days/{day}/family"), id_of(ann, day, "Bo"))
    var links: List<Text> = [link_of(ann, day)]
    tab.click("Remove Bo")
    for dodge in dodges {
      match dodge {
        :leaves => _ = bo.post_call(Server.family.leave(day))
        :joins => _ = bo.post_call(Server.family.join(link_of(ann, day), "Zio Bo"))
        :is_removed_on_another_screen => _ = ann.post_call(Server.family.remove(day, bo_id))
        :waits_for_the_screen_to_follow => wait(5s)
      }

      links.push(link_of(ann, day))
    }

    tab.click("Remove")
    wait(2s)
    for link in links {
      expect bo.send(Server.family.join(link, "Bo")) fails e and e.kind is :not_found
    }

    expect names_in(ann, day) == ["Ann", "Cy"] and tab.count(css("[role=alert]")) == 0
  })
}

test "a removal that crosses with leaving and rejoining shuts them out, in any order"
    with scenarios {
  play(() => {
    (day, ann, bo, _) = gather()
    removing = Server.family.remove(day, id_of(ann, day, "Bo"))
    joining = Server.family.join(link_of(ann, day), "Bo")
    (removal, _, _) = simulate(
      only: [],
      () => tasks.all(
        () => ann.post_call(removing),
        () => bo.post_call(Server.family.leave(day)),
        () => bo.post_call(joining),
      ),
    )

    expect removal.status() == 200 and names_in(ann, day) == ["Ann", "Cy"]
    expect bo.send(joining) fails e and e.kind is :not_found
  })
}
