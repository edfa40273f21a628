import tasks
import test_tabs { css }
import server/scenarios { TestClient, anonymous, checkpoint }
import ./account { joined, mailed_code, signed_in }
import ./attempts
import ./family
import ./lists
import ./main { play }
import ./reset
import ./helpers/anns_day { fill_jars, mill_plums, mill_reds, wash, write_recipe }
import ./helpers/requests { bring, claim_all, link_of, start_day, try_lists }

// Returns someone whom the admin has invited, and their account's id.
pub fn invited(name: Str, role: Role = :member) -> (TestClient, Text) {
  (admin, since) = (signed_in("admin"), checkpoint())
  admin.send(Server.people.invite(name, "{name}@example.com", role))
  anonymous().send(Server.reset.set_password(mailed_code(name, since), "a-password"))
  (signed_in(name), id_of(admin, name))
}

fn id_of(staff: TestClient, name: Str) -> Text {
  everyone = staff.send(Server.people.list())
  copy (everyone.first_where(it => it.email == "{name}@example.com") else panic("not listed")).id
}

test "an admin invites someone as staff, demotes them, and disables them"
    with scenarios, test_tabs {
  play(() => {
    (office, since) = (signed_in("admin").open_tab("/account"), checkpoint())
    office.click("People")
    office.type("Their name", "ann")
    office.type("Their email", "ann@example.com")
    office.type("Their role", "staff")
    office.click("Invite")
    anonymous().send(Server.reset.set_password(mailed_code("ann", since), "a-password"))

    ann = signed_in("ann")
    expect ann.send(Server.people.list()).size == 2
    office.click("Make ann@example.com member")
    expect ann.send(Server.people.list()) fails e and e.kind is :forbidden
    office.click("Disable ann@example.com")
    expect ann.send(Server.people.list()) fails e and e.kind is :signed_out
  })
}

test "staff can't give a role, or change their equals or an admin" with scenarios {
  play(() => {
    ((ann, _), _) = (invited("ann", :staff), invited("bo", :staff))
    inviting = Server.people.invite("cy", "cy@example.com", :staff)
    expect ann.send(inviting) fails e and e.kind is :forbidden
    for person in ann.send(Server.people.list()) {
      expect ann.send(Server.people.set_disabled(person.id, true)) fails e and e.kind is :forbidden
    }
  })
}

test "an admin can disable another, even the first, but not themselves" with scenarios {
  play(() => {
    ((ann, ann_id), first) = (invited("ann", :admin), signed_in("admin"))
    ann.send(Server.people.set_disabled(id_of(ann, "admin"), true))
    expect first.send(Server.people.list()) fails e and e.kind is :signed_out
    expect ann.send(Server.people.set_disabled(ann_id, true)) fails e and e.kind is :forbidden
  })
}

// ## An account's days

data Families { nonna: TestClient, vito: TestClient, nonnas_day: Text, vitos_days: List<Text> }

// Each of them is in the other's days. Vito's have three attempts and one, and Nonna's has one.
fn two_families() -> Families {
  nonna = joined("nonna")
  nonnas_day = start_day(nonna, name: "Nonna")
  vito = bring(nonna, nonnas_day, "Vito")
  write_recipe(nonna, nonnas_day)
  claim_all(vito, nonnas_day, [wash])
  claim_all(nonna, nonnas_day, [mill_reds, mill_plums, fill_jars])
  try_lists(vito, nonnas_day)

  vitos_days = List.filled_by(2, _ => start_day(vito, name: "Vito"))
  for day in vitos_days {
    _ = nonna.send(Server.family.join(link_of(vito, day), "Nonna"))
    write_recipe(vito, day)
    claim_all(vito, day, [wash, mill_reds, mill_plums])
    claim_all(nonna, day, [fill_jars])
    try_lists(vito, day)
  }

  for chore in [mill_reds, wash] {
    vito.send(Server.lists.move(vitos_days[0], chore, none))
    try_lists(vito, vitos_days[0])
  }

  Families { nonna, vito, nonnas_day, vitos_days }
}

test "admins see how many days each account organizes and their attempts, and other staff don't"
    with scenarios, test_tabs {
  play(() => {
    (_, (clerk, _)) = (two_families(), invited("clerk", :staff))
    tab = signed_in("admin").open_tab("/people")
    for (name, figures) in [
      ("vito", "Organizes 2 days, with 4 attempts"),
      ("nonna", "Organizes 1 day, with 1 attempt"),
      ("clerk", "Organizes no days"),
    ] {
      expect tab.texts(css("li")).any(row => row.starts_with(name) and row.contains(figures))
    }

    expect clerk.send(Server.people.list()).all(it => it.holdings is none)
    expect not clerk.open_tab("/people").screen().contains("Organizes")
  })
}

test "only an admin deletes an account's days, and only while it's disabled" with scenarios {
  play(() => {
    (families, admin, (clerk, _)) = (two_families(), signed_in("admin"), invited("clerk", :staff))
    vito_id = id_of(admin, "vito")
    deleting = Server.people.delete_days(vito_id)
    expect admin.send(deleting) fails e
      and e.message == "Disable the account before you delete its days."
    clerk.send(Server.people.set_disabled(vito_id, true))
    for other in [copy clerk, copy families.nonna] {
      expect other.send(deleting) fails e and e.kind is :forbidden
    }

    expect admin.send(Server.days.delete(families.vitos_days[0])) fails e and e.kind is :not_found
    clerk.send(Server.people.set_disabled(vito_id, false))
    expect admin.send(deleting) fails e and e.kind is :invalid
    expect admin.send(Server.people.delete_days("nobody")) fails e and e.kind is :not_found
    expect families.nonna.send(Server.days.mine()).size == 3
  })
}

test "a disabled account's days are deleted for everyone, and those that it joined stay"
    with scenarios, test_tabs {
  play(() => {
    Families { nonna, vito, nonnas_day, vitos_days } = two_families()
    (admin, links) = (signed_in("admin"), vitos_days.map(day => link_of(vito, day)))
    (board, report) = (Server.lists.board(nonnas_day), Server.attempts.report(nonnas_day, 1))
    as_it_was = (nonna.send(board), nonna.send(report))

    (tab, button) = (admin.open_tab("/people"), "Delete the days of vito@example.com")
    expect not tab.is_visible(button)
    for label in ["Disable vito@example.com", button, "Cancel", button] { tab.click(label) }
    expect tab.is_visible(
      "That's 2 days, with 4 attempts. They'll be gone for everyone who is in them."
    )
    expect nonna.send(Server.days.mine()).size == 3
    tab.click("Delete")

    expect tab.texts(css("li")).any(row => row.starts_with("vito") and row.contains("no days"))
    expect not tab.is_visible(button)
    expect nonna.send(Server.days.mine()).map(it => copy it.id) == [copy nonnas_day]
    for link in links {
      expect nonna.send(Server.family.join(link, "Nonna")) fails e and e.kind is :not_found
    }

    expect (nonna.send(board), nonna.send(report)) == as_it_was
    expect nonna.send(board).lists[1].chores == [wash]
  })
}

test "an account that's enabled as its days are being deleted keeps all of them or none"
    with scenarios {
  play(() => {
    (families, admin, (clerk, _)) = (two_families(), signed_in("admin"), invited("clerk", :staff))
    vito_id = id_of(admin, "vito")
    admin.send(Server.people.set_disabled(vito_id, true))
    (deleted, _, _) = simulate(
      only: [],
      () => tasks.all(
        () => admin.post_call(Server.people.delete_days(vito_id)).status(),
        () => clerk.post_call(Server.people.set_disabled(vito_id, false)),
        () => families.nonna.post_call(Server.lists.set_ready(families.vitos_days[0], true)),
      ),
    )

    expect (deleted, families.nonna.send(Server.days.mine()).size) is (200, 1) | (400, 3)
  })
}
