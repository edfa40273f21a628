import calls { Edit, Seen }
import server/access_test { Customer }
import server/request_search
import server/scenarios { Reply, TestClient, anonymous }
import server/two_worlds
import ./account { joined, mailed_code, signed_in }
import ./attempts
import ./chores { ChoreForm, EquipmentForm }
import ./days
import ./family
import ./lists
import ./main { play }
import ./people { invited }
import ./reset
import ./helpers/anns_day {
  fill_jars, gather_with_lists, mill_plums, mill_reds, the_mill, wash, write_recipe,
}
import ./helpers/requests {
  bring, change_chore, claim_all, delete_and_bring_back, delete_chore, details_of, id_of, link_of,
  start_day, try_lists,
}

// This fails if a user can see or change what's another's, or use what's only for staff. It finds
// each export by itself. What the app is meant to share is listed here.
test "each route keeps users apart" with scenarios {
  set_time_limit(5m)
  access_test.run(play, set_up_users, [
    :shared("/_calls/account/join"),
    :shared("/_calls/reset/*"),
    // A link works for whoever has it.
    :shared_input("/_calls/family/invitation /_calls/family/join", "code"),
  ])
}

// The test above lets a `:shared` route send anything. This one plays a scene twice, changing only
// a secret, and fails if any route then sends an outsider something different. Copy it for each
// thing that your app hides, such as a private title or a bid.
test "only staff can tell what a member's email address is" with scenarios {
  set_time_limit(5m)
  two_worlds.run(play, worlds => {
    (admin, (bo, _)) = (signed_in("admin"), invited("bo"))
    _ = worlds.secretly_either(
      owner: admin,
      outsiders: [bo, anonymous()],
      () => admin.post_call(Server.people.invite("Ann", "ann@example.com", :member)),
      () => admin.post_call(Server.people.invite("Ann", "amy@example.com", :member)),
    )

    delete_and_bring_back(bo, organize(bo, "bo"), [mill_reds])
  })
}

test "an outsider can't tell what a day's chores are, or how it went" with scenarios {
  set_time_limit(5m)
  two_worlds.run(play, worlds => {
    (ann, mal) = (joined("ann"), joined("mal"))
    day = start_day(ann)
    _ = worlds.secretly_either(
      owner: ann,
      outsiders: [copy mal, signed_in("admin"), anonymous()],
      () => play_one_chore(ann, day, ChoreForm { name: "Add sugar", minutes: 11 }),
      () => play_one_chore(ann, day, ChoreForm { name: "Add chili", minutes: 22 }),
    )

    own_day = organize(mal, "mal")
    delete_and_bring_back(mal, own_day, [mill_reds])
    _ = bring(mal, own_day, "Di")
    mal.send(Server.family.remove(own_day, id_of(mal, own_day, "Di")))
    _ = mal.post_call(Server.family.leave(day))
    _ = mal.post_call(Server.family.remove(day, id_of(ann, day, "Ann")))

    (eve, _) = invited("eve")
    eves_day = start_day(eve, name: "Eve")
    _ = mal.send(Server.family.join(link_of(eve, eves_day), "Mal"))
    mal.send(Server.family.leave(eves_day))
  })
}

// two_worlds can't test this, since it would hand the relative the link to try.
test "only the organizer is sent the day's link" with scenarios {
  play(() => {
    (day, ann, bo, _) = gather_with_lists()
    link = link_of(ann, day)
    expect ann.post_call(Server.family.everyone(day)).contains(link)
    for reply in [
      bo.post_call(Server.days.mine()),
      bo.post_call(Server.days.one(day)),
      bo.post_call(Server.family.everyone(day)),
      bo.post_call(Server.chores.all(day)),
      bo.post_call(Server.lists.board(day)),
      bo.post_call(Server.attempts.report(day, try_lists(bo, day))),
      bo.post_call(Server.attempts.scoreboard(day)),
    ] {
      expect reply.status() == 200 and not reply.contains(link)
    }

    refusal = bo.post_call(Server.family.replace_link(day))
    expect refusal.status() == 403 and not refusal.contains(link)
  })
}

// Calls an export with each mix of these JSON values. Its refusals say which parameters it takes.
fn replies_to(client: TestClient, path: Str, values: [Text], fields: [Text] = []) -> List<Reply> {
  reply = client.post(path, "\{{fields.join(",")}}")
  if not reply.contains(": is needed") { return [reply] }
  name = reply.text_at("field")
  if fields.any(it => it.starts_with("\"{name}\":")) { return [reply] }
  values.flat_map(value => replies_to(client, path, values, fields + ["\"{name}\":{value}"]))
}

test "no export sends the link to a relative or an admin, even one that's added later"
    with scenarios {
  set_time_limit(2m)
  play(() => {
    (day, ann, bo, _) = gather_with_lists()
    try_lists(bo, day)
    (link, ann_id, admin) = (link_of(ann, day), id_of(ann, day, "Ann"), signed_in("admin"))
    caller = each(copy bo, copy admin)
    values: List<Text> = ["\"{day}\"", "\"{ann_id}\"", "1", "{wash}", "true"]
    expect replies_to(ann, "/_calls/family/everyone", values).any(it => it.contains(link))

    var leaks = List<Text>()
    for (_, path) in scenarios.served_routes() {
      if path.split('/').list() is not ["", "_calls", _, _] { continue }
      if replies_to(caller, path, values).any(it => it.contains(link)) { leaks.push(path) }

      // One export has Bo leave the day, and another disables Ann, so that the next could delete
      // it.
      _ = bo.send(Server.family.join(link, "Bo"))
      admin.send(Server.people.set_disabled(ann_id, false))
    }

    expect leaks == []
  })
}

fn play_one_chore(organizer: TestClient, day: Str, chore: ChoreForm) -> Reply {
  organizer.send(Server.chores.add(day, chore))
  claim_all(organizer, day, [1])
  organizer.send(Server.chores.add(day, ChoreForm { name: "Don't {chore.name}", minutes: 5 }))
  delete_chore(organizer, day, 2)
  organizer.post_call(Server.attempts.play_lists(day))
}

// Starts a day, and sends the edits that the tests above can't make up for themselves.
fn organize(organizer: TestClient, name: Str) -> Text {
  day = start_day(organizer, title: "{name}'s day", name: name)
  details = details_of("{name}'s day")
  _ = organizer.send(Server.days.update(day, Edit.of(details, details)))
  write_recipe(organizer, day)
  organizer.send(Server.chores.add(day, ChoreForm { name: "Feed {name}", minutes: 5 }))
  change_chore(organizer, day, wash, chore => { chore.minutes = 10 })
  one_mill = EquipmentForm { name: "Mill" }
  _ = organizer.send(Server.chores.update_equipment(day, the_mill, Edit.of(one_mill, one_mill)))
  day
}

// List what a lower role may use after `except`, so that a route that's added later is refused too.
const only_for_admins = """
  /_calls/people/* except /_calls/people/list /_calls/people/invite /_calls/people/withdraw
  /_calls/people/set_disabled
  """

const only_for_organizers = """
  /_calls/days/update /_calls/days/delete /_calls/family/remove /_calls/family/replace_link
  /_calls/chores/* except /_calls/chores/all /_calls/chores/forms /_calls/chores/links
  /_calls/chores/offer
  """

// This is called for each of two families, on one server.
fn set_up_users(name: Str) -> Customer {
  (organizer, signed_out, admin) = (joined(name), joined("old-{name}"), signed_in("admin"))
  expect signed_out.post("/_calls/sign_out", "").status() == 204
  ((clerk, _), (leaver, leaver_id)) =
    (invited("clerk-{name}", :staff), invited("left-{name}", :staff))
  admin.send(Server.people.invite("new-{name}", "new-{name}@example.com", :member))
  (_, banned_id) = invited("banned-{name}")
  admin.send(Server.people.set_disabled(banned_id, true))
  _ = admin.send(Server.people.delete_days(banned_id))

  day = organize(organizer, name)
  (cousin, guest) = (bring(organizer, day, "cousin-{name}"), bring(organizer, day, "guest-{name}"))
  _ = leaver.send(Server.family.join(link_of(organizer, day), "left-{name}"))
  claim_all(organizer, day, organizer.send(Server.lists.board(day)).unclaimed)
  organizer.send(Server.lists.move(day, wash, mill_reds))
  _ = organizer.send(Server.attempts.report(day, try_lists(organizer, day)))
  _ = organizer.send(Server.lists.restore(day, 1))
  _ = organizer.send(Server.family.rename(day, Edit.of(name, "Zia {name}")))
  delete_and_bring_back(organizer, day, [mill_reds])
  removing_guest = Server.family.remove(day, id_of(organizer, day, "guest-{name}"))
  Customer {
    people: [copy organizer, copy cousin],
    staff: [copy admin, copy clerk],
    staff_only: ["/_calls/people/*"],
    refused: [
      (signed_out, "/_calls/account/my_name"),
      (clerk, only_for_admins),
      (cousin, only_for_organizers),
    ],
    leavers: [
      (leaver, admin.new_call(Server.people.set_disabled(leaver_id, true))),
      (guest, organizer.new_call(removing_guest)),
    ],
  }
}

// The search replays and varies the set-up's requests, and seldom gets these to work by itself.
fn set_up_day_search(name: Str) -> Customer {
  customer = set_up_users(name)
  (organizer, cousin, admin) = (customer.people[0], customer.people[1], customer.staff[0])
  day = organizer.send(Server.days.mine())[0].id
  organizer.send(Server.lists.put_back(day, fill_jars, id_of(organizer, day, "Zia {name}")))
  claim_all(cousin, day, [fill_jars])
  cousin.send(Server.family.leave(day))
  _ = cousin.send(Server.family.join(link_of(organizer, day), "cousin-{name}"))
  claim_all(cousin, day, [fill_jars])
  delete_chore(organizer, day, mill_plums)
  organizer.send(Server.chores.add_equipment(day, EquipmentForm { name: "Ladle" }))
  ladle = copy organizer.send(Server.chores.all(day)).equipment[1]
  organizer.send(Server.chores.delete_equipment(day, Seen.of(ladle)))
  _ = bring(organizer, day, "aunt-{name}")
  organizer.send(Server.family.remove(day, id_of(organizer, day, "aunt-{name}")))
  customer
}

fn set_up_account_search(name: Str) -> Customer {
  (admin, (member, member_id)) = (signed_in("admin"), invited(name))
  admin.send(Server.people.invite("new-{name}", "new-{name}@example.com", :member))
  for role in [Role.staff, :member] { admin.send(Server.people.set_role(member_id, role)) }
  admin.send(Server.people.invite("gone-{name}", "gone-{name}@example.com", :member))
  for person in admin.send(Server.people.list()) {
    if person.name == "gone-{name}" { admin.send(Server.people.withdraw(person.id)) }
  }

  (leaver, leaver_id) = invited("left-{name}")
  _ = start_day(leaver)
  admin.send(Server.people.set_disabled(leaver_id, true))
  _ = admin.send(Server.people.delete_days(leaver_id))

  // A link works once, and the search can't read mail. This refused call shows it an unused one.
  since = scenarios.checkpoint()
  anonymous().send(Server.reset.send_link("{name}@example.com"))
  _ = member.post_call(Server.reset.set_password(mailed_code(name, since), ""))
  Customer { people: [member], staff: [admin] }
}

// Both searches try every route. Each has to get one of these lists to save, or the run says so.
const day_writes = """
  attempts/play_lists chores/add chores/add_equipment chores/bring_back chores/delete
  chores/delete_equipment chores/update chores/update_equipment days/delete days/start days/update
  family/join family/leave family/remove family/rename family/replace_link lists/claim_chore
  lists/move lists/put_back lists/restore lists/set_ready
  """

const account_writes = """
  account/change_password account/join account/sign_in people/delete_days people/invite
  people/set_disabled people/set_role people/withdraw reset/send_link reset/set_password
  """

fn routes_of(exports: Str) -> List<Text> { exports.words().list().map(it => "POST /_calls/{it}") }

// Each seed takes up to 40 seconds, so these have two and not all 128.
test "no request breaks a rule" with scenarios {
  set_time_limit(5m)
  others = routes_of(account_writes)
  request_search.run(play, each(1, 2), set_up_day_search, except: others.map(it => it[..]))
}

test "no request about accounts breaks a rule" with scenarios {
  set_time_limit(5m)
  others = routes_of(day_writes)
  request_search.run(play, each(1, 2), set_up_account_search, except: others.map(it => it[..]))
}
