// Scenes that start on the data folders in earlier_releases/, which those releases really wrote.
import calls { Edit }
import test_tabs { css }
import server/scenarios { TestClient, anonymous, checkpoint, wait }
import ./account { joined, mailed_code, signed_in }
import ./attempts
import ./chores { ChoreForm }
import ./days { too_many_days }
import ./family
import ./lists
import ./main { play_on }
import ./reset
import ./helpers/classic {
  crates, lunch, mill_romas, romas, scald_romas, sterilize, wash_romas, write_labels,
}
import ./helpers/requests {
  bring_back_last, change_chore, claim_all, delete_and_bring_back, delete_chore, details_of,
  link_of, own_list, start_day, try_lists,
}
import ./helpers/screens { open_chores }

with scenarios, test_tabs

// A scene can't check a password that a real server saved, so they choose a new one.
fn returning(name: Str) -> TestClient {
  since = checkpoint()
  anonymous().send(Server.reset.send_link("{name}@example.com"))
  anonymous().send(Server.reset.set_password(mailed_code(name, since), "a-password"))
  signed_in(name)
}

// ## Before the limit on days

// The last release that had no limit on days wrote this folder. Nonna has 12 blank days in it, and
// Vito has 101.
const old_many_days = embed "earlier_releases/many_days/"

test "someone who has 12 days can use them all, and start one after deleting three" {
  play_on(old_many_days, () => {
    nonna = returning("nonna")
    own = nonna.send(Server.days.mine()).map(it => copy it.id)
    expect own.size == 12
    for day in own {
      nonna.send(Server.chores.add(day, ChoreForm { name: "Wash", minutes: 5 }))
      claim_all(nonna, day, [1])
      nonna.send(Server.lists.set_ready(day, true))
      expect try_lists(nonna, day) == 1
    }

    for day in own[..3] {
      expect start_day(nonna) fails e and e.message == too_many_days
      nonna.send(Server.days.delete(day))
    }

    expect start_day(nonna) succeeds
  })
}

test "a link that's already out still lets a new relative join" {
  play_on(old_many_days, () => {
    (gino, link) = (joined("gino"), "06648f02d9a1b15842e1f38d871fed9e")
    day = gino.send(Server.family.join(link, "Gino"))
    expect gino.send(Server.days.one(day)).details.title == "Day 1"
    expect returning("nonna").send(Server.family.everyone(day)).invitation == link
  })
}

test "one confirmation deletes an account's days, even if that takes several calls" {
  play_on(old_many_days, () => {
    tab = signed_in("admin").open_tab("/people")
    expect tab.is_visible("Organizes 101 days, with 0 attempts")
    for label in ["Disable vito@example.com", "Delete the days of vito@example.com"] {
      tab.click(label)
    }

    tab.set_network(each(:ok, :lost_reply(1)))
    tab.click("Delete")
    wait(45s)
    expect tab.texts(css("li small")).filter(it => it.starts_with("Organizes"))
      == ["Organizes 12 days, with 0 attempts", "Organizes no days", "Organizes no days"]
  })
}

// ## Before hands-on minutes

// The last release that had no hands-on minutes wrote this one. Nonna is alone on a classic day,
// and has played its chores in the order that they're listed.
const old_classic_day = embed "earlier_releases/classic_day/"

test "a classic day from before pots cooked by themselves is as it was" {
  play_on(old_classic_day, () => {
    nonna = returning("nonna")
    day = copy nonna.send(Server.days.mine())[0].id
    next_year = nonna.send(Server.days.start(:copy_of(day), details_of("Next year"), "Nonna"))
    for id in [copy day, next_year] {
      expect open_chores(nonna, id).is_visible("21 chores, with 9 h 40 min of work to share.")
    }

    // These are the times and causes that the old release reported.
    report = nonna.send(Server.attempts.report(day, 1))
    expect report.jobs.map(it => it.end) == [
      15, 30, 50, 80, 95, 110, 130, 155, 190, 230, 250, 280, 320, 340, 365, 405, 445, 490, 525, 550,
      580,
    ]
    expect report.waits.is_empty() and report.chain.size == 21
    for i, link in report.chain {
      expect link.job == i and link.end == report.jobs[i].end
      expect link.cause == match i {
        0 => :start_of_day
        1 => :earlier_chore
        else => :own_list
      }
    }

    expect report.score.counts and report.score.finish == 580 and report.is_unbeatable
    expect try_lists(nonna, day) == 1
    expect nonna.send(Server.attempts.scoreboard(day)).scores.size == 1
  })
}

test "an earlier release's day offers nothing until a chore is deleted" {
  play_on(old_classic_day, () => {
    nonna = returning("nonna")
    day = copy nonna.send(Server.days.mine())[0].id
    expect open_chores(nonna, day).count(css(".offer")) == 0
    delete_chore(nonna, day, sterilize)
    expect open_chores(nonna, day).is_visible("Bring back “Sterilize the jars”")
    bring_back_last(nonna, day)
    expect nonna.send(Server.attempts.scoreboard(day)).best?.number == 1
  })
}

// ## Before places were counted, and names were read as they're drawn

// The last release that accepted U+FFFC in a name wrote this one. It has four of Nonna's classic
// days:
// - In "One place", Sal had `romas`, and the washing has been deleted and brought back. Gino is
//   called "Sal\u{fffc}", and lunch has a twin called "Cook lunch\u{fffc}", which is chore 108.
// - In "Two places", Sal had the same list, and the washing and then the scalding have been deleted
//   and brought back.
// - "Lunch deleted" and "Twin deleted" had that twin as chore 106. It or lunch is on offer.
const old_places_and_names = embed "earlier_releases/places_and_names/"

fn day_titled(member: TestClient, title: Str) -> Text {
  member.send(Server.days.mine()).first_where(it => it.details.title == title)?.id else never
}

test "the places that an earlier release kept are still there" {
  play_on(old_places_and_names, () => {
    (nonna, sal) = (returning("nonna"), returning("sal"))
    day = day_titled(sal, "One place")
    expect own_list(sal, day) == [crates, scald_romas, mill_romas]
    if each(false, true) { delete_and_bring_back(nonna, day, [mill_romas]) }

    claim_all(sal, day, [wash_romas, mill_romas])
    expect own_list(sal, day) == romas

    other_day = day_titled(sal, "Two places")
    claim_all(sal, other_day, each([wash_romas, scald_romas], [scald_romas, wash_romas]))
    expect own_list(sal, other_day) == romas
  })
}

test "a day that has names which are now refused opens, and can be edited and played" {
  play_on(old_places_and_names, () => {
    (nonna, sal) = (returning("nonna"), returning("sal"))
    (day, twin) = (day_titled(nonna, "One place"), 108)
    tab = nonna.open_tab("/days/{day}/family")
    expect tab.texts(css(".list strong")) == ["Nonna", "Sal", "Sal\u{fffc}"]
    claim_all(sal, day, [wash_romas])
    expect own_list(sal, day) == romas

    for id in [lunch, write_labels, twin] {
      change_chore(nonna, day, id, chore => { chore.minutes = 50 })
    }

    delete_and_bring_back(nonna, day, [each(lunch, twin)])
    board = nonna.send(Server.lists.board(day))
    expect board.recipe.chore_names([lunch, twin]) == ["Cook lunch", "Cook lunch\u{fffc}"]
    claim_all(nonna, day, board.unclaimed)
    expect nonna.send(Server.attempts.report(day, try_lists(sal, day))).jobs.size == 22
  })
}

test "a saved name that's now refused blocks its letters until it's changed, and can't be had again" {
  play_on(old_places_and_names, () => {
    (nonna, gino, newcomer) = (returning("nonna"), returning("gino"), joined("las"))
    day = day_titled(nonna, "One place")
    joining = Server.family.join(link_of(nonna, day), "Las")
    expect newcomer.send(joining) fails e
      and e.message == "Someone here is already called Sal\u{fffc}. Try a nickname."
    _ = gino.send(Server.family.rename(day, Edit.of("Sal\u{fffc}", "Gino")))
    expect newcomer.send(joining) == day
    expect gino.send(Server.family.rename(day, Edit.of("Gino", "Sal\u{fffc}"))) fails e
      and e.message == "That name can't be read. Try typing it again."
  })
}

test "a chore that an earlier release deleted comes back beside a name that now looks like its own" {
  play_on(old_places_and_names, () => {
    nonna = returning("nonna")
    (day, twin) = (day_titled(nonna, each("Lunch deleted", "Twin deleted")), 106)
    bring_back_last(nonna, day)
    expect nonna.send(Server.chores.all(day)).chore_names([lunch, twin])
      == ["Cook lunch", "Cook lunch\u{fffc}"]
  })
}

test "that chore doesn't come back once a new name looks like its own" {
  play_on(old_places_and_names, () => {
    nonna = returning("nonna")
    day = day_titled(nonna, "Twin deleted")
    change_chore(nonna, day, lunch, chore => { chore.name = "Cook Lunch" })
    expect bring_back_last(nonna, day) fails e and e.message.starts_with("That name is taken.")
  })
}
