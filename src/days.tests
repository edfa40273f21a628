import test_tabs { css }
import time
import server/scenarios { TestClient, anonymous }
import ./account { joined }
import ./family { gather }
import ./main { play }

// Work starts at 8:00 in every test.
pub fn details_of(title: Str) -> Details {
  Details { title, date: none, starts: time.TimeOfDay { hour: 8, minute: 0, second: 0, ms: 0 } }
}

pub fn start_day(organizer: TestClient, title: Str = "Passata", name: Str = "Ann") -> Text {
  organizer.send(Server.days.start(details_of(title), name))
}

test "someone starts a day, and only they see it" with scenarios, test_tabs {
  play(() => {
    tab = joined("ann").open_tab("/")
    expect tab.has_text(css(".empty"), "Nothing is on the boil yet.")
    tab.click("Organize a day")
    tab.type("Title", "Passata")
    tab.type("Date, if you have one", "2027-08-28")
    tab.type("Work starts at", "07:30")
    tab.click("Start the day")
    tab.visit("/")
    expect tab.texts(css(".days h2")) == ["Passata"]
    expect tab.is_visible("Saturday, August 28, 2027, from 7:30 AM")
    expect joined("bo").send(Server.days.mine()).is_empty()
    expect anonymous().send(Server.days.mine()) fails e and e.kind is :signed_out
  })
}

test "a day is started once, even if the call is repeated after a restart" with scenarios {
  play(() => {
    ann = joined("ann")
    same_call = ann.with_header("idempotency-key", "k1")
    first = start_day(same_call)
    scenarios.kill()
    scenarios.start([])
    expect start_day(same_call) == first
    _ = start_day(ann, title: "Pelati")
    expect ann.send(Server.days.mine()).map(day => Text(day.details.title)) == ["Pelati", "Passata"]
  })
}

test "only the organizer changes or deletes a day" with scenarios {
  play(() => {
    (day, ann, bo, _) = gather()
    renaming = Server.days.update(day, Edit.of(details_of("Passata"), details_of("Sugo")))
    expect bo.send(renaming) fails e and e.message == "Only the organizer can do that."
    expect bo.send(Server.days.delete(day)) fails e and e.kind is :forbidden
    _ = ann.send(renaming)
    expect bo.send(Server.days.one(day)).details.title == "Sugo"
    ann.send(Server.days.delete(day))
    expect bo.send(Server.days.mine()).is_empty()
    expect bo.send(Server.days.one(day)) fails e and e.kind is :not_found
  })
}
