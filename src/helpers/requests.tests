// What people do and read in any day, through the server. account.tests gives them accounts.
import calls { Edit, Seen }
import time
import server/scenarios { TestClient }
import /share/recipe { Chore }
import ../account { joined }
import ../attempts
import ../chores { ChoreForm }
import ../days { Details }
import ../family
import ../lists

// ## Days and people

// Work starts at 8:00 in every test.
pub fn details_of(title: Str) -> Details {
  Details { title, date: none, starts: time.TimeOfDay { hour: 8, minute: 0, second: 0, ms: 0 } }
}

pub fn start_day(organizer: TestClient, title: Str = "Passata", name: Str = "Ann") -> Text {
  organizer.send(Server.days.start(:blank, details_of(title), name))
}

pub fn link_of(organizer: TestClient, day: Str) -> Text {
  organizer.send(Server.family.everyone(day)).invitation else panic("an organizer has the link")
}

pub fn id_of(member: TestClient, day: Str, name: Str) -> Text {
  relatives = member.send(Server.family.everyone(day)).relatives
  relatives.first_where(it => it.name == name)?.id else panic("they're in the day")
}

pub fn names_in(member: TestClient, day: Str) -> List<Text> {
  member.send(Server.family.everyone(day)).relatives.map(it => Text(it.name))
}

// Gives someone an account, and has them join the day.
pub fn bring(organizer: TestClient, day: Str, name: Str) -> TestClient {
  relative = joined(name.lower_ascii())
  _ = relative.send(Server.family.join(link_of(organizer, day), name))
  relative
}

// ## Chores

pub fn chore_of(member: TestClient, day: Str, id: Int) -> Chore {
  member.send(Server.chores.all(day)).chore(id) else panic("it's in the recipe")
}

pub fn change_chore(member: TestClient, day: Str, id: Int, make_edit: fn(edit ChoreForm)) {
  seen = member.send(Server.chores.forms(day)).get(id) else panic("it's in the recipe")
  var changed = copy seen
  make_edit(edit changed)
  _ = member.send(Server.chores.update(day, id, Edit.of(seen, changed)))
}

pub fn delete_chore(organizer: TestClient, day: Str, id: Int) {
  organizer.send(Server.chores.delete(day, Seen.of(chore_of(organizer, day, id))))
}

pub fn bring_back_last(organizer: TestClient, day: Str) {
  offered = organizer.send(Server.chores.offer(day)) else panic("a chore has been deleted")
  organizer.send(Server.chores.bring_back(day, Seen.of(offered)))
}

pub fn delete_and_bring_back(organizer: TestClient, day: Str, chore_ids: [Int]) {
  for id in chore_ids {
    delete_chore(organizer, day, id)
    bring_back_last(organizer, day)
  }
}

// ## Lists and attempts

pub fn claim_all(relative: TestClient, day: Str, chore_ids: [Int]) {
  for id in chore_ids { relative.send(Server.lists.claim_chore(day, id)) }
}

pub fn own_list(relative: TestClient, day: Str) -> List<Int> {
  relative.send(Server.lists.board(day)).lists.first_where(it => it.is_mine)?.chores else never
}

pub fn put_back_own(member: TestClient, day: Str, name: Str, chore_ids: [Int]) {
  for id in chore_ids {
    member.send(Server.lists.put_back(day, id, id_of(member, day, name)))
  }
}

pub fn try_lists(relative: TestClient, day: Str) -> ignorable Int {
  relative.send(Server.attempts.play_lists(day))
}

pub fn floor_of(member: TestClient, day: Str) -> Int {
  member.send(Server.attempts.scoreboard(day)).floor
}
