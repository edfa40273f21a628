import calls { Seen }
import tasks
import server/scenarios { TestClient }
import ./account { joined }
import ./chores { chore_of, fill_jars, mill_plums, mill_reds, wash, write_recipe }
import ./family { gather, id_of }
import ./main { play }
import ./days

// Returns a day that has `write_recipe`'s four chores, with Ann, Bo and Cy.
pub fn gather_with_chores() -> (Text, TestClient, TestClient, TestClient) {
  (day, ann, bo, cy) = gather()
  write_recipe(ann, day)
  (day, ann, bo, cy)
}

pub fn claim_all(relative: TestClient, day: Str, chore_ids: [Int]) {
  for id in chore_ids { relative.send(Server.lists.claim_chore(day, id)) }
}

pub fn own_list(relative: TestClient, day: Str) -> List<Int> {
  relative.send(Server.lists.board(day)).lists.first_where(it => it.is_mine)?.chores else never
}

test "a relative claims chores, reorders them and puts one back" with scenarios {
  play(() => {
    (day, _, bo, _) = gather_with_chores()
    claim_all(bo, day, [fill_jars, wash, mill_reds, wash])
    expect own_list(bo, day) == [fill_jars, wash, mill_reds]
    bo.send(Server.lists.move(day, fill_jars, none))
    expect own_list(bo, day) == [wash, mill_reds, fill_jars]
    bo.send(Server.lists.move(day, wash, fill_jars))
    expect own_list(bo, day) == [mill_reds, wash, fill_jars]
    bo.send(Server.lists.put_back(day, mill_reds, id_of(bo, day, "Bo")))
    expect bo.send(Server.lists.board(day)).unclaimed == [mill_reds, mill_plums]
    claim_all(bo, day, [mill_reds])
    expect own_list(bo, day) == [wash, fill_jars, mill_reds]
  })
}

test "three people reach for one chore, and the others are told who got it" with scenarios {
  play(() => {
    simulate(only: [], () => {
      (day, ann, bo, cy) = gather_with_chores()
      family = [copy ann, bo, cy]
      replies = tasks.map_index(3, i => family[i].post_call(Server.lists.claim_chore(day, wash)))
      winners = ann.send(Server.lists.board(day)).lists.filter(it => it.chores.has(wash))
      expect winners.size == 1
      expect replies.count(it => it.contains("{winners[0].name} has already claimed that.")) == 2
    })
  })
}

test "nobody else can reorder a list or take from it, not even the organizer" with scenarios {
  play(() => {
    (day, ann, bo, cy) = gather_with_chores()
    claim_all(bo, day, [wash, mill_reds])
    for other in [ann, cy] {
      expect other.send(Server.lists.move(day, wash, none)) fails e
        and e.message == "You can only reorder your own list."
      expect claim_all(other, day, [wash]) fails e and e.message == "Bo has already claimed that."
    }

    expect claim_all(joined("mal"), day, [fill_jars]) fails e and e.kind is :not_found
    expect own_list(bo, day) == [wash, mill_reds]
  })
}

test "only the organizer puts back another's chore, and only if it's still theirs" with scenarios {
  play(() => {
    (day, ann, bo, cy) = gather_with_chores()
    claim_all(bo, day, [wash])
    from_bo = Server.lists.put_back(day, wash, id_of(bo, day, "Bo"))
    expect cy.send(from_bo) fails e and e.kind is :forbidden
    expect cy.send(Server.lists.put_back(day, wash, id_of(cy, day, "Cy"))) fails e
      and e.kind is :invalid
    ann.send(from_bo)
    claim_all(cy, day, [wash])
    expect ann.send(from_bo) fails e and e.message == "That chore is on someone else's list now."
  })
}

test "a deleted chore leaves its list, and a leaver's chores go back" with scenarios {
  play(() => {
    (day, ann, bo, cy) = gather_with_chores()
    claim_all(bo, day, [wash, mill_reds])
    claim_all(cy, day, [fill_jars])
    ann.send(Server.chores.delete(day, Seen.of(chore_of(ann, day, wash))))
    expect own_list(bo, day) == [mill_reds]
    expect claim_all(bo, day, [wash]) fails e and e.message == "That chore has been deleted."
    expect bo.send(Server.lists.move(day, mill_reds, wash)) fails e
      and e.message == "Your list has changed. Try that again."

    bo.send(Server.family.leave(day))
    expect ann.send(Server.lists.board(day)).unclaimed == [mill_reds, mill_plums]
    ann.send(Server.days.delete(day))
  })
}
