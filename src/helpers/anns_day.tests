// A small day that Ann organizes for Bo and Cy, at each stage from gathering to having lists.
import server/scenarios { TestClient }
import ../account { joined }
import ../chores { ChoreForm, EquipmentForm }
import ../lists
import ./requests { bring, claim_all, id_of, start_day }

// These are the ids that `write_recipe` gives out in a new day.
pub const the_mill = 1
pub const wash = 2
pub const mill_reds = 3
pub const mill_plums = 4
pub const fill_jars = 5

// Two chores want the one mill. Both come after the washing, and the jars come after the reds.
pub fn write_recipe(organizer: TestClient, day: Str) {
  organizer.send(Server.chores.add_equipment(day, EquipmentForm { name: "Mill" }))
  for chore in [
    ChoreForm { name: "Wash", minutes: 10 },
    ChoreForm { name: "Mill reds", minutes: 30, needs: [the_mill], after: [wash] },
    ChoreForm { name: "Mill plums", minutes: 20, needs: [the_mill], after: [wash] },
    ChoreForm { name: "Fill jars", minutes: 15, after: [mill_reds] },
  ] {
    organizer.send(Server.chores.add(day, chore))
  }
}

// Returns a day that has no chores, its organizer Ann, and her relatives Bo and Cy.
pub fn gather() -> (Text, TestClient, TestClient, TestClient) {
  ann = joined("ann")
  day = start_day(ann)
  (copy day, copy ann, bring(ann, day, "Bo"), bring(ann, day, "Cy"))
}

// Returns a day that has `write_recipe`'s four chores, with Ann, Bo and Cy.
pub fn gather_with_chores() -> (Text, TestClient, TestClient, TestClient) {
  (day, ann, bo, cy) = gather()
  write_recipe(ann, day)
  (day, ann, bo, cy)
}

// Ann washes (0 to 10). Bo mills the reds (10 to 40), while Cy waits for the mill. Cy then mills
// the plums (40 to 60) and fills the jars (60 to 75).
pub fn gather_with_lists() -> (Text, TestClient, TestClient, TestClient) {
  (day, ann, bo, cy) = gather_with_chores()
  claim_all(ann, day, [wash])
  claim_all(bo, day, [mill_reds])
  claim_all(cy, day, [mill_plums, fill_jars])
  (day, ann, bo, cy)
}

// Ann can fill the jars from 40 to 55, so the day then ends at 60.
pub fn give_ann_the_jars(ann: TestClient, day: Str) {
  ann.send(Server.lists.put_back(day, fill_jars, id_of(ann, day, "Cy")))
  claim_all(ann, day, [fill_jars])
}
