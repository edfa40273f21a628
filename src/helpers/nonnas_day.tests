// Small days that Nonna organizes, each with a burner and just the chores that a test needs.
import server/scenarios { TestClient }
import ../account { joined }
import ../chores { ChoreForm, EquipmentForm }
import ./requests { bring, claim_all, start_day }

// The burner's id, and then those of the chores in the days below. A day has Wash or Simmer first.
pub const burner = 1
pub const wash = 2
pub const simmer = 2
pub const label = 3
pub const sweep = 4

// The chores' ids count from 2.
pub fn day_with(listed: [ChoreForm], burners: Int = 1) -> (Text, TestClient) {
  nonna = joined("nonna")
  day = start_day(nonna, name: "Nonna")
  nonna.send(Server.chores.add_equipment(day, EquipmentForm { name: "Burner", count: burners }))
  for chore in listed { nonna.send(Server.chores.add(day, chore)) }
  (day, nonna)
}

pub fn wash_label_and_sweep() -> (Text, TestClient) {
  day_with(["Wash", "Label", "Sweep"].map(name => ChoreForm { name, minutes: 10 }))
}

pub fn simmering() -> ChoreForm {
  ChoreForm { name: "Simmer", minutes: 60, hands_on: 10, needs: [burner] }
}

pub fn simmer_label_and_sweep() -> (Text, TestClient) {
  (day, nonna) = day_with([
    simmering(),
    ChoreForm { name: "Label", minutes: 30 },
    ChoreForm { name: "Sweep", minutes: 40 },
  ])

  claim_all(nonna, day, [simmer, label, sweep])
  (day, nonna)
}

pub fn simmer_and_seal(burners: Int) -> (Text, TestClient) {
  sealing = ChoreForm { name: "Seal", minutes: 40, hands_on: 5, needs: [burner] }
  (day, nonna) = day_with([simmering(), sealing], burners: burners)
  claim_all(nonna, day, [simmer, 3])
  (day, nonna)
}

// Cool needs no equipment, and is the last to be done.
pub fn three_want_the_burner() -> (Text, TestClient) {
  (day, nonna) = day_with([
    ChoreForm { name: "Scald", minutes: 30, needs: [burner] },
    ChoreForm { name: "Label", minutes: 20 },
    ChoreForm { name: "Boil", minutes: 10, needs: [burner] },
    ChoreForm { name: "Cool", minutes: 60, hands_on: 5 },
    ChoreForm { name: "Fry", minutes: 10, needs: [burner] },
  ])

  claim_all(bring(nonna, day, "Sal"), day, [2])
  claim_all(bring(nonna, day, "Rosa"), day, [3, 4])
  claim_all(nonna, day, [5, 6])
  (day, nonna)
}
