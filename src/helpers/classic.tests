// The classic day, which Nonna organizes.
import server/scenarios { TestClient }
import ../account { joined }
import ../days
import ../lists
import ./requests { claim_all, details_of }

// Its chores' ids, which are also their numbers in the listing.
pub const crates = 1
pub const wash_romas = 2
pub const wash_marzanos = 3
pub const wash_jars = 4
pub const basil = 5
pub const scald_romas = 6
pub const scald_marzanos = 7
pub const sterilize = 8
pub const mill_romas = 9
pub const mill_marzanos = 10
pub const skins = 11
pub const simmer_romas = 12
pub const simmer_marzanos = 13
pub const jar_romas = 14
pub const jar_marzanos = 15
pub const seal_romas = 16
pub const seal_marzanos = 17
pub const lunch = 18
pub const write_labels = 19
pub const scrub = 20
pub const long_table = 21

// The chores that take the Romas as far as the mill, in order.
pub const romas: List<Int> = [crates, wash_romas, scald_romas, mill_romas]

pub const the_burners = 103

pub fn classic_day() -> (Text, TestClient) {
  nonna = joined("nonna")
  (nonna.send(Server.days.start(:sample, details_of("Passata"), "Nonna")), nonna)
}

// Nonna has every chore, in the order that they're listed.
pub fn classic_day_alone() -> (Text, TestClient) {
  (day, nonna) = classic_day()
  claim_all(nonna, day, nonna.send(Server.lists.board(day)).unclaimed)
  (day, nonna)
}

// She writes the labels before she jars the Romas, and sets the table before she cooks lunch.
pub fn fill_the_waits(nonna: TestClient, day: Str) {
  nonna.send(Server.lists.move(day, write_labels, jar_romas))
  nonna.send(Server.lists.move(day, long_table, lunch))
}
