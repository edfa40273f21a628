// A classic passata day to start from. Two batches of tomatoes compete for one mill and two
// burners.
import /share/recipe { Chore, Equipment, Recipe }
import ./flaws

const tub = 101
const pot = 102
const burner = 103
const mill = 104
const funnel = 105

pub fn passata() -> Recipe {
  Recipe {
    equipment: [
      Equipment { id: tub, name: "Wash tub", count: 2 },
      Equipment { id: pot, name: "Big pot", count: 3 },
      Equipment { id: burner, name: "Burner", count: 2 },
      Equipment { id: mill, name: "Mill", count: 1 },
      Equipment { id: funnel, name: "Funnel", count: 1 },
    ],
    chores: [
      Chore { id: 1, name: "Unload the crates", minutes: 15 },
      Chore { id: 2, name: "Wash the Romas", minutes: 15, needs: [tub], after: [1] },
      Chore { id: 3, name: "Wash the Marzanos", minutes: 20, needs: [tub], after: [1] },
      Chore { id: 4, name: "Wash the jars", minutes: 30, needs: [tub] },
      Chore { id: 5, name: "Pick the basil", minutes: 15 },
      Chore { id: 6, name: "Scald the Romas", minutes: 15, needs: [pot, burner], after: [2] },
      Chore { id: 7, name: "Scald the Marzanos", minutes: 20, needs: [pot, burner], after: [3] },
      Chore {
        id: 8,
        name: "Sterilize the jars",
        minutes: 25,
        hands_on: 5,
        needs: [pot, burner],
        after: [4],
      },
      Chore { id: 9, name: "Mill the Romas", minutes: 35, needs: [pot, mill], after: [6] },
      Chore { id: 10, name: "Mill the Marzanos", minutes: 40, needs: [pot, mill], after: [7] },
      Chore { id: 11, name: "Mill the skins again", minutes: 20, needs: [mill], after: [9] },
      Chore {
        id: 12,
        name: "Simmer the Romas",
        minutes: 30,
        hands_on: 10,
        needs: [pot, burner],
        after: [9],
      },
      Chore {
        id: 13,
        name: "Simmer the Marzanos",
        minutes: 40,
        hands_on: 10,
        needs: [pot, burner],
        after: [10],
      },
      Chore { id: 14, name: "Jar the Romas", minutes: 20, needs: [funnel], after: [5, 8, 12] },
      Chore { id: 15, name: "Jar the Marzanos", minutes: 25, needs: [funnel], after: [5, 8, 13] },
      Chore {
        id: 16,
        name: "Seal the Romas",
        minutes: 40,
        hands_on: 10,
        needs: [pot, burner],
        after: [14],
      },
      Chore {
        id: 17,
        name: "Seal the Marzanos",
        minutes: 40,
        hands_on: 10,
        needs: [pot, burner],
        after: [15],
      },
      Chore { id: 18, name: "Cook lunch", minutes: 45, needs: [pot, burner], after: [5, 11] },
      Chore { id: 19, name: "Write the labels", minutes: 35 },
      Chore { id: 20, name: "Scrub the mill", minutes: 25, needs: [tub, mill], after: [10, 11] },
      Chore { id: 21, name: "Set the long table", minutes: 30 },
    ],
  }
}

expect flaws.find(passata()) is none
