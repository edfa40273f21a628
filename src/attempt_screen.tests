// Reads an attempt back from the page. `gather_with_lists` says how its day goes.
import calls { Edit }
import test_tabs { BoundingBox, BrowserTab, css }
import server/scenarios { becomes_true, wait }
import ./attempts
import ./chores { ChoreForm, EquipmentForm }
import ./days
import ./family
import ./lists
import ./main { play }
import ./helpers/anns_day {
  fill_jars, gather, gather_with_chores, gather_with_lists, give_ann_the_jars, mill_plums,
  mill_reds, wash,
}
import ./helpers/classic {
  basil, classic_day, classic_day_alone, crates, fill_the_waits, jar_marzanos, jar_romas,
  long_table, lunch, mill_marzanos, mill_romas, scald_marzanos, scald_romas, scrub, seal_marzanos,
  seal_romas, simmer_marzanos, simmer_romas, skins, sterilize, wash_jars, wash_marzanos, wash_romas,
  write_labels,
}
import ./helpers/requests {
  bring, change_chore, claim_all, details_of, floor_of, id_of, put_back_own, try_lists,
}
import ./helpers/screens { chain_of, open_attempt, replay_at, sheet_of }

with scenarios, test_tabs

// Where a person's block is drawn.
fn place_of(tab: BrowserTab, label: Str) -> Text {
  style = tab.attribute(css(".person [aria-label='{label}']"), "style") else ""
  style.replace(" ", "").replace(";", " ").trim()
}

test "the timeline shows who worked, who waited for what, and who had the mill" {
  play(() => {
    (day, ann, _, _) = gather_with_lists()
    tab = open_attempt(ann, day)
    expect tab.texts(css(".person strong, .person small, .person .block span")) == [
      "Ann", "Wash",
      "Bo", "waited 10 min", "Waits for Ann", "Mill reds",
      "Cy", "waited 40 min", "Waits for Ann", "Waits for Mill", "Mill plums", "Fill jars",
    ]

    expect tab.texts(css(".piece span")) == ["Mill", "Mill reds", "Mill plums"]
    expect tab.texts(css(".axis span"))[..3] == ["8:00 AM", "8:10 AM", "8:20 AM"]
    expect place_of(tab, "Fill jars, 9:00 AM to 9:15 AM") == "left:80% width:20%"
    queue = place_of(tab, "Waits for the Mill, behind Bo, 8:10 AM to 8:40 AM")
    expect queue.starts_with("left:13.33") and queue.ends_with("width:40%")
  })
}

test "each burner has its own lane, and the longest queue is the one that's named" {
  play(() => {
    (day, ann, bo, cy) = gather()
    (mill, burner) = (1, 2)
    ann.send(Server.chores.add_equipment(day, EquipmentForm { name: "Mill" }))
    ann.send(Server.chores.add_equipment(day, EquipmentForm { name: "Burner", count: 2 }))
    for (relative, chore) in [
      (copy ann, ChoreForm { name: "Boil", minutes: 30, needs: [burner] }),
      (copy bo, ChoreForm { name: "Scald", minutes: 20, needs: [burner] }),
      (copy cy, ChoreForm { name: "Simmer", minutes: 15, needs: [burner] }),
      (copy bo, ChoreForm { name: "Grind", minutes: 15, needs: [mill] }),
      (copy ann, ChoreForm { name: "Sieve", minutes: 5, needs: [mill] }),
    ] {
      ann.send(Server.chores.add(day, chore))
      claim_all(relative, day, ann.send(Server.lists.board(day)).unclaimed)
    }

    // Cy waits 20 minutes for a burner, and Ann waits 5 for the mill.
    tab = open_attempt(ann, day)
    expect tab.texts(css(".piece span")).join(" ")
      == "Mill Grind Sieve Burner 1 Boil Burner 2 Scald Simmer"
    expect tab.texts(css(".banner dd")) == ["40 min", "25 min", "20 min"]
    expect tab.is_visible("In line for the Burner")
  })
}

test "a day that runs past midnight says so" {
  play(() => {
    (day, ann, _, _) = gather_with_lists()
    var late = details_of("Passata")
    late.starts.hour = 23
    _ = ann.send(Server.days.update(day, Edit.of(details_of("Passata"), late)))
    tab = open_attempt(ann, day)
    expect tab.texts(css(".axis span"))[5..7] == ["11:50 PM", "12:00 AM (day 2)"]
  })
}

test "an attempt has its figures, and the chain that set its finish" {
  play(() => {
    (day, ann, bo, _) = gather_with_lists()
    tab = ann.open_tab("/days/{day}/attempts/{try_lists(bo, day)}")
    expect tab.texts(css(".banner hgroup > *")) == [
      "Attempt 1, played by Bo",
      "All done at 9:15 AM",
      "The first time on the board. Can you beat it?",
    ]
    expect tab.texts(css(".banner dd")) == ["1 h 15 min", "50 min", "30 min"]
    expect tab.is_visible("In line for the Mill")
    expect chain_of(tab) == [
      "Ann: Wash | Started first thing. | 8:00 AM to 8:10 AM",
      "Bo: Mill reds | Couldn't start until Ann had finished “Wash”. | 8:10 AM to 8:40 AM",
      "Cy: Mill plums | Stood 30 min waiting for the Mill, until Bo was done. | 8:40 AM to 9:00 AM",
      "Cy: Fill jars | Came next on Cy's list. | 9:00 AM to 9:15 AM",
    ]

    expect tab.texts(css(".avoidable")).map(it => Text(it.first_bytes(5))) == ["Stood", "Came "]
    expect tab.has_text(css(".chain"), "try breaking a marked link")
  })
}

test "a quicker attempt is a new best, until the chores change" {
  play(() => {
    (day, ann, _, _) = gather_with_lists()
    try_lists(ann, day)
    give_ann_the_jars(ann, day)
    tab = open_attempt(ann, day)
    expect tab.is_visible("A new best, by 15 min!") and tab.count(css(".alert")) == 0
    expect tab.texts(css(".person .on-chain > *"))
      == ["Wash", "1", "Mill reds", "2", "Mill plums", "3"]
    change_chore(ann, day, wash, chore => { chore.minutes = 5 })
    tab.reload()
    expect tab.has_text(css(".alert"), "this attempt no longer counts")
  })
}

test "an attempt that no lists can go below can't be beaten, until more hands come" {
  play(() => {
    (day, nonna) = classic_day_alone()
    fill_the_waits(nonna, day)
    tab = open_attempt(nonna, day)
    expect tab.texts(css(".banner p"))
      == ["The first time on the board.", "7 h 30 min can't be beaten. Bravi!"]
    expect not tab.has_text(css(".chain"), "try breaking") and tab.count(css(".avoidable")) == 0

    _ = bring(nonna, day, "Sal")
    expect floor_of(nonna, day) == 3 * 60 + 45
    expect becomes_true(5s, () => tab.has_text(css(".chain"), "try breaking a marked link"))
    expect tab.texts(css(".banner p")) == ["The first time on the board. Can you beat it?"]
  })
}

test "an attempt's page calls it unbeatable just while it counts and equals the floor" {
  set_time_limit(2m)
  play(() => {
    // The attempts are the first, a new best, a tie and a slower one. The middle two take an hour.
    (day, ann, bo, _) = gather_with_lists()
    try_lists(ann, day)
    give_ann_the_jars(ann, day)
    try_lists(ann, day)
    change_chore(ann, day, wash, chore => { chore.name = "Rinse" })
    try_lists(ann, day)
    put_back_own(ann, day, "Ann", [fill_jars])
    claim_all(bo, day, [fill_jars])
    ann.send(Server.lists.put_back(day, mill_plums, id_of(ann, day, "Cy")))
    claim_all(bo, day, [mill_plums])
    try_lists(ann, day)

    // The floor stays at an hour, but the first two stop the quick attempts from counting.
    match each("Bo leaves", "quicker jars", "nothing") {
      "Bo leaves" => bo.send(Server.family.leave(day))
      "quicker jars" => change_chore(ann, day, fill_jars, chore => { chore.minutes = 14 })
      else => {}
    }

    board = ann.send(Server.attempts.scoreboard(day))
    expect board.floor == 60
    expect board.scores.map(it => it.finish) == [some(75), some(60), some(60), some(75)]
    for score in board.scores {
      shown = ann.open_tab("/days/{day}/attempts/{score.number}").screen()
      is_unbeatable = score.counts and score.finish == board.floor
      expect shown.contains("can't be beaten") == is_unbeatable
      expect shown.contains("try breaking a marked link") != is_unbeatable
      expect shown.contains("Can you beat it?") == (score.number == 1 and score.counts)
    }
  })
}

test "a circle is reported by name, without the person who is only stuck behind it" {
  play(() => {
    (day, ann, bo, cy) = gather_with_chores()
    claim_all(ann, day, [mill_plums])
    claim_all(bo, day, [fill_jars, wash])
    claim_all(cy, day, [mill_reds])
    tab = open_attempt(ann, day)
    expect tab.texts(css(".circle h2, .circle li")) == [
      "Bo and Cy are waiting on each other",
      "Bo can't start “Fill jars” until Cy does “Mill reds”.",
      "Cy can't start “Mill reds” until Bo does “Wash”.",
    ]

    expect tab.is_visible("0 of 4 chores got done.") and tab.count(css(".chain, .banner dd")) == 0
    expect tab.texts(css(".stuck span"))
      == ["Can't start “Mill plums”", "Can't start “Fill jars”", "Can't start “Mill reds”"]

    // Nothing got done, so the replay has nowhere to go.
    tab.visit("{tab.address()}?watch=true")
    wait(20s)
    expect tab.texts(css(".replay strong")) == ["8:00 AM"] and tab.is_disabled("Replay")
  })
}

test "a list that's stuck on its own order doesn't have its owner waiting for themselves" {
  play(() => {
    (day, ann, _, _) = gather_with_chores()
    claim_all(ann, day, [mill_reds, wash, mill_plums, fill_jars])
    tab = open_attempt(ann, day)
    expect tab.texts(css(".circle h2, .circle li, .circle p:not(.muted)")) == [
      "Ann is waiting on their own list",
      "Ann can't start “Mill reds” before “Wash”, which is further down.",
    ]
  })
}

test "a replay says what everyone is doing at each minute, and stops at the end" {
  play(() => {
    (day, ann, _, _) = gather_with_lists()
    tab = open_attempt(ann, day)
    expect replay_at(tab, 39)
      == ["Rests in the shade", "Mill reds", "Waits for the Mill, behind Bo"]
    expect replay_at(tab, 40) == ["Rests in the shade", "Rests in the shade", "Mill plums"]
    expect tab.texts(css(".replay strong")) == ["8:40 AM"]

    tab.click("Replay")
    wait(10s)
    expect tab.texts(css(".replay strong")) == ["9:15 AM"] and tab.is_visible("Replay")
  })
}

test "each person gets their own day by the clock, and can read the others'" {
  play(() => {
    (day, _, _, cy) = gather_with_lists()
    tab = open_attempt(cy, day)
    expect sheet_of(tab) == [
      "8:00 AM | Waits for Ann to finish “Wash” | 10 min",
      "8:10 AM | Waits for the Mill, behind Bo | 30 min",
      "8:40 AM | Mill plums | 20 min",
      "9:00 AM | Fill jars | 15 min",
    ]

    tab.click(css("[role=tab]", text: "Ann"))
    expect sheet_of(tab) == ["8:00 AM | Wash | 10 min"]
  })
}

test "on a phone, the timeline scrolls to follow the replay, and the page doesn't" {
  play(() => {
    (day, ann, _, _) = gather_with_lists()
    tab = open_attempt(ann, day)
    tab.resize(390, 800)
    tab.type("Time of day", "60")
    expect 100.0 < tab.bounding_box(css(".veil div")).x < 390.0
    expect not tab.overflows_horizontally(css("html"))
  })
}

// ## Room on the timeline

test "a name has as much room in its equipment's lane as in its person's, and clears its badge" {
  play(() => {
    (day, nonna) = classic_day_alone()
    tab = open_attempt(nonna, day)
    tab.resize(1280, 800)
    scalding = tab.bounding_boxes(css(".block[aria-label^='Scald the Marzanos'] span"))
    expect scalding.size == 3 and scalding[0].height > 36.0  // That's three lines.
    expect scalding.all(it => (it.height - scalding[0].height).abs() < 0.5)

    names = tab.bounding_boxes(css(".person .block span"))
    badges = tab.bounding_boxes(css(".person .block b"))
    expect badges.size > 10
    for badge in badges {
      expect not names.any(it => it.overlaps(BoundingBox { ..badge, height: badge.height + 1.0 }))
    }
  })
}

// Four people share the classic day, and Nonna queues for a burner behind Rosa's pot.
fn open_shared_classic_day() -> BrowserTab {
  (day, nonna) = classic_day()
  claim_all(nonna, day, [basil, scald_romas, simmer_romas, jar_romas, lunch])
  claim_all(bring(nonna, day, "Sal"), day, [
    crates,
    wash_romas,
    mill_romas,
    skins,
    seal_romas,
    long_table,
  ])
  claim_all(bring(nonna, day, "Rosa"), day, [
    wash_jars,
    sterilize,
    simmer_marzanos,
    jar_marzanos,
    write_labels,
  ])
  claim_all(bring(nonna, day, "Gino"), day, [
    wash_marzanos,
    scald_marzanos,
    mill_marzanos,
    seal_marzanos,
    scrub,
  ])
  open_attempt(nonna, day)
}

test "a cooking block's words clear its border, on one line or two" {
  play(() => {
    tab = open_shared_classic_day()
    expect tab.is_visible("All done at 11:45 AM")
    for width in [1280, 390] {
      tab.resize(width, 800)
      blocks = tab.bounding_boxes(css(".pot .block"))
      labels = tab.bounding_boxes(css(".pot .block span"))
      expect labels.size == 5 and labels.any(it => it.height > 24.0)
      for i, label in labels {
        // The label is centered, and the border is 2 pixels thick.
        expect blocks[i].height - label.height >= 8.0 and blocks[i].width - label.width >= 5.9
      }
    }
  })
}

// The browser draws the “…”, and a test can't read that. It only shows in a picture.
test "a label that's too long stops after three whole lines, and its tooltip has the rest" {
  play(() => {
    tab = open_shared_classic_day()
    queue = ".queues[aria-label$='10:20 AM to 10:40 AM']"
    expect tab.texts(css(queue)) == ["Waits for Burner (Simmer the Marzanos)"]
    expect tab.attribute(css(queue), "data-tip")
      == "Waits for a free Burner, until “Simmer the Marzanos” is done, 10:20 AM to 10:40 AM"
    for width in [1280, 390] {
      tab.resize(width, 800)
      line = tab.bounding_box(css(".person [aria-label^='Cook lunch'] span"))
      expect (tab.bounding_box(css("{queue} span")).height - line.height * 3.0).abs() < 0.5
    }
  })
}

test "no tick loses part of its time, whatever is left of the day after it" {
  set_time_limit(2m)
  play(() => {
    (day, ann, _, _) = gather()
    ann.send(Server.chores.add(day, ChoreForm { name: "Stir", minutes: 1 }))
    claim_all(ann, day, [1])
    var late = details_of("Passata")
    late.starts.hour = each(8, 20)
    _ = ann.send(Server.days.update(day, Edit.of(details_of("Passata"), late)))
    tab = ann.open_tab("/")
    for minutes in [241, 285, 290, 300] {
      change_chore(ann, day, 1, chore => { chore.minutes = minutes })
      tab.visit("/days/{day}/attempts/{try_lists(ann, day)}")
      for (width, zoom, least) in [(1280, "1", 8), (390, "1", 8), (390, "0", 2)] {
        tab.resize(width, 800)
        tab.type("Zoom", zoom)
        axis = tab.bounding_box(css(".axis .track"))
        ticks = tab.bounding_boxes(css(".axis span"))
        expect ticks.size >= least
        for i, tick in ticks {
          expect tick.x + tick.width <= (ticks.get(i + 1)?.x else (axis.x + axis.width)) + 0.5
          expect tick.height <= axis.height + 0.5
        }
      }
    }
  })
}
