// Reads an attempt's timeline back from the page.
import calls { Edit }
import test_tabs { BoundingBox, BrowserTab, css }
import server/scenarios
import ./chores { ChoreForm, EquipmentForm }
import ./days
import ./lists
import ./main { play }
import ./helpers/anns_day { gather, gather_with_lists }
import ./helpers/classic {
  basil, classic_day, classic_day_alone, crates, jar_marzanos, jar_romas, long_table, lunch,
  mill_marzanos, mill_romas, scald_marzanos, scald_romas, scrub, seal_marzanos, seal_romas,
  simmer_marzanos, simmer_romas, skins, sterilize, wash_jars, wash_marzanos, wash_romas,
  write_labels,
}
import ./helpers/nonnas_day {
  simmer, simmer_and_seal, simmer_label_and_sweep, three_want_the_burner,
}
import ./helpers/requests { bring, change_chore, claim_all, details_of, try_lists }
import ./helpers/screens { open_attempt }

with scenarios, test_tabs

// ## Lanes and blocks

// Where a person's block is drawn.
fn place_of(tab: BrowserTab, label: Str) -> Text {
  style = tab.attribute(css(".person [aria-label='{label}']"), "style") else ""
  style.replace(" ", "").replace(";", " ").trim()
}

test "the timeline shows who worked, who waited for what, and who had the mill" {
  play(() => {
    (day, ann, _, _) = gather_with_lists()
    tab = open_attempt(ann, day)
    expect tab.texts(css(".person strong, .person small, .person .block span")) == [
      "Ann", "Wash",
      "Bo", "waited 10 min", "Waits for Ann", "Mill reds",
      "Cy", "waited 40 min", "Waits for Ann", "Waits for Mill", "Mill plums", "Fill jars",
    ]

    expect tab.texts(css(".piece span")) == ["Mill", "Mill reds", "Mill plums"]
    expect tab.texts(css(".axis span"))[..3] == ["8:00 AM", "8:10 AM", "8:20 AM"]
    expect place_of(tab, "Fill jars, 9:00 AM to 9:15 AM") == "left:80% width:20%"
    queue = place_of(tab, "Waits for the Mill, behind Bo, 8:10 AM to 8:40 AM")
    expect queue.starts_with("left:13.33") and queue.ends_with("width:40%")
  })
}

test "each burner has its own lane, and the longest queue is the one that's named" {
  play(() => {
    (day, ann, bo, cy) = gather()
    (mill, burner) = (1, 2)
    ann.send(Server.chores.add_equipment(day, EquipmentForm { name: "Mill" }))
    ann.send(Server.chores.add_equipment(day, EquipmentForm { name: "Burner", count: 2 }))
    for (relative, chore) in [
      (copy ann, ChoreForm { name: "Boil", minutes: 30, needs: [burner] }),
      (copy bo, ChoreForm { name: "Scald", minutes: 20, needs: [burner] }),
      (copy cy, ChoreForm { name: "Simmer", minutes: 15, needs: [burner] }),
      (copy bo, ChoreForm { name: "Grind", minutes: 15, needs: [mill] }),
      (copy ann, ChoreForm { name: "Sieve", minutes: 5, needs: [mill] }),
    ] {
      ann.send(Server.chores.add(day, chore))
      claim_all(relative, day, ann.send(Server.lists.board(day)).unclaimed)
    }

    // Cy waits 20 minutes for a burner, and Ann waits 5 for the mill.
    tab = open_attempt(ann, day)
    expect tab.texts(css(".piece span")).join(" ")
      == "Mill Grind Sieve Burner 1 Boil Burner 2 Scald Simmer"
    expect tab.texts(css(".banner dd")) == ["40 min", "25 min", "20 min"]
    expect tab.is_visible("In line for the Burner")
  })
}

test "a day that runs past midnight says so" {
  play(() => {
    (day, ann, _, _) = gather_with_lists()
    var late = details_of("Passata")
    late.starts.hour = 23
    _ = ann.send(Server.days.update(day, Edit.of(details_of("Passata"), late)))
    tab = open_attempt(ann, day)
    expect tab.texts(css(".axis span"))[5..7] == ["11:50 PM", "12:00 AM (day 2)"]
  })
}

test "on a phone, the timeline scrolls to follow the replay, and the page doesn't" {
  play(() => {
    (day, ann, _, _) = gather_with_lists()
    tab = open_attempt(ann, day)
    tab.resize(390, 800)
    tab.type("Time of day", "60")
    expect 100.0 < tab.bounding_box(css(".veil div")).x < 390.0
    expect not tab.overflows_horizontally(css("html"))
  })
}

// ## Chores that cook

// What each block in these lanes says, and the percentages of the day that it runs between.
fn blocks_in(tab: BrowserTab, lanes: Str) -> List<(Text, F64, F64)> {
  track = tab.bounding_box(css(".axis .track"))
  labels = tab.texts(css("{lanes} .block span"))
  boxes = tab.bounding_boxes(css("{lanes} .block"))
  List.filled_by(boxes.size, i => {
    left = boxes[i].x - track.x
    (
      copy labels[i],
      (left * 100.0 / track.width).round(),
      ((left + boxes[i].width) * 100.0 / track.width).round(),
    )
  })
}

fn pots_in(tab: BrowserTab) -> List<Text> {
  tab.texts(css(".pot .who")).map(it => it.replace("\n", " "))
}

test "two pots that cook at once each have a row, on a phone too" {
  play(() => {
    (day, nonna) = simmer_and_seal(2)
    tab = open_attempt(nonna, day)
    for width in [1200, 390] {
      tab.resize(width, 800)
      expect blocks_in(tab, ".person") == [("Simmer", 0.0, 17.0), ("Seal", 17.0, 25.0)]
      expect blocks_in(tab, ".pot")
        == [("Cooking (Nonna)", 17.0, 100.0), ("Cooking (Nonna)", 25.0, 83.0)]
      expect blocks_in(tab, ".piece") == [("Simmer", 0.0, 100.0), ("Seal", 17.0, 83.0)]
      expect pots_in(tab) == ["Simmer done 9:00 AM", "Seal done 8:50 AM"]
      boxes = tab.bounding_boxes(css(".block"))
      for i, box in boxes {
        expect box.height > 20.0 and not boxes[..i].any(it => it.y != box.y and it.overlaps(box))
      }

      expect not tab.overflows_horizontally(css("html"))
    }
  })
}

test "a chore with no equipment is seen to cook on, under its own person" {
  play(() => {
    (day, nonna) = three_want_the_burner()
    tab = open_attempt(nonna, day)
    expect tab.texts(css(".person strong, .pot small")) == ["Nonna", "done 9:00 AM", "Sal", "Rosa"]
    expect tab.attribute(css(".pot .block"), "aria-label")
      == "Nonna's “Cool” cooks by itself, 8:05 AM to 9:00 AM"
    expect tab.is_visible("Cooking by itself")
  })
}

test "cooking is marked as on the chain only if its link lasts until it's done" {
  play(() => {
    (day, nonna) = simmer_label_and_sweep()
    marked = [".person .on-chain", ".pot .on-chain", ".piece .on-chain"]
    first = open_attempt(nonna, day)
    expect marked.map(it => first.count(css(it))) == [3, 0, 0]
    nonna.send(Server.lists.move(day, simmer, none))
    second = open_attempt(nonna, day)
    expect marked.map(it => second.count(css(it))) == [3, 1, 1]
  })
}

// ## Room for the words

test "a name has as much room in its equipment's lane as in its person's, and clears its badge" {
  play(() => {
    (day, nonna) = classic_day_alone()
    tab = open_attempt(nonna, day)
    tab.resize(1280, 800)
    scalding = tab.bounding_boxes(css(".block[aria-label^='Scald the Marzanos'] span"))
    expect scalding.size == 3 and scalding[0].height > 36.0  // That's three lines.
    expect scalding.all(it => (it.height - scalding[0].height).abs() < 0.5)

    names = tab.bounding_boxes(css(".person .block span"))
    badges = tab.bounding_boxes(css(".person .block b"))
    expect badges.size > 10
    for badge in badges {
      expect not names.any(it => it.overlaps(BoundingBox { ..badge, height: badge.height + 1.0 }))
    }
  })
}

// Four people share the classic day, and Nonna queues for a burner behind Rosa's pot.
fn open_shared_classic_day() -> BrowserTab {
  (day, nonna) = classic_day()
  claim_all(nonna, day, [basil, scald_romas, simmer_romas, jar_romas, lunch])
  claim_all(bring(nonna, day, "Sal"), day, [
    crates,
    wash_romas,
    mill_romas,
    skins,
    seal_romas,
    long_table,
  ])
  claim_all(bring(nonna, day, "Rosa"), day, [
    wash_jars,
    sterilize,
    simmer_marzanos,
    jar_marzanos,
    write_labels,
  ])
  claim_all(bring(nonna, day, "Gino"), day, [
    wash_marzanos,
    scald_marzanos,
    mill_marzanos,
    seal_marzanos,
    scrub,
  ])
  open_attempt(nonna, day)
}

test "a cooking block's words clear its border, on one line or two" {
  play(() => {
    tab = open_shared_classic_day()
    expect tab.is_visible("All done at 11:45 AM")
    for width in [1280, 390] {
      tab.resize(width, 800)
      blocks = tab.bounding_boxes(css(".pot .block"))
      labels = tab.bounding_boxes(css(".pot .block span"))
      expect labels.size == 5 and labels.any(it => it.height > 24.0)
      for i, label in labels {
        // The label is centered, and the border is 2 pixels thick.
        expect blocks[i].height - label.height >= 8.0 and blocks[i].width - label.width >= 5.9
      }
    }
  })
}

// The browser draws the “…”, and a test can't read that. It only shows in a picture.
test "a label that's too long stops after three whole lines, and its tooltip has the rest" {
  play(() => {
    tab = open_shared_classic_day()
    queue = ".queues[aria-label$='10:20 AM to 10:40 AM']"
    expect tab.texts(css(queue)) == ["Waits for Burner (Simmer the Marzanos)"]
    expect tab.attribute(css(queue), "data-tip")
      == "Waits for a free Burner, until “Simmer the Marzanos” is done, 10:20 AM to 10:40 AM"
    for width in [1280, 390] {
      tab.resize(width, 800)
      line = tab.bounding_box(css(".person [aria-label^='Cook lunch'] span"))
      expect (tab.bounding_box(css("{queue} span")).height - line.height * 3.0).abs() < 0.5
    }
  })
}

test "no tick loses part of its time, whatever is left of the day after it" {
  set_time_limit(2m)
  play(() => {
    (day, ann, _, _) = gather()
    ann.send(Server.chores.add(day, ChoreForm { name: "Stir", minutes: 1 }))
    claim_all(ann, day, [1])
    var late = details_of("Passata")
    late.starts.hour = each(8, 20)
    _ = ann.send(Server.days.update(day, Edit.of(details_of("Passata"), late)))
    tab = ann.open_tab("/")
    for minutes in [241, 285, 290, 300] {
      change_chore(ann, day, 1, chore => { chore.minutes = minutes })
      tab.visit("/days/{day}/attempts/{try_lists(ann, day)}")
      for (width, zoom, least) in [(1280, "1", 8), (390, "1", 8), (390, "0", 2)] {
        tab.resize(width, 800)
        tab.type("Zoom", zoom)
        axis = tab.bounding_box(css(".axis .track"))
        ticks = tab.bounding_boxes(css(".axis span"))
        expect ticks.size >= least
        for i, tick in ticks {
          expect tick.x + tick.width <= (ticks.get(i + 1)?.x else (axis.x + axis.width)) + 0.5
          expect tick.height <= axis.height + 0.5
        }
      }
    }
  })
}
