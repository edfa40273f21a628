// Reads an attempt back from the page. `gather_with_lists` says how its day goes.
import calls { Edit }
import test_tabs { BrowserTab, css }
import server/scenarios
import ./attempts { gather_with_lists, try_lists }
import ./days { details_of }
import ./main { play }

with scenarios, test_tabs

// Where a person's block is drawn.
fn place_of(tab: BrowserTab, label: Str) -> Text {
  style = tab.attribute(css(".person [aria-label='{label}']"), "style") else ""
  style.replace(" ", "").replace(";", " ").trim()
}

test "the timeline shows who worked, who waited for what, and who had the mill" {
  play(() => {
    (day, ann, _, _) = gather_with_lists()
    tab = ann.open_tab("/days/{day}/attempts/{try_lists(ann, day)}")
    expect tab.texts(css(".person strong, .person small, .person .block span")) == [
      "Ann", "Wash",
      "Bo", "waited 10 min", "Waits for Ann", "Mill reds",
      "Cy", "waited 40 min", "Waits for Ann", "Waits for Mill", "Mill plums", "Fill jars",
    ]

    expect tab.texts(css(".piece span")) == ["Mill", "Mill reds", "Mill plums"]
    expect tab.texts(css(".axis span"))[..3] == ["8:00 AM", "8:10 AM", "8:20 AM"]
    expect place_of(tab, "Fill jars, 9:00 AM to 9:15 AM") == "left:80% width:20%"
    queue = place_of(tab, "Waits for the Mill, behind Bo, 8:10 AM to 8:40 AM")
    expect queue.starts_with("left:13.33") and queue.ends_with("width:40%")
  })
}

test "a day that runs past midnight says so" {
  play(() => {
    (day, ann, _, _) = gather_with_lists()
    var late = details_of("Passata")
    late.starts.hour = 23
    _ = ann.send(Server.days.update(day, Edit.of(details_of("Passata"), late)))
    tab = ann.open_tab("/days/{day}/attempts/{try_lists(ann, day)}")
    expect tab.texts(css(".axis span"))[5..7] == ["11:50 PM", "12:00 AM (day 2)"]
  })
}
