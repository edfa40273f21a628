// Opens a day's screens, and reads them back.
import test_tabs { BrowserTab, css }
import server/scenarios { TestClient }
import ./requests { try_lists }

// ## The Chores screen

pub fn open_chores(member: TestClient, day: Str) -> BrowserTab {
  member.open_tab("/days/{day}/chores")
}

pub fn offers(tab: BrowserTab) -> List<Text> { tab.texts(css(".offer button")) }
pub fn listing(tab: BrowserTab) -> List<Text> { tab.texts(css("tbody strong")) }

pub fn row(tab: BrowserTab, number: Int) -> Text {
  name = copy listing(tab)[number - 1]
  cells = tab.texts(css("tr:has([aria-label='Edit {name}']) td"))
  cells.filter(it => it != "").join("|")
}

pub fn put_first(tab: BrowserTab, name: Str) {
  tab.type("Chores that come first", name)
  tab.click(css("[role=option]", text: name))
}

// ## An attempt's screen

// Plays the lists first.
pub fn open_attempt(member: TestClient, day: Str) -> BrowserTab {
  member.open_tab("/days/{day}/attempts/{try_lists(member, day)}")
}

fn in_threes(tab: BrowserTab, selector: Str) -> List<Text> {
  tab.texts(css(selector)).chunks(3).map(it => it.join(" | "))
}

pub fn chain_of(tab: BrowserTab) -> List<Text> {
  in_threes(tab, ".chain li strong, .chain li p, .chain li small")
}

pub fn sheet_of(tab: BrowserTab) -> List<Text> {
  in_threes(tab, ".sheet.selected span").map(it => it.replace("\n", " "))
}

pub fn replay_at(tab: BrowserTab, minute: Int) -> List<Text> {
  tab.type("Time of day", "{minute}")
  tab.texts(css(".snapshot small"))
}
