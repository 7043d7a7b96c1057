// Page tests begin on March 1, 2027, and most use the small family of rules/helpers.tests.
import clock { FakeClock }
import json
import test_tabs { BrowserTab, css, open_blank_tab, open_tab, wait }
import time
import ./rules/clothes { Item, ItemId, Place }
import ./rules/helpers { day, dunedin, leeds, oslo, party, red_snowsuit, small_family }
import ./rules/register { Register }
import ./state { Saved }

pub fn open_at(address: Str, register: Register = small_family()) -> BrowserTab {
  tab = open_blank_tab()
  tab.store(:local, "register", json.encode(Saved { register }))
  tab.visit(address)
  tab
}

// For a test that begins on another day.
pub fn clock_on(date: Str) -> FakeClock { FakeClock { ms: (day(date).start_of_day() + 9h).ms() } }

// Closes the tab, and opens another on a later day.
pub fn come_back(tab: BrowserTab, on: Str, address: Str) -> BrowserTab {
  tab.close()
  wait(day(on).start_of_day() + 9h - Clock.now())
  open_tab(address)
}

// The test's browser starts with its first tab, and a wait before that puts its clock too far on.
pub fn wait_before_opening(duration: Duration) {
  open_blank_tab().close()
  wait(duration)
}

// A page looks at the clock when it opens, and then every ten minutes. So one that's opened after
// this still shows the old day after `pass_midnight`.
pub fn wait_until_nearly_midnight() { wait_before_opening(next_midnight() - 2m - Clock.now()) }

pub fn pass_midnight() { wait(next_midnight() + 1m - Clock.now()) }

fn next_midnight() -> Moment { time.date(Clock.now()).start_of_day() + 24h }

// A tab that the browser has frozen doesn't hear of another tab's save.
pub fn save_unheard(tab: BrowserTab, register: Register) -> Text {
  text = json.encode(Saved { register })
  tab.store(:local, "register", text, is_heard: false)
  text
}

// On a child's page.
pub fn record_height(tab: BrowserTab, height: Str) {
  tab.type("Height", height)
  tab.click("Record")
}

pub fn restore_backup(tab: BrowserTab, contents: [u8]) {
  tab.add_file("backup.json", "application/json", contents)
  tab.click("Backups")
  tab.type(css("input[type=file]"), "backup.json")
}

// Each of these reads the screen that's showing.
pub fn errands(tab: BrowserTab) -> List<Text> { tab.texts(css(".errands .item-label")) }
pub fn bag_lines(tab: BrowserTab) -> List<Text> { tab.texts(css(".bag .item-label")) }
pub fn lined_up(tab: BrowserTab) -> List<Text> { tab.texts(css(".lined-up .item-label")) }
pub fn lacking(tab: BrowserTab) -> List<Text> { tab.texts(css(".lacks li")) }
pub fn stays(tab: BrowserTab) -> List<Text> { tab.texts(css(".stay")) }

// Loads the item's page, which ends the tab's Undo.
pub fn stays_in(tab: BrowserTab, item: Int) -> List<Text> {
  tab.visit("/clothes/{item}")
  stays(tab)
}

// Goes to Handovers, where the latest is at the top.
pub fn handover_log(tab: BrowserTab) -> List<Text> {
  tab.click("Handovers")
  tab.texts(css("tbody tr"))
}

// Everyone meets in April. Leeds has a gown of Oslo's, and a sleepsuit, that nobody fits any more.
pub fn family_with_party() -> Register {
  var register = small_family()
  outgrown = Item { ..red_snowsuit(), size: 62, first_place: Place { household: leeds } }
  register.save_item(Item {
    ..outgrown,
    id: ItemId(2),
    name: "Gown",
    kind: :dress,
    terms: :loan(none),
  })

  register.save_item(Item { ..outgrown, id: ItemId(3), name: "Sleepsuit", kind: :sleepsuit })
  register.save_gathering(party(1, "2027-04-10", [dunedin, leeds, oslo]))
  register
}
