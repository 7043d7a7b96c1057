// Page tests begin on March 1, 2027, and most use the small family of rules/helpers.tests.
import clock { FakeClock }
import json
import test_tabs { BrowserTab, open_blank_tab, open_tab, wait }
import ./rules/helpers { day, dunedin, leeds, oslo, party, red_snowsuit, small_family }
import ./rules/register { Register }
import ./state { Saved }
import ./rules/clothes { Item, ItemId, Place }

pub fn open_at(address: Str, register: Register = small_family()) -> BrowserTab {
  tab = open_blank_tab()
  tab.store(:local, "register", json.encode(Saved { register }))
  tab.visit(address)
  tab
}

// For a test that begins on another day.
pub fn clock_on(date: Str) -> FakeClock { FakeClock { ms: (day(date).start_of_day() + 9h).ms() } }

// Closes the tab, and opens another on a later day.
pub fn come_back(tab: BrowserTab, on: Str, address: Str) -> BrowserTab {
  tab.close()
  wait(day(on).start_of_day() + 9h - Clock.now())
  open_tab(address)
}

// A tab that the browser has frozen doesn't hear of another tab's save.
pub fn save_unheard(tab: BrowserTab, register: Register) -> Text {
  text = json.encode(Saved { register })
  tab.store(:local, "register", text, is_heard: false)
  text
}

// Everyone meets in April. Leeds has a gown of Oslo's, and a sleepsuit, that nobody fits any more.
pub fn family_with_party() -> Register {
  var register = small_family()
  outgrown = Item { ..red_snowsuit(), size: 62, first_place: Place { household: leeds } }
  register.save_item(Item {
    ..outgrown,
    id: ItemId(2),
    name: "Gown",
    kind: :dress,
    terms: :loan(none),
  })

  register.save_item(Item { ..outgrown, id: ItemId(3), name: "Sleepsuit", kind: :sleepsuit })
  register.save_gathering(party(1, "2027-04-10", [dunedin, leeds, oslo]))
  register
}
