// What the page says of a promise as the months pass and the children grow.
import test_tabs { BrowserTab, css }
import ./page_helpers { clock_on, come_back, open_at }
import ./rules/clothes { Item }
import ./rules/cousins { ann, cousins, dan, gift, place_of, york }
import ./rules/helpers { leeds }

with test_tabs
with Clock = clock_on("2027-01-09")

fn stays(tab: BrowserTab) -> List<Text> { tab.texts(css(".stay")) }

fn broken(tab: BrowserTab) -> List<Text> {
  tab.visit("/")
  tab.texts(css(".broken .item-label"))
}

fn promise_to_ann(item: Item) -> BrowserTab {
  tab = open_at("/clothes/1", register: cousins([ann(), dan()], [item]))
  tab.click("Promise it to Ann")
  expect stays(tab) == ["Ann Jan–Mar 2027 Promised"]
  tab
}

fn dans_snowsuit() -> Item {
  Item { ..gift(1, "Snowsuit", :snowsuit, 104, leeds), first_place: place_of(dan()) }
}

test "a promise that's kept at home isn't called broken, and adds no handover" {
  tab = come_back(promise_to_ann(dans_snowsuit()), "2027-04-09", "/")
  expect broken(tab).is_empty()
  tab.visit("/clothes/1")
  expect tab.is_visible("No handovers have been recorded.")
}

test "a promise of something that never left another house is called broken" {
  tab = come_back(promise_to_ann(gift(1, "Snowsuit", :snowsuit, 104, york)), "2027-04-09", "/")
  expect broken(tab) == ["Snowsuit The promise to Ann can’t be kept any more."]
}

test "moving house afterward neither breaks a promise nor keeps one" {
  was_at_home = each(true, false)
  item = if was_at_home { dans_snowsuit() } else { gift(1, "Snowsuit", :snowsuit, 104, york) }
  tab = come_back(promise_to_ann(item), "2027-04-09", "/family/1")
  tab.click("Edit")
  tab.type("Lives with", "York")
  tab.click("Save")
  expect broken(tab).is_empty() == was_at_home
}
