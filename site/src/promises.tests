// What the page says of a promise as the months pass and the children grow.
import test_tabs { BrowserTab, css, open_tab, wait }
import ./page_helpers {
  bag_lines, clock_on, come_back, errands, open_at, pass_midnight, record_height, save_unheard,
  stays, wait_until_nearly_midnight,
}
import ./rules/clothes { Item, ItemId }
import ./rules/cousins { ann, ben, cousins, dan, gift, needing_nothing, place_of, york }
import ./rules/family { ChildId }
import ./rules/growth { Height, Millimeters }
import ./rules/helpers { child, day, leeds }
import ./rules/promises { promise }

with test_tabs
with Clock = clock_on("2027-01-09")

fn broken(tab: BrowserTab) -> List<Text> {
  tab.visit("/")
  tab.texts(css(".broken .item-label"))
}

fn promise_to_ann(item: Item) -> BrowserTab {
  tab = open_at("/clothes/1", register: cousins([ann(), dan()], [item]))
  tab.click("Promise it to Ann")
  expect stays(tab) == ["Ann Jan–Mar 2027 Promised"]
  tab
}

fn dans_snowsuit() -> Item {
  Item { ..gift(1, "Snowsuit", :snowsuit, 104, leeds), first_place: place_of(dan()) }
}

test "a promise that's kept at home isn't called broken, and adds no handover" {
  tab = come_back(promise_to_ann(dans_snowsuit()), "2027-04-09", "/")
  expect broken(tab).is_empty()
  tab.visit("/clothes/1")
  expect tab.is_visible("No handovers have been recorded.")
}

test "a promise of something that never left another house is called broken" {
  tab = come_back(promise_to_ann(gift(1, "Snowsuit", :snowsuit, 104, york)), "2027-04-09", "/")
  expect broken(tab) == ["Snowsuit The promise to Ann can’t be kept any more."]
}

test "moving house afterward neither breaks a promise nor keeps one" {
  was_at_home = each(true, false)
  item = if was_at_home { dans_snowsuit() } else { gift(1, "Snowsuit", :snowsuit, 104, york) }
  tab = come_back(promise_to_ann(item), "2027-04-09", "/family/1")
  tab.click("Edit")
  tab.type("Lives with", "York")
  tab.click("Save")
  expect broken(tab).is_empty() == was_at_home
}

fn losses(tab: BrowserTab) -> List<Text> {
  tab.visit("/clothes/1")
  tab.texts(css(".lost"))
}

// Ben is promised York's snowsuit for this winter, and is then measured.
fn promise_and_measure(centimeters: Str) -> BrowserTab {
  snowsuit = gift(1, "Snowsuit", :snowsuit, 104, york)
  tab = open_at("/clothes/1", register: cousins([ben()], [snowsuit]))
  tab.click("Promise it to Ben")
  expect stays(tab) == ["Ben Jan–Mar 2027 Promised"] and losses(tab).is_empty()
  tab.visit("/family/2")
  record_height(tab, centimeters)
  tab
}

test "a promise that loses some months says so on the item's page alone" {
  tab = promise_and_measure("103")
  expect losses(tab) == ["Ben has lost Mar 2027, which was promised."]
  expect stays(tab) == ["Ben Jan–Feb 2027 Promised"]
  expect broken(tab).is_empty()
}

test "a promise that loses all its months is broken, though the child gets others" {
  tab = promise_and_measure("92")
  expect losses(tab) == ["Ben has lost Jan–Mar 2027, which was promised."]
  expect stays(tab).first() == "Ben Nov 2027–Mar 2028 Promised"
  expect broken(tab) == ["Snowsuit The promise to Ben can’t be kept any more."]

  tab.click("Withdraw the promise of Snowsuit to Ben")
  tab.visit("/clothes/1")
  tab.click("Promise it to Ben")
  expect stays(tab).first() == "Ben Nov 2027–Mar 2028 Promised"
  expect losses(tab).is_empty() and broken(tab).is_empty()
}

test "a child who no longer fits it at all is told of the months that are still to come" {
  tab = promise_and_measure("110")
  expect losses(tab) == ["Ben has lost Jan–Mar 2027, which was promised."]
  in_march = come_back(tab, "2027-03-31", "/")
  expect losses(in_march) == ["Ben has lost Mar 2027, which was promised."]
  in_april = come_back(in_march, "2027-04-01", "/")
  expect losses(in_april).is_empty() and broken(in_april).size == 1
}

test "a promise that was kept still names the months that it loses when the item wears out" {
  tab = come_back(promise_to_ann(dans_snowsuit()), "2027-02-09", "/clothes/1")
  tab.click("Record a handover")
  tab.type("What happened", "It wore out, or was lost")
  tab.click("Record")
  expect losses(tab) == ["Ann has lost Feb–Mar 2027, which was promised."]
  expect broken(tab).is_empty()
}

test "a promise that was saved without months is broken only if the child has no turn" {
  (millimeters, is_broken) = each((920, false), (1100, true))
  var register = cousins([ben()], [gift(1, "Snowsuit", :snowsuit, 104, york)])
  register.set_answer(ItemId(1), ben().id, :promised)
  today = day("2027-01-09")
  register.measure(ben().id, Height { on: today, millimeters: Millimeters(millimeters) }, today)
  tab = open_at("/", register: register)
  expect losses(tab).is_empty() and broken(tab).is_empty() != is_broken
}

test "a handover from before a promise doesn't end its turn" {
  sister = ann(born: "2024-02-01")
  var register = cousins([sister, ben()], [gift(1, "Top", :top, 104, york)])
  register.hand_over(ItemId(1), :place(place_of(sister)), day("2027-01-09"))
  tab = open_at("/clothes/1", register: register)
  tab.click("Promise it to Ben")
  expect stays(tab).first() == "Ben Jan–Aug 2027 Promised"

  in_march = come_back(tab, "2027-03-09", "/clothes/1")
  expect stays(in_march) == ["Ben Mar–Aug 2027 Promised", "Ann Oct 2027–Mar 2028"]
  expect losses(in_march).is_empty() and broken(in_march).is_empty()
}

// Tee is promised to Eve from April, and to her brother for March, when Lunch is to bring it.
fn promise_to_eve_and_dan(lunch: Str? = "2027-03-30") -> BrowserTab {
  children = [
    child(ChildId(1), "Dan", "2022-10-01", leeds),
    child(ChildId(2), "Eve", "2023-06-01", leeds),
  ]
  tab = open_at(
    "/clothes/1",
    register: cousins(
      children.map(needing_nothing),
      [gift(1, "Tee", :top, 110, york)],
      lunch: lunch,
    ),
  )
  for name in ["Eve", "Dan"] { tab.click("Promise it to {name}") }
  expect stays(tab) == ["Dan Mar 2027 Promised", eves_turn]
  tab
}

const eves_turn = "Eve Apr 2027–Jun 2028 Promised"

test "a line that's checked off in the next month takes nothing from the next child's promise" {
  with Clock = clock_on("2027-03-20") {
    tab = come_back(promise_to_eve_and_dan(), "2027-04-01", "/gatherings/1")
    expect bag_lines(tab) == ["Tee for Dan, Mar 2027"]
    tab.click("Check off Tee")
    expect losses(tab).is_empty() and stays(tab) == [eves_turn]
    expect tab.texts(css(".history li")) == ["York → Dan (Leeds) Apr 1, 2027"]

    later = come_back(tab, "2027-04-05", "/")
    expect losses(later).is_empty() and stays(later) == [eves_turn] and broken(later).is_empty()
  }
}

test "nor does an errand that's checked off just after midnight, before the page has noticed" {
  with Clock = clock_on("2027-03-31") {
    tab = promise_to_eve_and_dan(lunch: none)
    wait_until_nearly_midnight()
    tab.visit("/")
    pass_midnight()
    expect errands(tab) == ["Tee With York, for Dan, Mar 2027"]
    tab.click("Check off Tee")
    expect losses(tab).is_empty() and stays(tab) == [eves_turn]
    expect tab.texts(css(".history li")) == ["York → Dan (Leeds) Apr 1, 2027"]
  }
}

test "the same handover, recorded by hand, still ends her turn" {
  with Clock = clock_on("2027-03-20") {
    tab = come_back(promise_to_eve_and_dan(), "2027-04-01", "/clothes/1")
    tab.click("Record a handover")
    tab.type("Who has it now", "Dan (Leeds)")
    tab.click("Record")
    expect losses(tab) == ["Eve has lost Apr–Oct 2027, which was promised."]
  }
}

test "a tab that slept through a promise can't check the item off as given away" {
  var register = cousins([ann()], [gift(1, "Vest", :top, 62, york)])
  tab = open_at("/", register: register)
  register.save_child(ben(born: "2027-06-01"))
  promise(edit register, ItemId(1), ben().id, day("2027-01-09"))
  saved = save_unheard(tab, register)
  tab.click("Check off Vest")
  expect tab.stored(:local, "register") == saved
  expect tab.is_visible(
    "That would break a promise, so nothing was checked off. Look it over again."
  )
}
