import test_tabs { BrowserTab, css, role }
import ../page_helpers { open_at }
import ../rules/register { Register }

with test_tabs

fn rows(tab: BrowserTab) -> List<Text> { tab.texts(css("tbody tr")) }

test "a new item is listed with who has it and who's first in line" {
  tab = open_at("/clothes")
  tab.click("Add an item")
  tab.type("Name", "Whale trunks")
  tab.click("Swimsuit")
  expect tab.value("Season") == "summer"
  tab.type("Size", "92 (18–24 months)")
  tab.type("Owner", "Oslo")
  tab.type("Who has it now", "Bob (Leeds)")
  tab.click("The owner wants it back")
  tab.type("Back by", "2027-08-20")
  tab.click("Save")
  expect rows(tab) == [
    "Whale trunks Swimsuit 92 Summer Oslo Bob (Leeds) Bob, May–Jul 2027",
    "Red snowsuit Snowsuit 98 Winter Oslo Oslo Ada, Mar 2027",
  ]
  expect tab.name_of(css(".loan")) == "Wanted back by Aug 20, 2027"
}

test "an item needs a name and a size, and a double click adds it once" {
  tab = open_at("/clothes")
  tab.click("Add an item")
  tab.click("Save")
  expect tab.texts(role(:alert)) == ["Give the item a name."]
  tab.type("Name", "Blue snowsuit")
  tab.click("Save")
  expect tab.texts(role(:alert)) == ["Choose the size on its label."]

  tab.type("Size", "104 (3–4 years)")
  tab.double_click("Save and add another")
  tab.type("Name", "Green snowsuit")
  tab.click("Save")
  expect tab.texts(css(".item-name")) == ["Red snowsuit", "Blue snowsuit", "Green snowsuit"]
}

test "clothes can't be added before there's a household" {
  tab = open_at("/clothes", register: Register())
  expect tab.is_disabled("Add an item")
  tab.click("add a household")
  expect tab.address() == "/family"
}

test "a loan isn't saved while its date is half typed" {
  tab = open_at("/clothes")
  tab.click("Add an item")
  tab.type("Name", "Blue snowsuit")
  tab.type("Size", "104 (3–4 years)")
  tab.click("The owner wants it back")
  tab.focus("Back by")
  for key in ["0", "6", "0", "1"] { tab.press(key) }
  tab.click(each("Save", "Save and add another"))
  expect tab.texts(css(".item-name")) == ["Red snowsuit"]
  expect tab.value("Name") == "Blue snowsuit"

  tab.type("Back by", "2027-06-01")
  tab.click("Save and add another")
  tab.click("Cancel")
  expect tab.name_of(css(".loan")) == "Wanted back by Jun 1, 2027"
}

fn begin_vests(how_many: Str) -> BrowserTab {
  tab = open_at("/clothes")
  tab.click("Add an item")
  expect tab.value("How many") == "1"
  tab.type("Name", "Vest")
  tab.click("Top")
  tab.type("Size", "50 (newborn)")
  tab.type("How many", how_many)
  tab
}

test "several items are alike but for their names, and one Undo takes them all back" {
  tab = begin_vests("20")
  tab.type("Who has it now", "Leeds")
  tab.click("Save")
  expect tab.is_visible("Added Vest 1 to Vest 20.")
  expect rows(tab)[..20] == List.filled_by(20, at => "Vest {at + 1} Top 50 All year Dunedin Leeds")
  tab.click("Plan")
  expect tab.texts(css(".line .item-name"))[1..] == List.filled_by(20, at => "Vest {at + 1}")
  tab.click("Undo")
  expect tab.texts(css(".line .item-name")) == ["Red snowsuit"] and tab.is_disabled("Undo")
}

test "one item has no number, and editing it doesn't ask how many" {
  tab = begin_vests("2")
  tab.click("Save and add another")
  expect tab.value("How many") == "1"
  tab.type("Name", "Vest")
  tab.click("Save")
  expect tab.texts(css(".item-name")) == ["Vest 1", "Vest 2", "Vest", "Red snowsuit"]
  tab.click("Vest")
  tab.click("Edit")
  expect tab.value("Name") == "Vest" and not tab.is_visible("How many")
}

test "how many has to be a whole number from 1 to 20" {
  tab = begin_vests(each("0", "21", "1.5", ""))
  tab.click(each("Save", "Save and add another"))
  expect tab.texts(css(".item-name")) == ["Red snowsuit"] and tab.value("Name") == "Vest"
  expect tab.texts(role(:alert)) == ["How many? Give a whole number from 1 to 20."]
}
