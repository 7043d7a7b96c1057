import test_tabs { BrowserTab, css, role }
import ../page_helpers { open_at }
import ../rules/register { Register }

with test_tabs

fn rows(tab: BrowserTab) -> List<Text> { tab.texts(css("tbody tr")) }

test "a new item is listed with who has it and who's first in line" {
  tab = open_at("/clothes")
  tab.click("Add an item")
  tab.type("Name", "Whale trunks")
  tab.click("Swimsuit")
  expect tab.value("Season") == "summer"
  tab.type("Size", "92 (18–24 months)")
  tab.type("Owner", "Oslo")
  tab.type("Who has it now", "Ben (Leeds)")
  tab.click("The owner wants it back")
  tab.type("Back by", "2027-08-20")
  tab.click("Save")
  expect rows(tab) == [
    "Whale trunks Swimsuit 92 Summer Oslo Ben (Leeds) Ben, May–Jul 2027",
    "Red snowsuit Snowsuit 98 Winter Oslo Oslo Ada, Mar 2027",
  ]
  expect tab.name_of(css(".loan")) == "Wanted back by Aug 20, 2027"
}

test "an item needs a name and a size, and a double click adds it once" {
  tab = open_at("/clothes")
  tab.click("Add an item")
  tab.click("Save")
  expect tab.texts(role(:alert)) == ["Give the item a name."]
  tab.type("Name", "Blue snowsuit")
  tab.click("Save")
  expect tab.texts(role(:alert)) == ["Choose the size on its label."]

  tab.type("Size", "104 (3–4 years)")
  tab.double_click("Save and add another")
  tab.type("Name", "Green snowsuit")
  tab.click("Save")
  expect tab.texts(css(".item-name")) == ["Red snowsuit", "Blue snowsuit", "Green snowsuit"]
}

test "clothes can't be added before there's a household" {
  tab = open_at("/clothes", register: Register())
  expect tab.is_disabled("Add an item")
  tab.click("add a household")
  expect tab.address() == "/family"
}

test "a loan isn't saved while its date is half typed" {
  tab = open_at("/clothes")
  tab.click("Add an item")
  tab.type("Name", "Blue snowsuit")
  tab.type("Size", "104 (3–4 years)")
  tab.click("The owner wants it back")
  tab.focus("Back by")
  for key in ["0", "6", "0", "1"] { tab.press(key) }
  tab.click(each("Save", "Save and add another"))
  expect tab.texts(css(".item-name")) == ["Red snowsuit"]
  expect tab.value("Name") == "Blue snowsuit"

  tab.type("Back by", "2027-06-01")
  tab.click("Save and add another")
  tab.click("Cancel")
  expect tab.name_of(css(".loan")) == "Wanted back by Jun 1, 2027"
}
