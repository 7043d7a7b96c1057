import test_tabs { BrowserTab, css, open_tab, role }
import ../page_helpers { family_with_party, open_at }

with test_tabs

fn add_household(tab: BrowserTab, name: Str) {
  tab.click("Add a household")
  tab.type("Name", name)
  tab.click("Save")
}

fn names(tab: BrowserTab) -> List<Text> { tab.texts(css(".household h2")) }

test "each household shows its children, and what it owns and has" {
  tab = open_at("/family", register: family_with_party())
  expect tab.texts(css(".household hgroup p"))
    == ["Winter in July", "Winter in January", "Winter in January"]
  expect tab.texts(css(".tally")) == ["Owns 0 · has 0", "Owns 0 · has 2", "Owns 3 · has 1"]
  expect tab.texts(css(".household li")).last() == "Ada 3 years Not measured yet Size 98"
}

test "a new household and its child are saved, and join the plan" {
  tab = open_at("/family")
  tab.click("Add a household")
  tab.type("Name", " Hobart ")
  tab.type("Seasons", "Southern: Winter in July")
  tab.click("Save")
  tab.click("Add a child to Hobart")
  tab.type("Name", "Dot")
  tab.type("Born or due", "2025-10-15")
  tab.click("Save")
  tab.reload()
  expect names(tab) == ["Dunedin", "Hobart", "Leeds", "Oslo"]
  tab.click("Plan")
  expect tab.name_of(css(".turn", text: "Dot")) == "Dot, May–Sep 2028"
}

test "a household needs a name of its own" {
  tab = open_at("/family")
  add_household(tab, " ")
  expect tab.is_visible("Give the household a name.")
  tab.type("Name", "OSLO")
  tab.click("Save")
  expect tab.is_visible("There’s already a household with that name.")
  tab.click("Cancel")
  expect names(tab).size == 3 and tab.is_disabled("Undo")
}

test "a child needs a likely date of birth" {
  tab = open_at("/family")
  tab.click("Add a child to Oslo")
  tab.type("Name", "Dot")
  for (born, problem) in [
    ("", "Give a date of birth, or a due date."),
    ("2028-02-01", "That date is too far off to be a due date."),
    ("2009-03-31", "The plan is for children under 18. Is the year right?"),
  ] {
    tab.type("Born or due", born)
    tab.click("Save")
    expect tab.texts(role(:alert)) == [problem]
  }

  tab.type("Born or due", "2027-11-20")
  tab.click("Save")
  expect tab.texts(css(".household li")).last() == "Dot due Nov 2027 Not measured yet"
}

test "only an empty household can be removed, and Undo brings it back" {
  tab = open_at("/family")
  tab.click("Edit Oslo")
  tab.click("Remove")
  expect tab.has_text(role(:alert), "A household stays while it has children")
  tab.press("escape")

  add_household(tab, "Granny")
  tab.click("Edit Granny")
  tab.click("Remove")
  expect names(tab) == ["Dunedin", "Leeds", "Oslo"]
  tab.click("Undo")
  expect names(tab) == ["Dunedin", "Granny", "Leeds", "Oslo"]
  tab.click("Redo")
  expect names(tab).size == 3
}

test "two tabs keep each other's changes, and neither can undo the other's" {
  (first, second) = (open_at("/family"), open_tab("/family"))
  second.click("Add a household")
  second.type("Name", "Perth")
  add_household(first, "Cork")
  second.click("Save")
  expect names(first) == ["Cork", "Dunedin", "Leeds", "Oslo", "Perth"]
  expect first.is_disabled("Undo")
  second.click("Undo")
  expect names(first) == ["Cork", "Dunedin", "Leeds", "Oslo"]
}
