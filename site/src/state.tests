// Two tabs share one register, and each may have a form open while the other saves.
import test_tabs { BrowserTab, css, open_tab }
import ./page_helpers { open_at }
import ./rules/family { ChildId }
import ./rules/helpers { child, oslo, small_family }

with test_tabs

fn log_in(tab: BrowserTab) -> List<Text> {
  tab.click("Handovers")
  tab.texts(css("tbody tr"))
}

test "two tabs can't promise one winter to two children" {
  var family = small_family()
  family.save_child(child(ChildId(4), "Dan", "2025-03-15", oslo))
  first = open_at("/clothes/1", register: family)
  second = open_tab("/clothes/1")
  first.click("Promise it to Ben")
  second.click("Promise it to Dan")
  expect second.is_visible("Another child is wearing it then, or has been promised it.")
  for tab in [first, second] {
    expect tab.texts(css(".stay")).last() == "Ben Nov 2027–Mar 2028 Promised"
    expect tab.attribute("Promise it to Dan", "aria-pressed") == "false"
  }
}

test "a height, or an edit that was begun earlier, doesn't lose another tab's handover" {
  measuring = open_at("/family/3")
  measuring.type("Height", "92")
  editing = open_tab("/clothes/1")
  editing.click("Edit")
  editing.type("Name", "Old snowsuit")

  handing = open_tab("/clothes/1")
  handing.click("Record a handover")
  handing.type("Who has it now", "Cleo (Dunedin)")
  handing.click("Record")
  measuring.click("Record")
  editing.click("Save")
  expect editing.texts(css(".stops li")).first() == "Now with Cleo (Dunedin)"
  for tab in [measuring, editing, handing] {
    expect log_in(tab) == ["Red snowsuit Oslo Cleo (Dunedin) Mar 1, 2027"]
  }
}

test "a form that was opened on a gift can't give it away once it's wanted back" {
  giving = open_at("/clothes/1")
  giving.click("Record a handover")
  giving.type("What happened", "It was given away")

  owner = open_tab("/clothes/1")
  owner.click("Edit")
  owner.click("The owner wants it back")
  owner.click("Save")
  giving.click("Record")
  expect giving.texts(css("dialog [role=alert]"))
    == ["Its owner wants it back, so it can’t be given away."]
  expect log_in(owner).is_empty()
}

test "an edit that was begun on a gift doesn't make it a gift again" {
  editing = open_at("/clothes/1")
  editing.click("Edit")
  editing.type("Name", "Old snowsuit")

  owner = open_tab("/clothes/1")
  owner.click("Edit")
  owner.click("The owner wants it back")
  owner.click("Save")
  editing.click("Save")
  expect owner.texts(css(".stops li")).last() == "Back to Oslo by mail or by hand after Mar 2028"
  expect editing.texts(css("dialog [role=alert]"))
    == ["Another tab has changed whether it’s wanted back. Cancel, and edit it again."]

  editing.click("Cancel")
  editing.click("Edit")
  editing.type("Name", "Old snowsuit")
  editing.click("Save")
  expect owner.texts(css("hgroup"))
    == ["Old snowsuit Size 98 (2–3 years) · Winter · From Oslo · Wanted back"]
}

test "undoing a height leaves the handover that came before it" {
  tab = open_at("/clothes/1")
  tab.click("Record a handover")
  tab.click("Record")
  tab.click("Family")
  tab.click("Cleo")
  tab.type("Height", "92")
  tab.click("Record")
  for button in ["Undo", "Redo"] {
    tab.click(button)
    expect log_in(tab) == ["Red snowsuit Oslo Ada (Oslo) Mar 1, 2027"]
  }
}
