// Two tabs share one register, and each may have a form open while the other saves.
import test_tabs { BrowserTab, css, open_tab, role, wait }
import ./page_helpers {
  clock_on, family_with_party, handover_log, open_at, pass_midnight, record_height, save_unheard,
  stays, wait_until_nearly_midnight,
}
import ./rules/clothes { Item, Place }
import ./rules/cousins { ann, cousins, gift, needing_nothing }
import ./rules/family { ChildId }
import ./rules/helpers { child, leeds, oslo, red_snowsuit, small_family, snowsuit, today }

with test_tabs

test "two tabs can't promise one winter to two children" {
  var family = small_family()
  family.save_child(child(ChildId(4), "Dan", "2025-03-15", oslo))
  first = open_at("/clothes/1", register: family)
  second = open_tab("/clothes/1")
  first.click("Promise it to Bob")
  second.click("Promise it to Dan")
  expect second.is_visible("Another child is wearing it then, or has been promised it.")
  for tab in [first, second] {
    expect stays(tab).last() == "Bob Nov 2027–Mar 2028 Promised"
    expect tab.attribute("Promise it to Dan", "aria-pressed") == "false"
  }
}

test "a height, or an edit that was begun earlier, doesn't lose another tab's handover" {
  measuring = open_at("/family/3")
  measuring.type("Height", "92")
  editing = open_tab("/clothes/1")
  editing.click("Edit")
  editing.type("Name", "Old snowsuit")

  handing = open_tab("/clothes/1")
  handing.click("Record a handover")
  handing.type("Who has it now", "Cleo (Dunedin)")
  handing.click("Record")
  measuring.click("Record")
  editing.click("Save")
  expect editing.texts(css(".stops li")).first() == "Now with Cleo (Dunedin)"
  for tab in [measuring, editing, handing] {
    expect handover_log(tab) == ["Red snowsuit Oslo Cleo (Dunedin) Mar 1, 2027"]
  }
}

test "a form that was opened on a gift can't give it away once it's wanted back" {
  giving = open_at("/clothes/1")
  giving.click("Record a handover")
  giving.type("What happened", "It was given away")

  owner = open_tab("/clothes/1")
  owner.click("Edit")
  owner.click("The owner wants it back")
  owner.click("Save")
  giving.click("Record")
  expect giving.texts(css("dialog [role=alert]"))
    == ["Its owner wants it back, so it can’t be given away."]
  expect handover_log(owner).is_empty()
}

test "an edit that was begun on a gift doesn't make it a gift again" {
  editing = open_at("/clothes/1")
  editing.click("Edit")
  editing.type("Name", "Old snowsuit")

  owner = open_tab("/clothes/1")
  owner.click("Edit")
  owner.click("The owner wants it back")
  owner.click("Save")
  editing.click("Save")
  expect owner.texts(css(".stops li")).last() == "Back to Oslo by mail or by hand after Mar 2028"
  expect editing.texts(css("dialog [role=alert]"))
    == ["Another tab has changed this. Cancel, and edit it again."]

  editing.click("Cancel")
  editing.click("Edit")
  editing.type("Name", "Old snowsuit")
  editing.click("Save")
  expect owner.texts(css("hgroup"))
    == ["Old snowsuit Size 98 (2–3 years) · Winter · From Oslo · Wanted back"]
}

test "no form that was left open overwrites what another tab has saved since" {
  (address, button, field, entry) = each(
    ("/clothes/1", "Edit", "Owner", "Leeds"),
    ("/family/1", "Edit", "Lives with", "Dunedin"),
    ("/family", "Edit Oslo", "Seasons", "Tropical: Summer all year"),
    ("/gatherings/1", "Edit", "Date", "2027-05-01"),
  )
  slow = open_at(address, register: family_with_party())
  slow.click(button)
  slow.type("Name", "Renamed")

  quick = open_tab(address)
  quick.click(button)
  quick.type(field, entry)
  quick.click("Save")
  saved = quick.stored(:local, "register")
  slow.click("Save")
  expect slow.stored(:local, "register") == saved
  expect slow.texts(role(:alert)) == ["Another tab has changed this. Cancel, and edit it again."]
}

test "a height from another tab doesn't stop a child's form, and isn't lost by it" {
  editing = open_at("/family/1")
  editing.click("Edit")
  editing.type("Name", "Adaline")

  measuring = open_tab("/family/1")
  record_height(measuring, "96")
  editing.click("Save")
  expect measuring.texts(css("h1")) == ["Adaline"]
  expect measuring.texts(css(".heights li")) == ["96 cm on Mar 1, 2027"]
}

test "a tab that slept through a gift becoming a loan doesn't make it a gift again" {
  tab = open_at("/clothes/1")
  tab.click("Edit")
  var family = small_family()
  family.save_item(Item { ..red_snowsuit(), terms: :loan(none) })
  saved = save_unheard(tab, family)
  tab.click("Save")
  expect tab.stored(:local, "register") == saved
}

test "undoing a height leaves the handover that came before it" {
  tab = open_at("/clothes/1")
  tab.click("Record a handover")
  tab.click("Record")
  tab.click("Family")
  tab.click("Cleo")
  record_height(tab, "92")
  for button in ["Undo", "Redo"] {
    tab.click(button)
    expect handover_log(tab) == ["Red snowsuit Oslo Ada (Oslo) Mar 1, 2027"]
  }
}

fn with_handover() -> Register {
  var family = small_family()
  family.hand_over(snowsuit, :place(Place { household: leeds }), today)
  family
}

test "Undo or Redo in a tab that slept doesn't erase another tab's handover" {
  button = each("Undo", "Redo")
  tab = open_at("/clothes/1")
  tab.click("Skip Bob")
  if button == "Redo" { tab.click("Undo") }
  saved = save_unheard(tab, with_handover())
  tab.click(button)
  expect tab.stored(:local, "register") == saved
}

test "a tab that slept on the example asks before it replaces the family's register" {
  tab = open_tab("/")
  saved = save_unheard(tab, small_family())
  tab.click("Start your own")
  expect tab.stored(:local, "register") == saved

  // Undo brings back what was really replaced, even if that was saved while it asked.
  saved_later = save_unheard(tab, with_handover())
  tab.click("Start over")
  tab.click("Undo")
  expect tab.stored(:local, "register") == saved_later
}

test "a backup from a tab that slept has the other tab's work" {
  tab = open_at("/")
  saved = save_unheard(tab, with_handover())
  tab.click("Backups")
  tab.click("Download a backup")
  expect tab.downloads()[0].text() == saved
}

test "a backup has the work that a full browser couldn't save" {
  tab = open_at("/clothes/1")
  tab.set_storage_full(true)
  tab.click("Skip Bob")
  tab.click("Backups")
  tab.click("Download a backup")
  expect tab.downloads()[0].text().contains("declined")
}

test "a handover just after midnight has the new day's date" {
  wait_until_nearly_midnight()
  tab = open_at("/clothes/1")
  pass_midnight()
  tab.click("Record a handover")
  tab.click("Record")
  expect handover_log(tab) == ["Red snowsuit Oslo Ada (Oslo) Mar 2, 2027"]
}

test "Undo goes back fifty steps, and no further" with Clock = clock_on("2027-01-09") {
  family = cousins([needing_nothing(ann())], [gift(1, "Coat", :coat, 104, leeds)])
  tab = open_at("/clothes/1", register: family)
  for _ in 0..51 { tab.click("Skip Ann") }
  for _ in 0..50 {
    expect tab.is_enabled("Undo")
    tab.click("Undo")
  }

  expect tab.is_disabled("Undo") and tab.attribute("Skip Ann", "aria-pressed") == "true"
}
