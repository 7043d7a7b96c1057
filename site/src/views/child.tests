import test_tabs { BrowserTab, css, role }
import ../page_helpers { clock_on, lacking, lined_up, open_at, record_height }
import ../rules/cousins { ann, cousins, needing_nothing }
import ../rules/family { Child }
import ../rules/growth { Height }
import ../rules/helpers { day, dunedin, oslo, party, small_family }

with test_tabs

test "a child's page says what's lined up and what's lacking" {
  tab = open_at("/family/1")
  expect tab.texts(css("hgroup p")) == ["Oslo · 3 years · about 97 cm · size 98"]
  expect lined_up(tab) == ["Red snowsuit Mar 2027"]
  expect lacking(tab) == ["Snowsuit, size 104, Nov 2027–Feb 2028"]
}

test "a new height changes what's proposed, but not a handover that was recorded" {
  tab = open_at("/clothes/1")
  tab.click("Record a handover")
  tab.type("Who has it now", "Cleo (Dunedin)")
  tab.click("Record")
  tab.visit("/family/3")
  expect lined_up(tab) == ["Red snowsuit May–Sep 2027"]

  // At 95.5 cm she's 5.8% above the usual height, and so passes 98 cm early in July.
  record_height(tab, "95.5")
  expect tab.is_visible("Recorded. The plan changed for 1 item.")
  expect lined_up(tab) == ["Red snowsuit May–Jun 2027"]
  expect lacking(tab) == ["Snowsuit, size 104, Jul–Sep 2027"]

  tab.visit("/clothes/1")
  expect tab.texts(css(".history li")) == ["Oslo → Cleo (Dunedin) Mar 1, 2027"]
  expect tab.is_visible("Now with Cleo (Dunedin)")
}

test "a height is drawn in its size's band" {
  tab = open_at("/family/1")
  record_height(tab, "101")
  dot = tab.bounding_box(css(".growth circle"))
  label = tab.bounding_box(css(".growth .size", text: "Size 104"))
  expect (dot.y + dot.height / 2.0 - label.y - label.height / 2.0).abs() < 3.0
  expect (dot.x - tab.bounding_box(css(".growth .now")).x).abs() < 12.0
}

test "moving south changes a child's winter" {
  tab = open_at("/family/2")
  tab.click("Edit")
  tab.type("Lives with", "Dunedin")
  tab.type("Snowsuit", "Welcome")
  tab.click("Save")
  expect lined_up(tab) == ["Red snowsuit May–Aug 2028"]
  expect tab.is_visible("Nothing that Bob needs is missing from the plan.")

  tab.click("Edit")
  tab.click("Remove")
  expect tab.texts(css(".kid-name")) == ["Cleo", "Ada"]
}

test "a child who wants no snowsuits isn't lined up for one, or said to lack it" {
  tab = open_at("/family/1")
  tab.click("Edit")
  tab.type("Snowsuit", "No thanks")
  tab.click("Save")
  expect lined_up(tab).is_empty() and tab.count(css(".lacks li")) == 0
  tab.click("Edit")
  expect tab.value("Snowsuit") == "unwanted"
}

test "what a gathering brings late is lacking until then" {
  var register = small_family()
  register.save_gathering(party(1, "2027-06-30", [oslo, dunedin]))
  tab = open_at("/family/3", register: register)
  expect lacking(tab) == ["Snowsuit, size 92, May 2027"]
  expect lined_up(tab) == ["Red snowsuit May–Sep 2027, but it comes in Jun 2027"]
}

test "a date of birth can't be moved past a height, and the form keeps what was typed"
    with Clock = clock_on("2027-01-09") {
  heights = [Height { on: day("2026-06-01"), millimeters: 950 }]
  tab = open_at("/family/1", register: cousins([Child { ..needing_nothing(ann()), heights }], []))
  saved = tab.stored(:local, "register")
  tab.click("Edit")
  tab.type("Name", "Annie")
  tab.type("Born or due", "2026-06-02")
  tab.click("Save")
  expect tab.texts(role(:alert)) == ["That would put a measurement before the date of birth."]
  expect tab.value("Name") == "Annie" and tab.stored(:local, "register") == saved
}
