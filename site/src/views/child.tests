import test_tabs { BrowserTab, css, role }
import ../page_helpers { clock_on, open_at }
import ../rules/cousins { ann, cousins, needing_nothing }
import ../rules/family { Child }
import ../rules/growth { Height }
import ../rules/helpers { day, dunedin, oslo, party, small_family }

with test_tabs

fn measure(tab: BrowserTab, height: Str, on: Str = "2027-03-01") {
  tab.type("Height", height)
  tab.type("Measured on", on)
  tab.click("Record")
}

fn lined_up(tab: BrowserTab) -> List<Text> { tab.texts(css(".lined-up .item-label")) }

test "a child's page says what's lined up and what's lacking" {
  tab = open_at("/family/1")
  expect tab.texts(css("hgroup p")) == ["Oslo · 3 years · about 97 cm · size 98"]
  expect lined_up(tab) == ["Red snowsuit Mar 2027"]
  expect tab.texts(css(".lacks li")) == ["Snowsuit, size 104, Nov 2027–Feb 2028"]
}

test "a new height changes what's proposed, but not a handover that was recorded" {
  tab = open_at("/clothes/1")
  tab.click("Record a handover")
  tab.type("Who has it now", "Cleo (Dunedin)")
  tab.click("Record")
  tab.visit("/family/3")
  expect lined_up(tab) == ["Red snowsuit May–Sep 2027"]

  // At 95.5 cm she's 5.8% above the usual height, and so passes 98 cm early in July.
  measure(tab, "95.5")
  expect tab.is_visible("Recorded. The plan changed for 1 item.")
  expect lined_up(tab) == ["Red snowsuit May–Jun 2027"]
  expect tab.texts(css(".lacks li")) == ["Snowsuit, size 104, Jul–Sep 2027"]

  tab.visit("/clothes/1")
  expect tab.texts(css(".history li")) == ["Oslo → Cleo (Dunedin) Mar 1, 2027"]
  expect tab.is_visible("Now with Cleo (Dunedin)")
}

test "inches typed as centimeters are questioned, and can be given as inches" {
  tab = open_at("/family/1")
  measure(tab, "38")
  expect tab.is_visible("Is Ada really 38 cm?")
  tab.click("Cancel")
  expect tab.count(css(".heights li")) == 0

  tab.type("Unit", "inches")
  tab.click("Record")
  expect tab.texts(css(".heights li")) == ["96.5 cm on Mar 1, 2027"]
  expect tab.is_visible("Recorded. The plan is unchanged.")
  tab.click("Remove the height from Mar 1, 2027")
  expect tab.count(css(".heights li")) == 0
}

test "a height that can't be right is refused, with the reason" {
  tab = open_at("/family/1")
  for (height, on, problem) in [
    ("", "2027-03-01", "Give a height from 20 to 220 cm, or 8 to 86 inches."),
    ("960", "2027-03-01", "Give a height from 20 to 220 cm, or 8 to 86 inches."),
    ("96", "", "Give the date of the measurement."),
    ("96", "2027-03-02", "A measurement can’t be from the future."),
    ("96", "2023-03-01", "That would put a measurement before the date of birth."),
  ] {
    measure(tab, height, on: on)
    expect tab.texts(css("form [role=alert]")) == [problem]
  }
}

test "a height is drawn in its size's band" {
  tab = open_at("/family/1")
  measure(tab, "101")
  dot = tab.bounding_box(css(".growth circle"))
  label = tab.bounding_box(css(".growth .size", text: "Size 104"))
  expect (dot.y + dot.height / 2.0 - label.y - label.height / 2.0).abs() < 3.0
  expect (dot.x - tab.bounding_box(css(".growth .now")).x).abs() < 12.0
}

test "moving south changes a child's winter" {
  tab = open_at("/family/2")
  tab.click("Edit")
  tab.type("Lives with", "Dunedin")
  tab.type("Snowsuit", "Welcome")
  tab.click("Save")
  expect lined_up(tab) == ["Red snowsuit May–Aug 2028"]
  expect tab.is_visible("Nothing that Ben needs is missing from the plan.")

  tab.click("Edit")
  tab.click("Remove")
  expect tab.texts(css(".kid-name")) == ["Cleo", "Ada"]
}

test "a child who wants no snowsuits isn't lined up for one, or said to lack it" {
  tab = open_at("/family/1")
  tab.click("Edit")
  tab.type("Snowsuit", "No thanks")
  tab.click("Save")
  expect lined_up(tab).is_empty() and tab.count(css(".lacks li")) == 0
  tab.click("Edit")
  expect tab.value("Snowsuit") == "unwanted"
}

test "what a gathering brings late is lacking until then" {
  var register = small_family()
  register.save_gathering(party(1, "2027-06-30", [oslo, dunedin]))
  tab = open_at("/family/3", register: register)
  expect tab.texts(css(".lacks li")) == ["Snowsuit, size 92, May 2027"]
  expect tab.texts(css(".lined-up .item-label"))
    == ["Red snowsuit May–Sep 2027, but it comes in Jun 2027"]
}

test "a height can be dated to an earlier day" {
  tab = open_at("/family/1")
  tab.type("Measured on", "2027-01-20")
  tab.type("Height", "95")
  tab.click("Record")
  expect tab.texts(css(".heights li")) == ["95 cm on Jan 20, 2027"]
}

test "a date of birth can't be moved past a height, and the form keeps what was typed"
    with Clock = clock_on("2027-01-09") {
  heights = [Height { on: day("2026-06-01"), millimeters: 950 }]
  tab = open_at("/family/1", register: cousins([Child { ..needing_nothing(ann()), heights }], []))
  saved = tab.stored(:local, "register")
  tab.click("Edit")
  tab.type("Name", "Annie")
  tab.type("Born or due", "2026-06-02")
  tab.click("Save")
  expect tab.texts(role(:alert)) == ["That would put a measurement before the date of birth."]
  expect tab.value("Name") == "Annie" and tab.stored(:local, "register") == saved
}
