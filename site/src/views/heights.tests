import test_tabs { BrowserTab, css, open_tab, wait }
import ../page_helpers { clock_on, open_at }
import ../rules/cousins { ann, cousins }

with test_tabs
with Clock = clock_on("2027-01-09")

fn open_ann() -> BrowserTab { open_at("/family/1", register: cousins([ann()], [])) }

// The page hasn't looked at the clock since January 9.
fn open_overnight(typed_before: Str = "") -> BrowserTab {
  open_ann().close()
  wait(14h + 58m)  // It's two minutes to midnight.
  tab = open_tab("/family/1")
  if typed_before != "" { tab.type("Height", typed_before) }
  wait(3m)
  expect tab.value("Measured on") == "2027-01-09"
  tab
}

fn record(tab: BrowserTab, centimeters: Str) {
  tab.type("Height", centimeters)
  tab.click("Record")
}

fn heights(tab: BrowserTab) -> List<Text> { tab.texts(css(".heights li")) }

test "once a height is recorded, the date goes back to today" {
  tab = open_ann()
  tab.type("Height", "95")
  tab.type("Measured on", "2026-06-01")
  if each(true, false) { tab.click("Record") } else { tab.press_in("Measured on", "enter") }
  expect tab.value("Measured on") == "2027-01-09"
  record(tab, "101")
  expect heights(tab) == ["101 cm on Jan 9, 2027", "95 cm on Jun 1, 2026"]
  record(tab, "102")
  expect heights(tab) == ["102 cm on Jan 9, 2027", "95 cm on Jun 1, 2026"]
}

test "a date that's picked on a page that was left open overnight is the one that's saved" {
  tab = open_overnight()
  tab.type("Measured on", "2027-01-08")
  record(tab, "100")
  expect heights(tab) == ["100 cm on Jan 8, 2027"] and tab.value("Measured on") == "2027-01-10"
}

test "a date that hasn't been touched follows the new day, whenever the height was typed" {
  is_typed_early = each(false, true)
  tab = open_overnight(typed_before: if is_typed_early { "100" } else { "" })
  if is_typed_early { tab.click("Record") } else { record(tab, "100") }
  expect heights(tab) == ["100 cm on Jan 10, 2027"]
}

test "a picked date stays through a refusal, a second thought and a night" {
  tab = open_ann()
  tab.type("Measured on", "2027-01-08")
  record(tab, "1000")
  expect tab.is_visible("Give a height from 20 to 220 cm, or 8 to 86 inches.")
  record(tab, "40")
  tab.click("Cancel")
  wait(24h)
  record(tab, "100")
  expect heights(tab) == ["100 cm on Jan 8, 2027"]
}
