import test_tabs { css }
import ../page_helpers { family_with_party, handover_log, open_at }

test "the log has the newest handover first, and keeps one whose item is removed" with test_tabs {
  tab = open_at("/gatherings/1", register: family_with_party())
  tab.click("Check off Gown")
  tab.click("Plan")
  tab.click("Check off Sleepsuit")
  tab.visit("/clothes/2")
  tab.click("Edit")
  tab.click("Remove")
  expect handover_log(tab)
    == ["Sleepsuit Leeds Given away Mar 1, 2027", "Gown Leeds Oslo Mar 1, 2027"]
}
