import test_tabs { BrowserTab, css }
import ../page_helpers { open_at, stays }
import ../rules/family { ChildId, Household, HouseholdId }
import ../rules/helpers { child, oslo, small_family }

with test_tabs

test "the chart says when each child fits, and nothing is promised out of season" {
  var register = small_family()
  register.save_household(Household { id: HouseholdId(4), name: "Manila", climate: :tropical })
  register.save_child(child(ChildId(4), "Dan", "2026-01-15", HouseholdId(4)))
  tab = open_at("/clothes/1", register: register)
  expect tab.texts(css(".who")) == [
    "Ada Fits Mar–May 2027",
    "Cleo Fits Mar 2027–Feb 2028",
    "Bob Fits Sep 2027–Aug 2028",
    "Dan Fits Jun 2028–May 2029, never in season",
  ]
  expect tab.is_disabled("Promise it to Dan") and tab.is_enabled("Promise it to Bob")
  expect tab.count(css(".track .seasonal")) == 3 and tab.count(css(".track .granted")) == 3
}

test "one winter can't be promised to two children" {
  var register = small_family()
  register.save_child(child(ChildId(4), "Dan", "2025-03-15", oslo))
  tab = open_at("/clothes/1", register: register)
  expect stays(tab).last() == "Dan Nov 2027–Mar 2028"
  tab.click("Promise it to Bob")
  expect stays(tab).last() == "Bob Nov 2027–Mar 2028 Promised"

  tab.click("Promise it to Dan")
  expect tab.is_visible("Another child is wearing it then, or has been promised it.")
  expect tab.attribute("Promise it to Dan", "aria-pressed") == "false"

  tab.click("Promise it to Bob")
  expect stays(tab).last() == "Dan Nov 2027–Mar 2028"
}

test "a child who's skipped leaves the line, until that's taken back" {
  tab = open_at("/clothes/1")
  tab.click("Skip Cleo")
  expect stays(tab) == ["Ada Mar 2027", "Bob Nov 2027–Mar 2028"]
  expect tab.is_visible("Fits Mar 2027–Feb 2028, but doesn’t want it")
  tab.click("Skip Cleo")
  expect stays(tab).size == 3
}

test "each child's bars cover the months that they fit, and those of their turn" {
  tab = open_at("/clothes/1")
  track = tab.bounding_boxes(css(".track"))[0]

  // The track has the 24 months from March 2027.
  for (bars, expected) in [
    (".sized", [(0, 3), (0, 12), (6, 12)]),
    (".granted", [(0, 1), (2, 5), (8, 5)]),
  ] {
    expect tab.bounding_boxes(css(".track {bars}")).map(
      bar => (
        ((bar.x - track.x) * 24.0 / track.width).round().to_int_clamped(0, 24),
        (bar.width * 24.0 / track.width).round().to_int_clamped(0, 24),
      )
    ) == expected
  }
}

test "a Promise button says Promised while it's lit" {
  tab = open_at("/clothes/1")
  buttons = css(".answers button:first-child")
  tab.click("Promise it to Cleo")
  expect tab.texts(buttons) == ["Promise", "Promised", "Promise"]
  tab.click("Promise it to Cleo")
  expect tab.texts(buttons) == ["Promise", "Promise", "Promise"]
}
