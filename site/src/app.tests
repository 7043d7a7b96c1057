import test_tabs { css, open_tab }

with test_tabs

test "a first visit shows the example family" {
  expect open_tab("/").count(css(".line .item-label")) == 19
}

test "an unknown address leads back to the plan" {
  tab = open_tab("/attic")
  tab.click("Back to the plan")
  expect tab.address() == "/"
}

const screens: List<Text> = [
  "/", "/gatherings", "/gatherings/1", "/clothes", "/clothes/1", "/clothes/clear-out", "/family",
  "/family/1", "/handovers",
]

test "every screen fits a phone" {
  set_time_limit(120s)
  tab = open_tab("/")
  tab.resize(360, 740)
  for address in screens {
    tab.visit(address)
    expect not tab.overflows_horizontally(css("html"))
  }
}

test "nothing that a person does at random breaks the page" {
  set_time_limit(120s)
  open_tab(screens[each(0..screens.size)]).run_random_steps(40)
}
