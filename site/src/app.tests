import test_tabs { css, open_tab }

with test_tabs

test "a first visit shows the example family" {
  expect open_tab("/").count(css(".line .item-label")) == 19
}

test "an unknown address leads back to the plan" {
  tab = open_tab("/attic")
  tab.click("Back to the plan")
  expect tab.address() == "/"
}
