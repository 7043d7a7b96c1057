// Follows the example in README.md, step by step.
import test_tabs { BrowserTab, open_tab }
import time { Date }
import ./page_helpers { bag_lines, clock_on, handover_log }
import ./rules/helpers { day, months_after }
import ./rules/months { Span, month_of }
import ./words

with test_tabs

fn enter_the_example(born: Date, lunch: Date) -> BrowserTab {
  tab = open_tab("/")
  tab.click("Start your own")
  tab.click("Family")
  for name in ["Leeds", "York"] {
    tab.click("Add a household")
    tab.type("Name", name)
    tab.click("Save")
  }

  tab.click("Add a child to Leeds")
  tab.type("Name", "Ann")
  tab.type("Born or due", "{born}")
  tab.click("Save")

  tab.click("Clothes")
  tab.click("Add an item")
  tab.type("Name", "Tee")
  tab.click("Top")
  tab.type("Size", "104 (3–4 years)")
  tab.type("Owner", "York")
  tab.click("Save")

  tab.click("Gatherings")
  tab.click("Add a gathering")
  tab.type("Name", "Lunch")
  tab.type("Date", "{lunch}")
  tab.click("Save")
  tab
}

test "the example runs as shown" with Clock = clock_on("2027-01-09") {
  tab = enter_the_example(day("2023-06-01"), day("2027-01-09"))
  tab.click("Copy for the chat")
  expect tab.copied() == """
    Hand-me-downs for Lunch, Jan 9, 2027

    York, please bring:
    • Tee (104), for Ann, Jan–Jul 2027

    Ann will still lack:
    • Winter coat, size 104, Jan–Mar 2027
    • Raincoat, size 104, Mar–May 2027
    • Swimsuit, size 110, May–Sep 2027
    • Raincoat, size 110, Sep–Nov 2027
    • Winter coat, size 110, Nov–Dec 2027
    """

  tab.click("Check off Tee")
  expect bag_lines(tab).is_empty() and handover_log(tab) == ["Tee York Ann (Leeds) Jan 9, 2027"]
}

test "in any other month, a child who's three years and seven months old gets seven months" {
  today = months_after(day("2027-01-31"), each(1..=12))
  with Clock = clock_on("{today}") {
    tab = enter_the_example(months_after(today.with_day(1), -(3 * 12 + 7)), today)
    turn = Span { first: month_of(today), last: month_of(today) + 6 }
    expect bag_lines(tab) == ["Tee for Ann, {words.span(turn)}"]
  }
}

test "by July she has too little time left in it for it to be brought" {
  (today, lines) = each(("2027-06-30", 1), ("2027-07-01", 0))
  with Clock = clock_on(today) {
    expect bag_lines(enter_the_example(day("2023-06-01"), day(today))).size == lines
  }
}
