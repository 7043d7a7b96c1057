// Recording a height, and the date that it's saved under.
import random
import test_tabs { BrowserTab, css, open_tab, wait }
import time { Date }
import ../page_helpers {
  clock_on, open_at, pass_midnight, record_height, wait_before_opening, wait_until_nearly_midnight,
}
import ../rules/cousins { ann, cousins }
import ../rules/families { Few }
import ../rules/helpers { day, days_after }

with test_tabs
with Clock = clock_on("2027-01-09")

fn open_ann() -> BrowserTab { open_at("/family/1", register: cousins([ann()], [])) }

// The page hasn't looked at the clock since January 9.
fn open_overnight(typed_before: Str = "") -> BrowserTab {
  wait_until_nearly_midnight()
  tab = open_ann()
  if typed_before != "" { tab.type("Height", typed_before) }
  pass_midnight()
  expect tab.value("Measured on") == "2027-01-09"
  tab
}

fn heights(tab: BrowserTab) -> List<Text> { tab.texts(css(".heights li")) }

test "inches typed as centimeters are questioned, and can be given as inches" {
  tab = open_at("/family/1")
  record_height(tab, "38")
  expect tab.is_visible("Is Ada really 38 cm?")
  tab.click("Cancel")
  expect tab.count(css(".heights li")) == 0

  tab.type("Unit", "inches")
  tab.click("Record")
  expect heights(tab) == ["96.5 cm on Jan 9, 2027"]
  expect tab.is_visible("Recorded. The plan is unchanged.")
  tab.click("Remove the height from Jan 9, 2027")
  expect tab.count(css(".heights li")) == 0
}

test "a height that can't be right is refused, with the reason" {
  tab = open_at("/family/1")
  for (height, on, problem) in [
    ("", "2027-01-09", "Give a height from 20 to 220 cm, or 8 to 86 inches."),
    ("960", "2027-01-09", "Give a height from 20 to 220 cm, or 8 to 86 inches."),
    ("96", "", "Give the date of the measurement."),
    ("96", "2027-01-10", "A measurement can’t be from the future."),
    ("96", "2023-03-01", "That would put a measurement before the date of birth."),
  ] {
    tab.type("Height", height)
    tab.type("Measured on", on)
    tab.click("Record")
    expect tab.texts(css("form [role=alert]")) == [problem]
  }
}

test "a height can be dated to an earlier day" {
  tab = open_at("/family/1")
  tab.type("Measured on", "2026-11-20")
  record_height(tab, "95")
  expect heights(tab) == ["95 cm on Nov 20, 2026"]
}

test "once a height is recorded, the date goes back to today" {
  tab = open_ann()
  tab.type("Height", "95")
  tab.type("Measured on", "2026-06-01")
  if each(true, false) { tab.click("Record") } else { tab.press_in("Measured on", "enter") }
  expect tab.value("Measured on") == "2027-01-09"
  record_height(tab, "101")
  expect heights(tab) == ["101 cm on Jan 9, 2027", "95 cm on Jun 1, 2026"]
  record_height(tab, "102")
  expect heights(tab) == ["102 cm on Jan 9, 2027", "95 cm on Jun 1, 2026"]
}

test "a date that's picked on a page that was left open overnight is the one that's saved" {
  tab = open_overnight()
  tab.type("Measured on", "2027-01-08")
  record_height(tab, "100")
  expect heights(tab) == ["100 cm on Jan 8, 2027"] and tab.value("Measured on") == "2027-01-10"
}

test "a date that hasn't been touched follows the new day, whenever the height was typed" {
  is_typed_early = each(false, true)
  tab = open_overnight(typed_before: if is_typed_early { "100" } else { "" })
  if is_typed_early { tab.click("Record") } else { record_height(tab, "100") }
  expect heights(tab) == ["100 cm on Jan 10, 2027"]
}

test "a height on a page that was left open doesn't replace an earlier day's" {
  wait_until_nearly_midnight()
  tab = open_at("/family/1")
  record_height(tab, "96")

  // The shorter wait ends before the page next looks at the clock by itself.
  wait(each(3m, 1h))
  record_height(tab, "97")
  expect heights(tab) == ["97 cm on Jan 10, 2027", "96 cm on Jan 9, 2027"]
}

test "the date is brought up to date before its picker opens" {
  tab = open_overnight()
  tab.click("Measured on")
  expect tab.value("Measured on") == "2027-01-10"
}

test "a picked date stays through a refusal, a second thought and a night" {
  tab = open_ann()
  tab.type("Measured on", "2027-01-08")
  record_height(tab, "1000")
  expect tab.is_visible("Give a height from 20 to 220 cm, or 8 to 86 inches.")
  record_height(tab, "40")
  tab.click("Cancel")
  wait(24h)
  record_height(tab, "100")
  expect heights(tab) == ["100 cm on Jan 8, 2027"]
}

type DaysAgo = Int where -1 <= it <= 3
type Step = pick(DaysAgo) | clear_date | enter(Few) | mistype | press_record | midnight | hours_pass

// It keeps its own note of what was entered, and never reads the form.
fn expect_saved_as_entered(steps: List<Step>) {
  wait_before_opening(5m)  // The page then looks at the clock at five past, and not at midnight.
  tab = open_ann()
  var today = day("2027-01-09")
  var is_picked = false, picked: Date? = none, typed: Int? = none, saved = Map<Date, Int>()
  for step in steps + [Step.enter(0), :press_record] {
    match step {
      :pick(days_ago) => {
        date = days_after(today, -days_ago)
        (is_picked, picked) = (true, some(date))
        tab.type("Measured on", "{date}")
      }
      :clear_date => {
        (is_picked, picked) = (true, none)
        tab.type("Measured on", "")
      }
      :enter(more) => {
        typed = 100 + more
        tab.type("Height", "{100 + more}")
      }
      :mistype => {
        typed = none
        tab.type("Height", "1000")
      }
      :press_record => {
        tab.click("Record")
        on = if is_picked { picked } else { some(today) }
        if typed is some(centimeters) and on is some(date) and date <= today {
          saved[date] = centimeters
          (is_picked, typed) = (false, none)
        }
      }

      // The page looks at the clock every ten minutes, so it hasn't yet seen the new day.
      :midnight => {
        today = days_after(today, 1)
        wait(today.start_of_day() - Clock.now())
      }
      :hours_pass => wait(1h)
    }
  }

  dates = saved.keys().sorted().reversed()
  expect heights(tab) == dates.map(date => "{saved[date]} cm on Jan {date.day}, 2027")
}

fn drawn_steps(seed: Int) -> List<Step> {
  var dice = random.new(seed)
  List.filled_by(12, _ => match dice.below(11) {
    0 | 1 => Step.pick(DaysAgo(dice.below(5) - 1))
    2 => :clear_date
    3 | 4 => :enter(Few(dice.below(3)))
    5 => :mistype
    6 | 7 | 8 => :press_record
    9 => :midnight
    else => :hours_pass
  })
}

test "each height is saved under the date that was picked for it, or else the day when it's recorded" {
  set_time_limit(5m)
  expect_saved_as_entered(drawn_steps(each(0..30)))
}

test "a date that was cleared isn't filled in overnight" {
  expect_saved_as_entered([:clear_date, :midnight])
}
