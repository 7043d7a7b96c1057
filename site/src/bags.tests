// Follows a gathering's bags through the days on which they're checked off.
import test_tabs { BrowserTab, css, open_tab }
import ./page_helpers {
  bag_lines, clock_on, come_back, errands, handover_log, open_at, record_height, stays,
}
import ./rules/checklists { Checklist, Line }
import ./rules/clothes { Item, ItemId, Place }
import ./rules/cousins { ann, ben, cousins, gift, meal, needing, needing_nothing, place_of, york }
import ./rules/family { GatheringId }
import ./rules/helpers { day, leeds, month, oslo }
import ./rules/months { Span }
import ./rules/promises { promise }
import ./rules/register { Register }

with test_tabs

const blue_line = "Blue for Ben, Nov 2027–Mar 2028"
const green_line = "Green for Ben, Nov 2027–Mar 2028"
const redrawn_line = "Green for Ann, Nov 2027–Mar 2028"

// Ben needs Green, and Blue is a spare. Once he has Blue, a fresh plan would make Green the spare,
// and send it to Ann, who's its owner's child.
fn two_sweaters_for_ben() -> Register {
  cousins(
    [ann(born: "2024-03-01", home: york), needing(1, :sweater, ben(born: "2024-02-01"))],
    [
      Item { ..gift(3, "Green", :sweater, 104, york), first_place: Place { household: leeds } },
      gift(2, "Blue", :sweater, 104, leeds),
    ],
    lunch: "2027-10-16",
  )
}

test "checking off one sweater leaves the other's line as it was"
    with Clock = clock_on("2027-10-16") {
  tab = open_at("/gatherings/1", register: two_sweaters_for_ben())
  expect bag_lines(tab) == [green_line, blue_line]
  tab.click("Check off Blue")
  tab.reload()
  expect bag_lines(tab) == [green_line]
  tab.visit("/clothes/3")
  expect tab.texts(css(".stops li"))[..3]
    == ["Now with Leeds", "To Oslo at Lunch, Oct 16, 2027", "Ben Nov 2027–Mar 2028"]

  tab.visit("/gatherings/1")
  tab.click("Check off Green")
  expect tab.texts(css(".handed li")) == ["Blue Leeds → Ben (Oslo)", "Green Leeds → Ben (Oslo)"]
  expect bag_lines(tab).is_empty()
}

// Green is in Ben's house, and he needs it until he has Blue.
fn one_sweater_for_ben() -> Register {
  var register = two_sweaters_for_ben()
  register.save_item(Item { ..register.items[ItemId(3)], first_place: Place { household: oslo } })
  register
}

const green_errand = "Green With Oslo, for Ann, Nov 2027–Mar 2028"

test "checking off a line adds no other" with Clock = clock_on("2027-10-16") {
  tab = open_at("/gatherings/1", register: one_sweater_for_ben())
  expect bag_lines(tab) == [blue_line]
  tab.click("Check off Blue")
  expect bag_lines(tab).is_empty()
  tab.click("Plan")
  expect errands(tab) == [green_errand]
}

test "a spare counts toward the child's number once its line is held"
    with Clock = clock_on("2027-10-16") {
  tab = open_at("/", register: one_sweater_for_ben())
  expect errands(tab).is_empty()
  next_day = come_back(tab, "2027-10-17", "/")
  expect errands(next_day) == [green_errand]
  next_day.visit("/gatherings/1")
  expect bag_lines(next_day) == [blue_line]
}

fn loan_worn_until_march() -> Register {
  loan = Item {
    ..gift(1, "Snowsuit", :snowsuit, 104, york),
    terms: :loan(none),
    first_place: place_of(ann()),
  }

  cousins([ann()], [loan], lunch: "2027-03-30")
}

test "the turn of the month adds no line" with Clock = clock_on("2027-03-30") {
  tab = open_at("/gatherings/1", register: loan_worn_until_march())
  expect bag_lines(tab).is_empty()
  later = come_back(tab, "2027-04-01", "/gatherings/1")
  expect bag_lines(later).is_empty() and later.count(css(".bag")) == 3
  later.click("Plan")
  expect errands(later) == ["Snowsuit With Leeds, back to York"]
}

test "no screen sends a listed sweater elsewhere" with Clock = clock_on("2027-10-16") {
  var register = two_sweaters_for_ben()
  register.save_gathering(meal(2, "Supper", "2027-10-23"))
  tab = open_at("/gatherings/1", register: register)
  tab.click("Check off Blue")
  expect tab.texts(css(".outlook")) == [
    "Ben Lacks nothing. Goes home with Green Size 104",
    "Ann Snowsuit, size 104, Nov 2027–Mar 2028",
  ]

  tab.visit("/gatherings/2")
  expect bag_lines(tab).is_empty()
  tab.click("Plan")
  expect errands(tab).is_empty() and tab.texts(css(".count")) == ["1 thing to bring"]
  tab.visit("/clothes/3")
  tab.click("Record a handover")
  tab.click("Record")
  expect tab.texts(css(".history li")) == ["Leeds → Ben (Oslo) Oct 16, 2027"]
}

test "Undo puts a line back, and Redo leaves the other as it was"
    with Clock = clock_on("2027-10-16") {
  tab = open_at("/gatherings/1", register: two_sweaters_for_ben())
  for name in ["Blue", "Green"] { tab.click("Check off {name}") }
  tab.click("Undo")
  expect bag_lines(tab) == [green_line]
  tab.click("Undo")
  expect bag_lines(tab) == [green_line, blue_line]
  tab.click("Redo")
  expect bag_lines(tab) == [green_line]
}

test "two tabs that check off a line each record just those two"
    with Clock = clock_on("2027-10-16") {
  first = open_at("/gatherings/1", register: two_sweaters_for_ben())
  second = open_tab("/gatherings/1")
  first.click("Check off Blue")
  second.click("Check off Green")
  for tab in [first, second] {
    expect tab.texts(css(".handed li")) == ["Blue Leeds → Ben (Oslo)", "Green Leeds → Ben (Oslo)"]
    expect bag_lines(tab).is_empty()
  }
}

test "before the day, the lines follow the plan" with Clock = clock_on("2027-10-15") {
  tab = open_at("/gatherings/1", register: two_sweaters_for_ben())
  tab.click("Check off Blue")
  expect bag_lines(tab) == [redrawn_line]
}

test "a new height redraws the lines, and saving an unchanged form doesn't"
    with Clock = clock_on("2027-10-16") {
  tab = open_at("/gatherings/1", register: two_sweaters_for_ben())
  tab.click("Check off Blue")
  tab.visit("/clothes/3")
  tab.click("Edit")
  tab.click("Save")
  tab.visit("/gatherings/1")
  expect bag_lines(tab) == [green_line]

  tab.visit("/family/1")
  record_height(tab, "96")
  tab.visit("/gatherings/1")
  expect bag_lines(tab) == [redrawn_line]
}

test "a further trip goes by a later gathering" with Clock = clock_on("2027-10-16") {
  var register = one_sweater_for_ben()
  register.save_gathering(meal(2, "Supper", "2027-10-23"))
  tab = open_at("/gatherings/1", register: register)
  tab.click("Check off Blue")
  expect bag_lines(tab).is_empty()
  tab.visit("/gatherings/2")
  expect bag_lines(tab) == [redrawn_line]
}

// Ann's turn is over on April 1, but the snowsuit was brought for her.
test "the turn of the month drops no line, and the lacks move on"
    with Clock = clock_on("2027-03-31") {
  var register = cousins([ann()], [gift(1, "Snowsuit", :snowsuit, 104, york)], lunch: "2027-03-31")
  promise(edit register, ItemId(1), ann().id, day("2027-03-01"))
  tab = come_back(open_at("/", register: register), "2027-04-01", "/")
  expect not errands(tab).any(line => line.contains("give away"))
  tab.visit("/gatherings/1")
  expect bag_lines(tab) == ["Snowsuit for Ann, Mar 2027"]
  expect tab.is_visible("For Apr 2027–Mar 2028, if everything reaches them as planned.")
  tab.click("Check off Snowsuit")
  expect tab.texts(css(".handed li")) == ["Snowsuit York → Ann (Leeds)"]
}

// The bag still has Ann's March, which a promise that redraws it can't be asked to leave her.
test "a promised line whose month is over stops no other promise"
    with Clock = clock_on("2027-04-01") {
  var register = cousins(
    [ann()],
    [gift(1, "Snowsuit", :snowsuit, 104, york), gift(2, "Top", :top, 104, leeds)],
    lunch: "2027-03-31",
  )
  promise(edit register, ItemId(1), ann().id, day("2027-03-01"))
  tab = open_at("/clothes/2", register: register)
  tab.click("Promise it to Ann")
  expect stays(tab) == ["Ann Apr–Jul 2027 Promised"]
}

test "a turn that outlasts its held line is one turn, and the line stays as it was"
    with Clock = clock_on("2027-01-09") {
  var register = cousins([ann()], [gift(1, "Top", :top, 104, york)], lunch: "2027-01-09")
  months = Span { first: month("2027-01"), last: month("2027-04") }
  held = [Line { item: ItemId(1), to: place_of(ann()), months }]
  register.hold_lists(Map.of_pairs([
    (GatheringId(1), Checklist { drawn_on: day("2027-01-09"), lines: held }),
  ]))
  tab = open_at("/gatherings/1", register: register)
  expect bag_lines(tab) == ["Top for Ann, Jan–Apr 2027"]
  tab.visit("/clothes/1")
  expect tab.texts(css(".stops li"))[1..]
    == ["To Leeds at Lunch, Jan 9, 2027", "Ann Jan–Jul 2027", "Free to give away after Jul 2027"]
}

test "a new number redraws the lines" with Clock = clock_on("2027-10-16") {
  tab = open_at("/gatherings/1", register: two_sweaters_for_ben())
  tab.click("Check off Blue")
  for (number, line) in [("2", green_line), ("1", redrawn_line)] {
    tab.visit("/family/2")
    tab.click("Edit")
    tab.type("Sweater: number needed", number)
    tab.click("Save")
    tab.visit("/gatherings/1")
    expect bag_lines(tab) == [line]
  }
}

test "checking off an errand redraws the lines, and Undo holds them again"
    with Clock = clock_on("2027-10-16") {
  var register = two_sweaters_for_ben()
  register.save_item(gift(1, "Vest", :top, 62, leeds))
  tab = open_at("/gatherings/1", register: register)
  tab.click("Check off Blue")
  expect bag_lines(tab) == [green_line]
  tab.click("Plan")
  tab.click("Check off Vest")
  tab.click("Lists for Lunch")
  expect bag_lines(tab) == [redrawn_line]
  tab.click("Undo")
  expect bag_lines(tab) == [green_line]
}

test "removing a gathering leaves its handovers, and Undo brings back the lines that were left"
    with Clock = clock_on("2027-01-09") {
  items = [gift(1, "Coat", :coat, 104, york), gift(2, "Snowsuit", :snowsuit, 104, york)]
  register = cousins([needing_nothing(ann())], items, lunch: "2027-01-09")
  tab = open_at("/gatherings/1", register: register)
  tab.click("Check off Coat")
  tab.click("Edit")
  tab.click("Remove")
  expect tab.address() == "/gatherings" and tab.is_visible("Removed Lunch.")
  old_address = open_tab("/gatherings/1")
  expect old_address.is_visible("No such gathering")
  expect handover_log(tab) == ["Coat York Ann (Leeds) Jan 9, 2027"]
  tab.click("Plan")
  expect errands(tab) == ["Snowsuit With York, for Ann, Jan–Mar 2027"]

  tab.click("Undo")
  tab.click("Lists for Lunch")
  expect bag_lines(tab) == ["Snowsuit for Ann, Jan–Mar 2027"]
}
