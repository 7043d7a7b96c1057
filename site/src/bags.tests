// Follows a gathering's bags through the days on which they're checked off.
import test_tabs { BrowserTab, css }
import ./page_helpers { clock_on, come_back, open_at }
import ./rules/clothes { Item }
import ./rules/cousins { ann, ben, cousins, gift, meal, place_of, york }
import ./rules/family { Child }
import ./rules/helpers { leeds }
import ./rules/register { Register }

with test_tabs

fn lines(tab: BrowserTab) -> List<Text> { tab.texts(css(".bag .item-label")) }

fn errands(tab: BrowserTab) -> List<Text> { tab.texts(css(".errands .item-label")) }

const blue_line = "Blue for Ben, Nov–Dec 2027"
const green_line = "Green for Ben, Jan–Mar 2028"

// Once Ben has Blue, a fresh plan would leave it with him all winter and send Green to Ann.
fn two_coats_for_ben() -> Register {
  cousins(
    [ann(born: "2024-10-01", home: york), ben(born: "2024-10-01")].map(child => Child {
      ..child,
      needs: [:coat],
    }),
    [
      gift(1, "Red", :coat, 98, york),
      gift(2, "Blue", :coat, 104, leeds),
      gift(3, "Green", :coat, 104, leeds),
    ],
    lunch: "2027-10-16",
  )
}

test "checking off one coat leaves the other's line as it was" with Clock = clock_on("2027-10-16") {
  tab = open_at("/gatherings/1", register: two_coats_for_ben())
  expect lines(tab) == [blue_line, green_line]
  tab.click("Check off Blue")
  tab.reload()
  expect lines(tab) == [green_line]
  tab.visit("/clothes/3")
  expect tab.texts(css(".stops li"))[..3]
    == ["Now with Leeds", "To Oslo at Lunch, Oct 16, 2027", "Ben Jan–Mar 2028"]

  tab.visit("/gatherings/1")
  tab.click("Check off Green")
  expect tab.texts(css(".handed li")) == ["Blue Leeds → Ben (Oslo)", "Green Leeds → Ben (Oslo)"]
  expect lines(tab).is_empty()
}

// Ann keeps Red until she has been handed Blue, and then it's spare.
fn one_coat_for_ann() -> Register {
  cousins(
    [ann(born: "2024-03-01"), ben(born: "2023-09-01", home: york)],
    [gift(1, "Red", :coat, 110, leeds), gift(2, "Blue", :coat, 104, york)],
    lunch: "2027-10-16",
  )
}

test "checking off a line adds no other" with Clock = clock_on("2027-10-16") {
  tab = open_at("/gatherings/1", register: one_coat_for_ann())
  expect lines(tab) == ["Blue for Ann, Nov–Dec 2027"]
  tab.click("Check off Blue")
  expect lines(tab).is_empty()
  tab.click("Plan")
  expect errands(tab) == ["Red With Leeds, for Ben, Nov 2027–Mar 2028"]
}

fn loan_worn_until_march() -> Register {
  loan = Item {
    ..gift(1, "Snowsuit", :snowsuit, 104, york),
    terms: :loan(none),
    first_place: place_of(ann()),
  }

  cousins([ann()], [loan], lunch: "2027-03-30")
}

test "the turn of the month adds no line" with Clock = clock_on("2027-03-30") {
  tab = open_at("/gatherings/1", register: loan_worn_until_march())
  expect lines(tab).is_empty()
  later = come_back(tab, "2027-04-01", "/gatherings/1")
  expect lines(later).is_empty() and later.count(css(".bag")) == 3
  later.click("Plan")
  expect errands(later) == ["Snowsuit With Leeds, back to York"]
}
