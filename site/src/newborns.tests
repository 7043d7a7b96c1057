// What fits a baby at birth is kept for them, even if they've outgrown it by mid-month.
import test_tabs { BrowserTab, css }
import ./page_helpers { clock_on, come_back, lacking, open_at, record_height, stays, stays_in }
import ./rules/clothes { Item }
import ./rules/cousins { cousins, gift, needing, needing_nothing, place_of }
import ./rules/family { Child, ChildId, HouseholdId }
import ./rules/helpers { child, leeds, oslo }

with test_tabs
with Clock = clock_on("2027-01-09")

fn bo(born: Str) -> Child { needing(1, :sleepsuit, child(ChildId(1), "Bo", born, leeds)) }

fn sleepsuit(owner: HouseholdId = leeds) -> Item { gift(1, "Sleepsuit", :sleepsuit, 50, owner) }

// The lists that offer it for giving away.
fn offered_on(tab: BrowserTab, household: Str = "Leeds") -> List<Text> {
  var lists = List<Text>()
  tab.visit("/")
  if tab.count(css(".errands .move"), showing: "free to give away") > 0 { lists.push("To do now") }
  tab.visit("/clothes/clear-out")
  tab.type("Household", household)
  if tab.count(css(".surplus li")) > 0 { lists.push("Clear out") }
  lists
}

const both: List<Text> = ["To do now", "Clear out"]

test "a baby who's due has a turn in size 50, and lacks only the next sizes" {
  tab = open_at("/clothes/1", register: cousins([bo("2027-03-10")], [sleepsuit()]))
  expect tab.texts(css(".stops li"))[1..] == ["Bo Mar 2027", "Free to give away after Mar 2027"]
  expect tab.texts(css(".fit .who")) == ["Bo Fits Mar 2027"]
  expect offered_on(tab).is_empty()
  tab.visit("/family/1")
  expect lacking(tab) == ["Sleepsuit, sizes 56–74, Apr–Dec 2027"]
}

test "the turn has each month that has one of the first seven days" {
  (due, months) = each(
    ("2027-03-01", "Mar 2027"),
    ("2027-03-25", "Mar 2027"),
    ("2027-03-26", "Mar–Apr 2027"),
    ("2027-03-31", "Mar–Apr 2027"),
    ("2027-02-22", "Feb 2027"),
    ("2027-02-23", "Feb–Mar 2027"),
    ("2027-12-26", "Dec 2027–Jan 2028"),
  )
  expect stays(open_at("/clothes/1", register: cousins([bo(due)], [sleepsuit()])))
    == ["Bo {months}"]
}

test "in another house it's kept with no turn, and can be promised, until the baby is skipped" {
  tab = open_at("/", register: cousins([bo("2027-03-10")], [sleepsuit(owner: oslo)]))
  expect stays_in(tab, 1).is_empty() and offered_on(tab, household: "Oslo").is_empty()
  tab.visit("/family/1")
  expect lacking(tab) == ["Sleepsuit, sizes 56–74, Mar–Dec 2027"]

  tab.visit("/clothes/1")
  tab.click("Promise it to Bo")
  expect stays_in(tab, 1) == ["Bo Mar 2027 Promised"]
  tab.click("Skip Bo")
  expect offered_on(tab, household: "Oslo") == both
}

test "it isn't kept for a baby whose parents want no sleepsuits" {
  baby = Child { ..needing_nothing(bo("2027-03-10")), unwanted: [:sleepsuit] }
  expect offered_on(open_at("/", register: cousins([baby], [sleepsuit()]))) == both
}

test "a snowsuit is kept only if one of those months is in the baby's winter" {
  (due, is_kept) = each(("2027-03-10", true), ("2027-10-25", false), ("2027-10-26", true))
  tab = open_at("/", register: cousins([bo(due)], [gift(1, "Snowsuit", :snowsuit, 50, oslo)]))
  expect offered_on(tab, household: "Oslo") == if is_kept { [] } else { both }
}

// Bo is recorded as having the sleepsuit, and is measured today.
fn measure_bo(born: Str, centimeters: Str) -> BrowserTab {
  baby = needing_nothing(bo(born))
  worn = Item { ..sleepsuit(), first_place: place_of(baby) }
  tab = open_at("/family/1", register: cousins([baby], [worn]))
  record_height(tab, centimeters)
  expect tab.count(css(".heights li")) == 1
  tab
}

test "what a day-old baby is wearing is kept until the month is over" {
  tab = measure_bo("2027-01-08", "49.5")
  expect stays_in(tab, 1) == ["Bo Jan 2027"] and offered_on(tab).is_empty()
  expect offered_on(come_back(tab, "2027-02-01", "/")) == both
}

test "size 50 isn't kept for a baby who was born too long for it" {
  tab = measure_bo("2027-01-08", "54")
  expect stays_in(tab, 1).is_empty() and offered_on(tab) == both
}

test "a baby who's born on a month's last day has it for the next" {
  with Clock = clock_on("2027-04-01") {
    tab = measure_bo("2027-03-31", "49.5")
    expect stays_in(tab, 1) == ["Bo Apr 2027"] and offered_on(tab).is_empty()
  }
}
