// Who gets what, by how many each child needs.
import test_tabs { BrowserTab, css }
import ./page_helpers { clock_on, come_back, errands, lacking, lined_up, open_at, stays_in }
import ./rules/clothes { Item, Place }
import ./rules/cousins { ann, ben, cousins, gift, needing, needing_nothing, place_of, york }
import ./rules/family { Child, ChildId }
import ./rules/helpers { leeds, oslo }

with test_tabs
with Clock = clock_on("2027-01-09")

// Returns what's lined up for a child, and what they lack.
fn outlook(tab: BrowserTab, child: Child) -> (List<Text>, List<Text>) {
  tab.visit("/family/{Int(child.id)}")
  (lined_up(tab), lacking(tab))
}

fn leeds_snowsuit() -> Item { gift(1, "Snowsuit", :snowsuit, 104, leeds) }

fn open_snowsuit(item: Item) -> BrowserTab {
  open_at("/clothes/1", register: cousins([needing_nothing(ann()), ben()], [item]))
}

test "a snowsuit goes to the cousin who needs it, and not where it's only welcome" {
  expect stays_in(open_snowsuit(leeds_snowsuit()), 1) == ["Ben Jan–Mar 2027"]
}

type Right = loan | has_it | promise

test "a lender's child, the child who has it and a promise all come before need" {
  right = each(Right.loan, :has_it, :promise)
  tab = open_snowsuit(match right {
    :loan => Item { ..leeds_snowsuit(), terms: :loan(none) }
    :has_it => Item { ..leeds_snowsuit(), first_place: place_of(ann()) }
    :promise => leeds_snowsuit()
  })

  if right is :promise { tab.click("Promise it to Ann") }
  expect outlook(tab, ann()).0 == ["Snowsuit Jan–Mar 2027"]
  expect outlook(tab, ben()).1.first() == "Snowsuit, size 104, Jan–Mar 2027"
}

// Her id is lower than her twin's, as a random one may be.
fn bea() -> Child { Child { ..ann(), id: ChildId(0), name: "Bea" } }

fn add_woollies(how_many: Int) -> BrowserTab {
  twins = [ann(), bea()].map(twin => needing(2, :sweater, twin))
  tab = open_at("/clothes", register: cousins(twins, []))
  tab.click("Add an item")
  tab.type("Name", "Woolly")
  tab.type("How many", "{how_many}")
  tab.click("Sweater")
  tab.type("Size", "104 (3–4 years)")
  tab.type("Owner", "Leeds")
  tab.click("Save")
  tab
}

fn woollies(numbers: [Int]) -> List<Text> { numbers.map(it => "Woolly {it} Jan–Mar 2027") }

const next_winter = "Sweater ×2, size 110, Nov–Dec 2027"

test "twins share four sweaters, or three, and a fifth is a spare" {
  how_many = each(3, 4, 5)
  tab = add_woollies(how_many)
  (anns, ann_lacks) = outlook(tab, ann())
  expect anns == if how_many == 5 { woollies([1, 3, 5]) } else { woollies([1, 3]) }
  expect ann_lacks == [next_winter]
  (beas, bea_lacks) = outlook(tab, bea())
  if how_many == 3 {
    expect beas == woollies([2]) and bea_lacks == ["Sweater, size 104, Jan–Mar 2027", next_winter]
  } else {
    expect beas == woollies([2, 4]) and bea_lacks == [next_winter]
  }
}

test "one Undo removes all four sweaters" {
  tab = add_woollies(4)
  expect tab.count(css(".item-name")) == 4
  tab.click("Undo")
  expect tab.count(css(".item-name")) == 0
}

fn open_tops(second_is_with: Place) -> BrowserTab {
  tops = [
    gift(1, "First", :top, 104, leeds),
    Item { ..gift(2, "Second", :top, 104, leeds), first_place: second_is_with },
  ]
  open_at("/", register: cousins([needing(3, :top, ann()), needing(1, :top, ben())], tops))
}

test "everybody's first top comes before anybody's second" {
  tab = open_tops(Place { household: leeds })
  expect stays_in(tab, 1) == ["Ann Jan–Jul 2027"] and stays_in(tab, 2) == ["Ben Jan–Aug 2027"]
  expect outlook(tab, ann()).1
    == ["Top ×2, size 104, Jan–Jul 2027", "Top ×3, size 110, Aug–Dec 2027"]
  expect outlook(tab, ben()).1 == ["Top, size 110, Sep–Dec 2027"]
}

test "a top that a child has counts toward her number" {
  tab = open_tops(place_of(ann()))
  expect stays_in(tab, 1) == ["Ben Jan–Aug 2027"] and stays_in(tab, 2) == ["Ann Jan–Jul 2027"]
}

test "the longest stretch in any coat goes first" with Clock = clock_on("2027-10-16") {
  children = [ann(born: "2024-03-01"), ben(born: "2023-09-01", home: york)]
  coats = [gift(1, "Red", :coat, 110, leeds), gift(2, "Blue", :coat, 104, york)]
  tab = open_at("/", register: cousins(children.map(it => needing(1, :coat, it)), coats))
  expect stays_in(tab, 1) == ["Ben Nov 2027–Mar 2028", "Ann Nov 2028–Mar 2029"]
  expect stays_in(tab, 2) == ["Ann Nov 2027–Mar 2028"]
  for child in children { expect outlook(tab, child).1.is_empty() }
}

test "two coats are enough for a child who needs two, and the third is kept" {
  coats = List.filled_by(3, at => gift(at + 1, "Coat {at + 1}", :coat, 104, leeds))
  tab = open_at("/", register: cousins([needing(2, :coat, ann())], coats))
  expect tab.texts(css(".after")) == ["Then give away", "Then give away", "Keep as a spare"]
  expect tab.is_visible("Nothing has to be sent, returned or given away.")
  expect outlook(tab, ann()).0 == ["Coat 1 Jan–Mar 2027", "Coat 2 Jan–Mar 2027"]
}

fn young_ben() -> Child { needing(1, :top, ben(born: "2024-02-01")) }

// Ben has a top until May, and the next size up is in York.
fn open_next_top(children: [Child], lunch: Str? = none) -> BrowserTab {
  tops = [
    Item { ..gift(1, "Small", :top, 98, oslo), first_place: place_of(young_ben()) },
    Item { ..gift(2, "Big", :top, 104, leeds), first_place: Place { household: york } },
  ]
  open_at("/", register: cousins(children, tops, lunch: lunch))
}

test "a spare runs up to a cousin's need" {
  tab = open_next_top([needing_nothing(ann()), young_ben()])
  expect stays_in(tab, 1) == ["Ben Jan–May 2027"]
  expect stays_in(tab, 2) == ["Ann Jan–Apr 2027", "Ben Jun 2027–Mar 2028"]
  expect outlook(tab, young_ben()).1.is_empty()
}

test "a spare that runs up to the child's own need is one turn, on every screen" {
  tab = open_next_top([young_ben()])
  expect tab.count(css(".turn")) == 2
  expect errands(tab) == ["Big With York, for Ben, Mar 2027–Mar 2028"]
  expect stays_in(tab, 2) == ["Ben Mar 2027–Mar 2028"]
  expect outlook(tab, young_ben()).0 == ["Small Jan–May 2027", "Big Mar 2027–Mar 2028"]
  tab.visit("/clothes")
  expect tab.is_visible("Ben, Mar 2027–Mar 2028")
}

test "a spare that's checked off for the spring doesn't cost a cousin the summer" {
  tab = open_next_top([needing_nothing(ann()), young_ben()])
  tab.click("Check off Big")
  tab.reload()
  expect stays_in(tab, 2) == ["Ann Jan–Apr 2027", "Ben Jun 2027–Mar 2028"]
  expect tab.is_visible("Now with Ann (Leeds)")

  // A promise lifts the limit, for as long as it stands.
  tab.click("Promise it to Ann")
  expect stays_in(tab, 2) == ["Ann Jan–Jul 2027 Promised", "Ben Sep 2027–Mar 2028"]
  tab.click("Promise it to Ann")
  expect stays_in(tab, 2) == ["Ann Jan–Apr 2027", "Ben Jun 2027–Mar 2028"]

  // By May she has no right to it, and nothing keeps it from him that month.
  expect stays_in(come_back(tab, "2027-05-09", "/"), 2) == ["Ben May 2027–Mar 2028"]
}

test "a gathering's line counts until its last month too, and then she may keep it as a spare" {
  tab = open_next_top([needing_nothing(ann()), young_ben()], lunch: "2027-01-09")
  tab.visit("/gatherings/1")
  tab.click("Check off Big")
  expect stays_in(tab, 2) == ["Ann Jan–Apr 2027", "Ben Jun 2027–Mar 2028"]
  tab.click("Skip Ben")
  expect stays_in(tab, 2) == ["Ann Jan–Jul 2027"]
}

test "a handover that's recorded by hand has no last month" {
  tab = open_next_top([needing_nothing(ann()), young_ben()])
  tab.visit("/clothes/2")
  tab.click("Record a handover")
  tab.click("Record")
  expect stays_in(tab, 2) == ["Ann Jan–Jul 2027", "Ben Sep 2027–Mar 2028"]
  expect outlook(tab, young_ben()).1 == ["Top, size 104, Jun–Aug 2027"]
}

test "twins who each need twelve tops take turns through all twelve rounds" {
  twins = [ann(), bea()].map(twin => needing(12, :top, twin))
  tops = List.filled_by(24, at => gift(at + 1, "Top {at + 1}", :top, 104, leeds))
  tab = open_at("/", register: cousins(twins, tops))
  for (twin, first) in [(ann(), 1), (bea(), 2)] {
    (given, lacks) = outlook(tab, twin)
    expect given == List.filled_by(12, at => "Top {first + 2 * at} Jan–Jul 2027")
    expect lacks == ["Top ×12, size 110, Aug–Dec 2027"]
  }
}
