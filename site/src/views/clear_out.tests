import json
import test_tabs { BrowserTab, css, open_tab, wait }
import ../page_helpers {
  bag_lines, clock_on, come_back, handover_log, open_at, pass_midnight, save_unheard, stays,
  wait_until_nearly_midnight,
}
import ../rules/clothes { Item, Place }
import ../rules/cousins { ann, ben, cousins, gift, needing_nothing, place_of, york }
import ../rules/helpers { leeds, oslo, today }
import ../rules/promises { promise }
import ../rules/register { Register }
import ../state { Saved }

with test_tabs
with Clock = clock_on("2027-01-09")

fn anns(items: [Item]) -> Register { cousins([needing_nothing(ann())], items) }

fn full_cupboard() -> Register {
  anns([
    gift(1, "Tee", :top, 104, leeds),
    gift(2, "Shorts", :shorts, 116, leeds),
    gift(3, "Parka", :coat, 122, leeds),
    gift(4, "Jeans", :pants, 140, leeds),
    gift(5, "Vest", :top, 62, leeds),
  ])
}

const vest = "Vest Size 62 · Nobody is next"
const jeans = "Jeans Size 140 · Next: Ann, May 2032"
const parka = "Parka Size 122 · Next: Ann, Mar 2029"
const shorts = "Shorts Size 116 · Next: Ann, May 2028"

fn open_list(register: Register) -> BrowserTab {
  tab = open_at("/clothes", register: register)
  tab.click("Clear out")
  tab
}

fn lines(tab: BrowserTab) -> List<Text> { tab.texts(css(".surplus li")) }

fn ticked(tab: BrowserTab) -> List<Text> { tab.texts(css(".surplus li:has(:checked)")) }

fn names_in(tab: BrowserTab, household: Str) -> List<Text> {
  tab.type("Household", household)
  tab.texts(css(".surplus strong"))
}

test "the list has what nobody is next for, and then the longest wait" {
  tab = open_list(full_cupboard())
  expect tab.value("Look ahead") == "2" and lines(tab) == [vest, jeans, parka]
  expect ticked(tab) == lines(tab) and not tab.is_visible("Nothing to clear out.")
  tab.type("Look ahead", "1 year")
  expect lines(tab) == [vest, jeans, parka, shorts]
  tab.type("Look ahead", "3 years")
  expect lines(tab) == [vest, jeans]
  expect names_in(tab, "Oslo").is_empty() and tab.is_visible("Nothing to clear out.")
}

test "a press gives away what's ticked, in the list's order, as one step of Undo" {
  tab = open_list(full_cupboard())
  tab.click(jeans)
  tab.click("Give these away")
  expect lines(tab) == [jeans] and ticked(tab).is_empty() and tab.is_visible("Gave away 2 items.")

  given: List<Text> = ["Parka Leeds Given away Jan 9, 2027", "Vest Leeds Given away Jan 9, 2027"]
  expect handover_log(tab) == given
  tab.click("Plan")
  expect tab.texts(css(".errands .item-name")).is_empty()

  tab.click("Undo")
  expect tab.texts(css(".errands .item-name")) == ["Vest"] and tab.is_disabled("Undo")
  expect handover_log(tab).is_empty()
  tab.click("Clothes")
  tab.click("Clear out")
  expect lines(tab) == [vest, jeans, parka]
  tab.click("Redo")
  tab.reload()
  expect lines(tab) == [jeans] and handover_log(tab) == given
}

test "nothing can be pressed with nothing ticked, another choice ticks all, and none of it is saved" {
  tab = open_list(full_cupboard())
  saved = tab.stored(:local, "register")
  for line in [vest, jeans, parka] { tab.click(line) }
  expect tab.is_disabled("Give these away")
  tab.type("Look ahead", "1 year")
  expect ticked(tab) == [vest, jeans, parka, shorts] and tab.is_enabled("Give these away")

  for line in [vest, jeans, vest] { tab.click(line) }
  expect ticked(tab) == [vest, parka, shorts] and tab.is_visible("3 of 4 ticked")
  tab.type("Household", "Oslo")
  tab.type("Household", "Leeds")
  expect ticked(tab) == [vest, jeans, parka, shorts]
  expect tab.stored(:local, "register") == saved and tab.is_disabled("Undo")
}

test "a year is this month and the next eleven" {
  (date, expected) = each(("2027-03-31", 1), ("2027-04-01", 0))
  with Clock = clock_on(date) {
    tab = open_list(anns([gift(1, "Shirt", :top, 116, leeds)]))
    tab.type("Look ahead", "1 year")
    expect lines(tab) == List.filled(expected, "Shirt Size 116 · Next: Ann, Mar 2028")
  }
}

test "an item is listed where it is now, and not at its owner's" {
  tab = open_list(anns([
    Item { ..gift(1, "Bib", :top, 62, leeds), first_place: Place { household: oslo } },
    Item { ..gift(2, "Romper", :sleepsuit, 86, york), first_place: place_of(ann()) },
  ]))
  expect names_in(tab, "Oslo") == ["Bib"] and names_in(tab, "York").is_empty()
  expect names_in(tab, "Leeds") == ["Romper"]

  tab.visit("/clothes/2")
  tab.click("Record a handover")
  tab.type("What happened", "It wore out, or was lost")
  tab.click("Record")
  tab.visit("/clothes/clear-out")
  expect names_in(tab, "Leeds").is_empty()
}

test "twenty vests go at one press, and come back at one Undo" {
  tab = open_at("/clothes", register: anns([]))
  tab.click("Add an item")
  tab.type("Name", "Vest")
  tab.click("Top")
  tab.type("Size", "62 (1–3 months)")
  tab.type("How many", "20")
  tab.click("Save")
  tab.click("Clear out")
  vests = List.filled_by(20, at => "Vest {at + 1}")
  expect names_in(tab, "Leeds") == vests
  tab.click("Give these away")
  expect handover_log(tab).reversed() == vests.map(name => "{name} Leeds Given away Jan 9, 2027")

  tab.click("Undo")
  expect handover_log(tab).is_empty()
  tab.visit("/clothes/clear-out")
  expect names_in(tab, "Leeds") == vests
}

test "a turn in another household keeps an item off the list too" {
  tab = open_list(
    cousins(
      [needing_nothing(ann()), needing_nothing(ben(born: "2026-07-01"))],
      [
        gift(1, "Romper", :sleepsuit, 74, leeds),
        gift(2, "Dungarees", :pants, 92, leeds),
        gift(3, "Vest", :top, 56, leeds),
      ],
    )
  )
  expect names_in(tab, "Oslo").is_empty() and names_in(tab, "Leeds") == ["Vest"]
  tab.type("Look ahead", "1 year")
  expect lines(tab) == ["Vest Size 56 · Nobody is next", "Dungarees Size 92 · Next: Ben, Apr 2028"]
}

const refused = "The list has changed, so nothing was given away. Look it over again."

test "nothing is given away if a tab slept through a ticked item leaving the list" {
  var register = full_cupboard()
  tab = open_list(register)
  item = copy register.items[ItemId(3)]
  match each("lent", "moved", "worn out", "removed", "worn sooner") {
    "lent" => register.save_item(Item { ..item, terms: :loan(none) })
    "moved" => register.hand_over(item.id, :place(Place { household: oslo }), today)
    "worn out" => register.hand_over(item.id, :worn_out, today)
    "removed" => register.remove_item(item.id)
    else => register.save_child(ben(born: "2022-06-01"))
  }

  saved = save_unheard(tab, register)
  tab.click("Give these away")
  expect tab.stored(:local, "register") == saved and tab.is_visible(refused)
  expect tab.texts(css(".surplus strong")) == ["Vest", "Jeans"] and tab.is_disabled("Undo")
}

test "a double tap doesn't give away what the first tap brought onto the list" {
  var register = anns([gift(1, "Vest", :top, 62, leeds)])
  tab = open_list(register)
  register.save_item(gift(2, "Bib", :top, 62, leeds))
  _ = save_unheard(tab, register)
  tab.double_click("Give these away")
  expect lines(tab) == ["Bib Size 62 · Nobody is next"]
  expect handover_log(tab) == ["Vest Leeds Given away Jan 9, 2027"]
}

test "nothing is given away if a turn has come into the time since midnight" {
  with Clock = clock_on("2027-03-31") {
    wait_until_nearly_midnight()
    tab = open_list(anns([gift(1, "Shirt", :top, 116, leeds), gift(2, "Vest", :top, 62, leeds)]))
    tab.type("Look ahead", "1 year")
    pass_midnight()
    expect tab.texts(css(".surplus strong")) == ["Vest", "Shirt"]
    tab.click("Give these away")
    expect tab.is_visible(refused) and lines(tab) == [vest] and handover_log(tab).is_empty()
  }
}

test "two tabs keep their own ticks, and give each item away once" {
  first = open_list(full_cupboard())
  second = open_tab("/clothes/clear-out")
  for line in [jeans, parka] { first.click(line) }
  second.click(jeans)
  first.click("Give these away")
  expect lines(second) == [jeans, parka] and ticked(second) == [parka]
  second.click("Give these away")
  expect handover_log(first)
    == ["Parka Leeds Given away Jan 9, 2027", "Vest Leeds Given away Jan 9, 2027"]
}

test "what's promised can still be given away by hand, and the promise is then listed as broken" {
  tab = open_at("/clothes/1", register: anns([gift(1, "Jeans", :pants, 140, leeds)]))
  tab.click("Promise it to Ann")
  tab.click("Record a handover")
  tab.type("What happened", "It was given away")
  tab.click("Record")
  tab.click("Plan")
  expect tab.texts(css(".broken .item-label"))
    == ["Jeans The promise to Ann can’t be kept any more."]
}

test "what's promised stays off the list, however far off, until the promise is withdrawn" {
  tab = open_at("/clothes/1", register: anns([
    gift(1, "Jeans", :pants, 140, leeds),
    gift(2, "Vest", :top, 62, leeds),
  ]))
  tab.click("Promise it to Ann")
  tab.visit("/clothes/clear-out")
  for time in ["1 year", "2 years", "3 years"] {
    tab.type("Look ahead", time)
    expect lines(tab) == [vest]
  }

  tab.click("Give these away")
  tab.visit("/clothes/1")
  expect stays(tab) == ["Ann May 2032–Sep 2033 Promised"]
  tab.click("Promise it to Ann")
  tab.visit("/clothes/clear-out")
  expect lines(tab) == [jeans]
}

test "a promise keeps it off even if that counts as kept, since the child had it at the time" {
  hers = Item { ..gift(1, "Jeans", :pants, 140, leeds), first_place: place_of(ann()) }
  tab = open_at("/clothes/1", register: anns([hers]))
  tab.click("Promise it to Ann")
  tab.click("Record a handover")
  tab.type("Who has it now", "Leeds")
  tab.click("Record")
  expect tab.is_visible("Now with Leeds")
  tab.visit("/clothes/clear-out")
  expect tab.is_visible("Nothing to clear out.")
}

test "a promise that has no turn left keeps nothing off" {
  tab = open_at("/clothes/1", register: anns([gift(1, "Tee", :top, 104, leeds)]))
  tab.click("Promise it to Ann")
  later = come_back(tab, "2027-08-01", "/clothes/clear-out")
  expect lines(later) == ["Tee Size 104 · Nobody is next"]
}

test "what's in a gathering's bag stays off the list, before the day and after it" {
  with Clock = clock_on("2027-03-20") {
    lunch = each(none, some("2027-03-18"), some("2027-03-20"), some("2027-12-25"))
    shirt = gift(1, "Shirt", :top, 116, oslo)
    tab = open_list(cousins([needing_nothing(ann())], [shirt], lunch: lunch))
    tab.type("Household", "Oslo")
    tab.type("Look ahead", "1 year")
    if lunch is none {
      expect lines(tab) == ["Shirt Size 116 · Next: Ann, Mar 2028"]
    } else {
      expect tab.is_visible("Nothing to clear out.")
      tab.visit("/gatherings/1")
      expect bag_lines(tab) == ["Shirt for Ann, Mar 2028–Jun 2029"]
    }
  }
}

test "nothing is given away if a tab slept through a ticked item being promised" {
  var register = full_cupboard()
  tab = open_list(register)
  promise(edit register, ItemId(4), ann().id, today)
  saved = save_unheard(tab, register)
  tab.click("Give these away")
  expect tab.stored(:local, "register") == saved and tab.is_visible(refused)
  expect lines(tab) == [vest, parka]
}

test "the list goes to the first household if its own is removed, and is empty with none" {
  var register = full_cupboard()
  tab = open_list(register)
  expect names_in(tab, "York").is_empty()
  register.remove_household(york)
  tab.store(:local, "register", json.encode(Saved { register }))
  expect lines(tab) == [vest, jeans, parka]
  tab.store(:local, "register", json.encode(Saved { register: Register() }))
  expect tab.is_visible("Nothing to clear out.")
}

test "on a phone, lines and the button are big enough for a thumb, and the button stays in sight" {
  tab = open_list(anns(List.filled_by(20, at => gift(at, "Vest".repeat(at + 1), :top, 62, leeds))))
  tab.resize(360, 740)
  expect not tab.overflows_horizontally(css("html"))
  expect tab.bounding_boxes(css(".surplus label"))
    .all(box => box.height >= 44.0 and box.width >= 300.0)
  button = tab.bounding_box("Give these away")
  expect button.height >= 44.0 and button.y + button.height <= tab.bounding_box(css("nav")).y
}
