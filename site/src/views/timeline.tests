import test_tabs { css }
import ../page_helpers { open_at }
import ../rules/clothes { Item, ItemId }
import ../rules/helpers { ada, bob, child, cleo, oslo, red_snowsuit, small_family }

with test_tabs

test "each turn is drawn over its own months" {
  tab = open_at("/")
  expect tab.texts(css(".turn")) == ["Ada", "Cleo", "Bob"]
  expect tab.name_of(css(".turn", text: "Bob")) == "Bob, Nov 2027–Mar 2028"

  // The track begins in March, so Cleo's May to September are its third to seventh months of 36.
  (track, bar) = (tab.bounding_box(css(".track")), tab.bounding_box(css(".turn", text: "Cleo")))
  expect ((bar.x - track.x) * 36.0 / track.width - 2.0).abs() < 0.05
  expect (bar.width * 36.0 / track.width - 5.0).abs() < 0.05
}

test "each line says what happens afterward" {
  var register = small_family()
  register.save_item(Item { ..red_snowsuit(), id: ItemId(2) })
  register.save_item(Item { ..red_snowsuit(), id: ItemId(3), size: 62, terms: :loan(none) })
  register.save_item(Item { ..red_snowsuit(), id: ItemId(4), size: 140, kind: :coat })
  expect open_at("/", register: register).texts(css(".after"))
    == ["Stays with owner", "Then give away", "Keep as a spare", "Ada in 2032"]
}

test "the search says who has something" {
  tab = open_at("/")
  tab.type("Who has the…", "SNOW")
  expect tab.texts(css(".line .item-label")) == ["Red snowsuit 98 · with Oslo"]
  tab.type("Who has the…", "kilt")
  expect tab.is_visible("Nobody has anything called “kilt”.")
}

test "the slider's month is marked on the timeline" {
  tab = open_at("/")
  tab.type("Months from now", "8")  // Bob's turn begins in November.
  expect (tab.bounding_box(css(".marked")).x - tab.bounding_box(css(".turn", text: "Bob")).x).abs()
    < 1.0
}

test "only a turn that's promised has a pin" {
  tab = open_at("/clothes/1")
  tab.click("Promise it to Bob")
  tab.click("Plan")
  expect tab.count(css(".turn svg")) == 1 and tab.count(css(`.turn[aria-label^="Bob"] svg`)) == 1
}

// The calendar shows just one month of each child's turn, and the last is at its very end.
test "a turn that's too short for its name has the whole name below it, on a phone too" {
  var register = small_family()
  register.save_child(child(ada, "Astrid", "2024-01-15", oslo))
  register.save_child(child(bob, "Arlo", "2024-07-15", oslo))
  register.save_child(child(cleo, "Alexandrina", "2027-09-15", oslo))
  tab = open_at("/", register: register)
  tab.resize(each(360, 1280), 800)
  expect tab.texts(css(".name-tag")) == ["Astrid", "Arlo", "Alexandrina"]
  (bars, tags) = (tab.bounding_boxes(css(".turn")), tab.bounding_boxes(css(".name-tag")))
  for at, tag in tags {
    bar = bars[at]
    gap = if at == 2 { tag.x + tag.width - bar.x - bar.width } else { tag.x - bar.x }
    expect gap.abs() < 1.0 and (tag.y - bar.y - bar.height).abs() < 1.0
    expect tag.width > 20.0 and tag.height < 20.0
  }

  expect not tab.overflows_horizontally(css("html"))
}

test "a name that fits its bar only on a wide screen has a tag only on a narrow one" {
  tab = open_at("/clothes/1")
  tab.resize(1280, 800)
  tab.click("Promise it to Cleo")
  tab.click("Plan")
  expect tab.texts(css(".name-tag")) == ["Ada"]
  tab.resize(360, 800)
  expect tab.texts(css(".name-tag")) == ["Ada", "Cleo"]
}
