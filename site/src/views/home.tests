import test_tabs { css }
import ../page_helpers { open_at }
import ../rules/clothes { Item, ItemId, Kind }
import ../rules/family { ChildId, HouseholdId }
import ../rules/helpers { child, red_snowsuit, small_family }
import ../rules/sizes { all_sizes }

with test_tabs

test "a clan of 20 children and 300 items is planned and drawn" {
  set_time_limit(120s)
  var register = small_family()
  for id in 4..=20 {
    register.save_child(
      child(ChildId(id), "Child {id}", "{2015 + id / 2}-0{id % 9 + 1}-15", HouseholdId(id % 3 + 1))
    )
  }

  for id in 2..=300 {
    kind = Kind.all[id % Kind.all.size]
    register.save_item(Item {
      ..red_snowsuit(),
      id: ItemId(id),
      kind,
      season: kind.usual_season,
      size: all_sizes[id % 21],
    })
  }

  tab = open_at("/", register: register)
  tab.type("Months from now", "12")
  expect tab.count(css(".line .item-label")) == 300 and tab.count(css(".sitter")) == 20
}
