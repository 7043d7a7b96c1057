// A second family for the tests, in which each test has only the children and clothes that it adds.
import ./clothes { Item, ItemId, Kind, Place }
import ./family { Child, ChildId, Gathering, GatheringId, Household, HouseholdId, Needed }
import ./helpers { child, day, leeds, oslo }
import ./register { Register }
import ./sizes { ClothesSize }

pub const york = HouseholdId(4)
pub const penang = HouseholdId(5)

// She and Ben both fit size 104 from the summer of 2026 to that of 2027.
pub fn ann(born: Str = "2023-06-01", home: HouseholdId = leeds) -> Child {
  child(ChildId(1), "Ann", born, home)
}

pub fn ben(born: Str = "2023-07-01", home: HouseholdId = oslo) -> Child {
  child(ChildId(2), "Ben", born, home)
}

// He's Ann's brother, and too tall for her clothes.
pub fn dan() -> Child { child(ChildId(3), "Dan", "2020-06-01", leeds) }

// The child needs this and nothing else.
pub fn needing(number: Needed, kind: Kind, child: Child) -> Child {
  numbers = Map.of_pairs([(kind, number)]).filter((_, it) => it > 1)
  Child { ..child, needs: [kind], numbers }
}

pub fn needing_nothing(child: Child) -> Child { Child { ..child, needs: [] } }

pub fn place_of(child: Child) -> Place { Place { household: child.household, child: child.id } }

// It has its kind's usual season, and is at its owner's.
pub fn gift(id: Int, name: Str, kind: Kind, size: ClothesSize, owner: HouseholdId) -> Item {
  Item {
    id: ItemId(id),
    name,
    kind,
    color: :red,
    size,
    season: kind.usual_season,
    owner,
    terms: :gift,
    first_place: Place { household: owner },
  }
}

pub fn meal(id: Int, name: Str, on: Str) -> Gathering {
  Gathering { id: GatheringId(id), name, on: day(on), guests: [leeds, oslo, york] }
}

pub fn cousins(children: [Child], items: [Item], lunch: Str? = none) -> Register {
  var register = Register()
  for (id, name) in [(leeds, "Leeds"), (oslo, "Oslo"), (york, "York")] {
    register.save_household(Household { id, name, climate: :northern })
  }

  register.save_household(Household { id: penang, name: "Penang", climate: :tropical })
  for one in children { register.save_child(one) }
  for item in items { register.save_item(item) }
  if lunch is some(on) { register.save_gathering(meal(1, "Lunch", on)) }
  register
}
