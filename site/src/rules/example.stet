// A made-up family for the first visit. Its dates are counted from today, so it never grows up.
import time { Date }
import ./clothes { Color, Item, ItemId, Kind, Place, Terms, usual_needs }
import ./family { Child, ChildId, Gathering, GatheringId, Household, HouseholdId, Needed }
import ./growth { Growth, Height, Millimeters }
import ./register { Register }
import ./seasons { Climate }
import ./sizes { ClothesSize }

table Home | label: Str        | climate: Climate {
  reids    | "Edinburgh Reids" | :northern
  bergs    | "Oslo Bergs"      | :northern
  patels   | "Dunedin Patels"  | :southern
  granny   | "Granny"          | :northern
}

// `build` is the child's height as a percentage of the usual one.
table Cousin | label: Str | home: Home | months_old: Int | build: Int {
  nora       | "Nora"     | :reids     | 84              | 101
  astrid     | "Astrid"   | :bergs     | 66              | 103
  finn       | "Finn"     | :reids     | 54              | 99
  mia        | "Mia"      | :patels    | 43              | 100
  emil       | "Emil"     | :bergs     | 32              | 102
  arlo       | "Arlo"     | :patels    | 21              | 98
  ivy        | "Ivy"      | :reids     | 9               | 100
}

table Thing | label: Str | kind: Kind | color: Color | size: ClothesSize | owner: Home
    | is_loan: Bool {
  red_snowsuit | "Red snowsuit"        | :snowsuit  | :red    | 98  | :reids  | true
  bear_suit    | "Bear snowsuit"       | :snowsuit  | :brown  | 86  | :patels | false
  ski_suit     | "Purple ski suit"     | :snowsuit  | :purple | 110 | :bergs  | false
  duffle       | "Navy duffle coat"    | :coat      | :navy   | 110 | :granny | true
  puffer       | "Orange puffer"       | :coat      | :orange | 122 | :reids  | false
  parka        | "Green parka"         | :coat      | :green  | 128 | :reids  | false
  fair_isle    | "Granny’s Fair Isle"  | :sweater   | :teal   | 104 | :granny | true
  aran         | "Aran sweater"        | :sweater   | :cream  | 92  | :bergs  | false
  slicker      | "Yellow raincoat"     | :raincoat  | :yellow | 104 | :reids  | false
  frog_coat    | "Frog raincoat"       | :raincoat  | :green  | 92  | :bergs  | false
  anorak       | "Blue anorak"         | :raincoat  | :blue   | 122 | :reids  | false
  shark_suit   | "Shark swimsuit"      | :swimsuit  | :blue   | 104 | :patels | false
  melon_suit   | "Watermelon swimsuit" | :swimsuit  | :pink   | 92  | :bergs  | false
  shorts       | "Camping shorts"      | :shorts    | :orange | 116 | :bergs  | false
  party_dress  | "Velvet party dress"  | :dress     | :purple | 122 | :reids  | true
  dungarees    | "Patched jeans"       | :pants     | :blue   | 92  | :patels | false
  dinosaur     | "Dinosaur T-shirt"    | :top       | :green  | 110 | :reids  | false
  star_suit    | "Starry sleepsuit"    | :sleepsuit | :yellow | 62  | :reids  | false
  christening  | "Christening gown"    | :dress     | :cream  | 68  | :granny | true
}

pub fn example_family(today: Date) -> Register {
  build_example(today) catch refusal { panic("the example was refused: {refusal}") }
}

fn build_example(today: Date) -> Register {
  var register = Register()
  for home in Home.all {
    register.save_household(Household { id: home.id(), name: home.label, climate: home.climate })
  }

  for cousin in Cousin.all { register.save_child(cousin.as_child(today)) }
  for thing in Thing.all { register.save_item(thing.as_item()) }

  // Each of these went to a cousin that many months ago.
  for (thing, cousin, months_ago) in [
    (Thing.fair_isle, Cousin.finn, 14),
    (Thing.christening, Cousin.ivy, 5),
    (Thing.duffle, Cousin.finn, 3),
    (Thing.red_snowsuit, Cousin.emil, 2),
  ] {
    place = Place { household: cousin.home.id(), child: cousin.id() }
    register.hand_over(thing.id(), :place(place), months_from(today, -months_ago))
  }

  register.save_gathering(Gathering {
    id: GatheringId(1),
    name: "Granny’s 70th",
    on: months_from(today, 3).with_day(17),
    guests: Home.all.map(home => home.id()),
  })

  register.save_gathering(Gathering {
    id: GatheringId(2),
    name: "Cousins’ weekend",
    on: months_from(today, 9).with_day(9),
    guests: [Home.reids.id(), Home.bergs.id()],
  })

  register
}

fn months_from(date: Date, months: Int) -> Date {
  date.plus_months(months) else panic("today is far from the ends of the calendar")
}

fn Home.id(self) -> HouseholdId { HouseholdId(Int(self) + 1) }
fn Cousin.id(self) -> ChildId { ChildId(Int(self) + 1) }
fn Thing.id(self) -> ItemId { ItemId(Int(self) + 1) }

fn Cousin.everyday_needs(self) -> List<(Kind, Needed)> {
  match self {
    :finn => [(:top, 3)]
    :mia | :emil => [(:sweater, 2)]
    :arlo => [(:sweater, 2), (:pants, 3)]
    else => []
  }
}

fn Cousin.as_child(self, today: Date) -> Child {
  born = months_from(today, -@months_old).with_day(3 + Int(self) * 4)

  // The earlier heights stray a little from the curve, as real ones do.
  heights = [(26, 1), (15, -1), (7, 1), (2, 0)]
    .filter(((months_ago, _)) => months_ago < @months_old)
    .map(((months_ago, stray)) => {
      on = months_from(today, -months_ago)
      usual = Growth { born }.height_on(on)
      Height { on, millimeters: Millimeters(usual * (@build + stray) / 500 * 5) }
    })

  outerwear: List<Kind> = if @months_old < 60 {
    [:snowsuit, :raincoat, :swimsuit]
  } else {
    usual_needs
  }

  numbers = Map.of_pairs(@everyday_needs())
  needs = Kind.all.filter(kind => outerwear.has(kind) or numbers.has(kind))
  unwanted: List<Kind> = if self is :finn | :emil { [:dress] } else { [] }
  Child { id: @id(), name: @label, born, household: @home.id(), needs, numbers, unwanted, heights }
}

fn Thing.as_item(self) -> Item {
  Item {
    id: @id(),
    name: @label,
    kind: @kind,
    color: @color,
    size: @size,
    season: @kind.usual_season,
    owner: @owner.id(),
    terms: if @is_loan { Terms.loan(none) } else { Terms.gift },
    first_place: Place { household: @owner.id() },
  }
}
