// The things that are passed around.
import time { Date }
import ./family { ChildId, HouseholdId }
import ./months { Month }
import ./seasons { Climate, Season }
import ./sizes { ClothesSize }

pub type ItemId = distinct Int

// A child can use any number of sweaters, but a snowsuit more than they need would only stay in the
// closet. One is enough for a child who doesn't need any.
pub table Kind | label: Str    | usual_season: Season | is_number_enough: Bool {
  snowsuit     | "Snowsuit"    | :winter              | true
  coat         | "Winter coat" | :winter              | true
  sweater      | "Sweater"     | :winter              | false
  raincoat     | "Raincoat"    | :mild                | true
  swimsuit     | "Swimsuit"    | :summer              | true
  shorts       | "Shorts"      | :summer              | false
  top          | "Top"         | :all_year            | false
  pants        | "Pants"       | :all_year            | false
  dress        | "Dress"       | :all_year            | false
  sleepsuit    | "Sleepsuit"   | :all_year            | false
}

// The tropics have no spring or fall, but it rains there all year.
pub fn Kind.is_in_season(self, season: Season, climate: Climate, month: Month) -> Bool {
  (self is :raincoat and season is :mild and climate is :tropical) or season.is_on(climate, month)
}

pub const usual_needs: List<Kind> = [:coat, :raincoat, :swimsuit]

pub type Color =
  | red
  | orange
  | yellow
  | green
  | teal
  | blue
  | navy
  | purple
  | pink
  | brown
  | cream
  | gray

// A loan is something that its owner wants back, by a date or else when everyone has outgrown it.
pub type Terms = gift | loan(back_by: Date?)

// `child` is the one who was handed the item, if it was handed to anyone in particular.
pub data Place { household: HouseholdId, child: ChildId? = none }

pub data Item {
  key id: ItemId,
  name: Text,
  kind: Kind,
  color: Color,
  size: ClothesSize,
  season: Season,
  owner: HouseholdId,
  terms: Terms,
  first_place: Place,  // Where it was when it was entered. Its handovers say where it is now.
}

// Returns an item like this one for each id. If there are several, their names are numbered.
pub fn Item.copies(self, ids: [ItemId]) -> List<Item> {
  claim result.size == ids.size
  claim every at, item in result { item == Item { ..self, id: ids[at], name: item.name } }

  List.filled_by(ids.size, at => {
    Item { ..self, id: ids[at], name: if ids.size == 1 { @name } else { "{@name} {at + 1}" } }
  })
}

pub fn Item.is_in_season(self, climate: Climate, month: Month) -> Bool {
  claim if @kind is :raincoat and @season is :mild and climate is :tropical {
    result
  } else {
    result == @season.is_on(climate, month)
  }

  @kind.is_in_season(@season, climate, month)
}

pub fn Item.is_wanted_back(self) -> Bool {
  claim result == (@terms is not :gift)

  @terms is :loan(_)
}

pub fn Item.back_by(self) -> Date? {
  if @terms is :loan(date) { date } else { none }
}
