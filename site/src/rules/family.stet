// The people in the register.
import time { Date }
import ./clothes { Kind }
import ./growth { Growth, Height }
import ./seasons { Climate }

pub type HouseholdId = distinct Int
pub type ChildId = distinct Int
pub type GatheringId = distinct Int

pub data Household { key id: HouseholdId, name: Text, climate: Climate }

pub const most_needed = 12

pub type Needed = Int where 1 <= it <= most_needed

pub data Child {
  key id: ChildId,
  name: Text,
  born: Date,
  household: HouseholdId,
  needs: List<Kind>,  // What the child is said to lack when the plan doesn't provide it.
  numbers: Map<Kind, Needed> = Map(),  // How many of those they need, where it's more than one.
  unwanted: List<Kind> = [],  // What the child isn't offered, unless they have it.
  heights: List<Height> = [],
}

// How many of a kind the child needs, which is 0 if it's only welcome.
pub fn Child.number_of(self, kind: Kind) -> Int {
  claim if @needs.has(kind) { result == (@numbers.get(kind) else 1) } else { result == 0 }

  if @needs.has(kind) { @numbers.get(kind) else 1 } else { 0 }
}

// The projection follows the height with the latest date, whichever was entered last.
pub fn Child.growth(self) -> Growth {
  claim result.born == @born
  claim (result.latest is none) == @heights.is_empty()
  claim if result.latest is some(latest) {
    @heights.has(latest)
      and every height in @heights { height.on.day_number() <= latest.on.day_number() }
  }

  Growth { born: @born, latest: @heights.max_by(height => height.on.day_number()) }
}

pub fn Child.unmeasured(self) -> Child { Child { ..self, heights: [] } }

// A household that a child has moved out of.
pub data FormerHome { child: ChildId, household: HouseholdId, left_on: Date }

pub data Gathering { key id: GatheringId, name: Text, on: Date, guests: List<HouseholdId> }

// A gathering's lists stay open for a few days after it, to be ticked off.
const days_to_tick_off = 3

pub fn Gathering.is_open(self, today: Date) -> Bool {
  @on.day_number() + days_to_tick_off >= today.day_number()
}

pub fn Gathering.is_under_way(self, today: Date) -> Bool { @on <= today and @is_open(today) }
