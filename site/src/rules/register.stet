// Everything that the family has recorded. Proposals aren't kept here: the planner works them out
// afresh from these facts, and can't write to them.
import json { Json }
import time { Date }
import ./clothes { Item, ItemId }
import ./family { Child, ChildId, Gathering, GatheringId, Household, HouseholdId }
import ./growth { Height }

pub type Refusal =
  | missing  // Something that the change names has been removed, perhaps in another tab.
  | household_in_use
  | measured_before_birth
  | measured_in_future

pub type Register {
  pub readonly households: Map<HouseholdId, Household> = Map(),
  pub readonly children: Map<ChildId, Child> = Map(),
  pub readonly items: Map<ItemId, Item> = Map(),
  pub readonly gatherings: Map<GatheringId, Gathering> = Map(),
}
  claim every id, household in @households { household.id == id }
  claim every id, child in @children { child.id == id and @households.has(child.household) }
  claim every id, item in @items {
    item.id == id and @households.has(item.owner) and @households.has(item.first_place.household)
  }
  claim every id, gathering in @gatherings { gathering.id == id }

pub Register is Json

pub fn Register.new() -> Register { Register {} }

pub fn Register.household(self, id: HouseholdId) -> read Household {
  @households.get(id) else panic("no household has this id")
}

// Each `save_` method adds a record, or replaces the one that has the same id.
pub fn Register.save_household(edit self, household: Household) {
  @households[household.id] = household
}

pub fn Register.remove_household(edit self, id: HouseholdId) {
  if @children.any((_, child) => child.household == id)
      or @items.any((_, item) => item.owner == id or item.first_place.household == id) {
    fail Refusal.household_in_use
  }

  _ = @households.swap_remove(id)
}

// A child who's already there keeps their heights, which only change one at a time.
pub fn Register.save_child(edit self, child: Child) {
  if not @households.has(child.household) { fail Refusal.missing }
  heights = copy (@children.get(child.id)?.heights else child.heights)
  if heights.any(height => height.on < child.born) { fail Refusal.measured_before_birth }
  @children[child.id] = Child { ..child, heights }
}

pub fn Register.remove_child(edit self, id: ChildId) { _ = @children.swap_remove(id) }

// A second height for the same day corrects the first.
pub fn Register.measure(edit self, id: ChildId, height: Height, today: Date) {
  claim identical(self, Register { ..old self, children: @children })

  edit child = @children.get(id) else fail Refusal.missing
  if height.on < child.born { fail Refusal.measured_before_birth }
  if height.on > today { fail Refusal.measured_in_future }
  child.heights.retain(other => other.on != height.on)
  child.heights.push(height)
  child.heights.sort_by(other => other.on.day_number())
}

pub fn Register.forget_height(edit self, id: ChildId, on: Date) {
  edit child = @children.get(id) else fail Refusal.missing
  child.heights.retain(height => height.on != on)
}

pub fn Register.save_item(edit self, item: Item) {
  if not @households.has(item.owner) or not @households.has(item.first_place.household) {
    fail Refusal.missing
  }

  @items[item.id] = item
}

pub fn Register.remove_item(edit self, id: ItemId) { _ = @items.swap_remove(id) }

pub fn Register.save_gathering(edit self, gathering: Gathering) {
  @gatherings[gathering.id] = gathering
}

pub fn Register.remove_gathering(edit self, id: GatheringId) { _ = @gatherings.swap_remove(id) }
