// Everything that the family has recorded. Proposals aren't kept here: the planner works them out
// afresh from these facts, and can't write to them. The lines of a gathering that's under way count
// as facts, since those things have been brought.
import json { Json }
import time { Date }
import ./checklists { Checklists }
import ./clothes { Item, ItemId, Place }
import ./family { Child, ChildId, FormerHome, Gathering, GatheringId, Household, HouseholdId }
import ./growth { Height }
import ./handovers { Destination, Handover }
import ./months { Month, Span, month_of }
import ./promises { handovers_after, was_kept_by_handover }

pub type Refusal =
  | missing  // Something that the change names has been removed, perhaps in another tab.
  | changed_meanwhile
  | unreadable
  | household_in_use
  | measured_before_birth
  | measured_in_future
  | already_there
  | wanted_back
  | already_spoken_for
  | list_changed
  | promised_away

pub Refusal is Shown {
  fn text(self) -> Text { explanation(self) }
}

table explanation(refusal: Refusal) -> Text {
  :missing               => "Something that this depends on has been removed."
  :changed_meanwhile     => "Another tab has changed this. Cancel, and edit it again."
  :unreadable            => "The saved register couldn’t be read. Download it, and then restore a backup or start over."
  :household_in_use      => "A household stays while it has children or clothes, or has been handed anything."
  :measured_before_birth => "That would put a measurement before the date of birth."
  :measured_in_future    => "A measurement can’t be from the future."
  :already_there         => "That’s where it is already."
  :wanted_back           => "Its owner wants it back, so it can’t be given away."
  :already_spoken_for    => "Another child is wearing it then, or has been promised it."
  :list_changed          => "The list has changed, so nothing was given away. Look it over again."
  :promised_away         => "That would break a promise, so nothing was checked off. Look it over again."
}

// The family's say in who gets an item.
pub type Answer = promised | declined

// `since` and `was_unmoved` are how `latest_handover` is saved. They stay two fields, so that every
// register and backup reads as it did.
pub data Wish {
  item: ItemId,
  child: ChildId,
  answer: Answer,
  since: Size = 0,
  was_unmoved: Bool = false,
  months: List<Span> = [],  // What the plan gave the child when the promise was made.
}

// The position of the item's latest handover when the answer was given, if it had had any. Those
// before it are history. The oldest saved answers have 0, which may be another item's handover.
pub fn Wish.latest_handover(self) -> Size? {
  if @was_unmoved { none } else { @since }
}

// Children and items stay in the order that they were entered, which settles the plan's last ties.
pub type Register {
  pub readonly households: Map<HouseholdId, Household> = Map(),
  pub readonly children: Map<ChildId, Child> = Map(),
  pub readonly items: Map<ItemId, Item> = Map(),
  pub readonly gatherings: Map<GatheringId, Gathering> = Map(),
  pub readonly wishes: List<Wish> = [],
  pub readonly handovers: List<Handover> = [],
  pub readonly former_homes: List<FormerHome> = [],
  // The lines that the latest edit left, if it was a check-off.
  pub readonly checklists: Checklists = Map(),
  pub readonly revised_on: Date? = none,  // The day of the latest edit that wasn't one.
}
  claim every id, household in @households { household.id == id }
  claim every id, child in @children { child.id == id and @households.has(child.household) }
  claim every id, item in @items {
    item.id == id and @households.has(item.owner) and @households.has(item.first_place.household)
  }
  claim every id, gathering in @gatherings { gathering.id == id }
  claim every handover in @handovers {
    if handover.to is :place(place) { @households.has(place.household) }
  }
  // Only recording a handover touches the handovers, and that adds one at the end.
  claim every method except [hand_over] { identical(@handovers, old @handovers) }

pub Register is Json

pub fn Register.new() -> Register { Register {} }

pub fn Register.household(self, id: HouseholdId) -> read Household {
  @households.get(id) else panic("no household has this id")
}

// Each `save_` method adds a record, or replaces the one that has the same id.
pub fn Register.save_household(edit self, household: Household) {
  @households[household.id] = household
}

fn Register.is_in_use(self, id: HouseholdId) -> Bool {
  @children.any((_, child) => child.household == id)
    or @items.any((_, item) => item.owner == id or item.first_place.household == id)
    or @handovers.any(handover => handover.to is :place(place) and place.household == id)
}

pub fn Register.remove_household(edit self, id: HouseholdId) {
  if @is_in_use(id) { fail Refusal.household_in_use }
  _ = @households.swap_remove(id)
}

// A child who's already there keeps their heights, which only change one at a time.
pub fn Register.save_child(edit self, child: Child) {
  if not @households.has(child.household) { fail Refusal.missing }
  heights = copy (@children.get(child.id)?.heights else child.heights)
  if heights.any(height => height.on < child.born) { fail Refusal.measured_before_birth }
  @children[child.id] = Child { ..child, heights }
}

pub fn Register.add_former_home(edit self, home: FormerHome) { @former_homes.push(home) }

// Whether the month ended with the item recorded in the household where the child then lived.
pub fn Register.was_at_home(self, item: Item, child: Child, month: Month) -> Bool {
  left = @former_homes.first_where(it => it.child == child.id and month_of(it.left_on) > month)
  latest = @handovers.last_where(it => it.item == item.id and month_of(it.on) <= month)
  (latest?.to else :place(item.first_place)).as_place()?.household
    == (left?.household else child.household)
}

pub fn Register.remove_child(edit self, id: ChildId) {
  claim not @children.has(id) and @wishes == (old @wishes).filter(wish => wish.child != id)

  @children.retain((other, _) => other != id)
  @wishes.retain(wish => wish.child != id)
  @former_homes.retain(home => home.child != id)
}

// A second height for the same day corrects the first.
pub fn Register.measure(edit self, id: ChildId, height: Height, today: Date) {
  claim succeeds == ((old @children).get(id) is some(was) and was.born <= height.on <= today)
  claim if fails { identical(self, old self) }

  // Nothing changes but this child's height for that day.
  claim identical(self, Register { ..old self, children: @children })
  claim every other: ChildId {
    other == id or @children.get(other) == (old @children).get(other)
  }

  claim if succeeds {
    (old @children).get(id) is some(was)
      and @children.get(id) is some(now)
      and now == Child { ..was, heights: now.heights }
      and is_permutation(now.heights, was.heights.filter(it => it.on != height.on) + [height])
  }

  // If no height has a later date, the projection follows this one.
  claim if succeeds and (old @children)[id].heights.all(it => it.on <= height.on) {
    @children[id].growth().latest == height
  }

  edit child = @children.get(id) else fail Refusal.missing
  if height.on < child.born { fail Refusal.measured_before_birth }
  if height.on > today { fail Refusal.measured_in_future }
  child.heights.retain(other => other.on != height.on)
  child.heights.push(height)
  child.heights.sort_by(other => other.on.day_number())
}

pub fn Register.forget_height(edit self, id: ChildId, on: Date) {
  claim if succeeds {
    @children[id].heights == (old @children)[id].heights.filter(it => it.on != on)
  }

  edit child = @children.get(id) else fail Refusal.missing
  child.heights.retain(height => height.on != on)
}

pub fn Register.save_item(edit self, item: Item) {
  if not @households.has(item.owner) or not @households.has(item.first_place.household) {
    fail Refusal.missing
  }

  @items[item.id] = item
}

// Adds them all, or none.
pub fn Register.add_items(edit self, items: [Item]) {
  claim if fails { identical(self, old self) } else { items.all(item => @items.has(item.id)) }
  claim identical(self, Register { ..old self, items: @items })

  var trial = copy self
  for item in items { trial.save_item(item) }
  self = trial
}

pub fn Register.remove_item(edit self, id: ItemId) {
  claim not @items.has(id) and @wishes == (old @wishes).filter(wish => wish.item != id)

  @items.retain((other, _) => other != id)
  @wishes.retain(wish => wish.item != id)
}

pub fn Register.save_gathering(edit self, gathering: Gathering) {
  @gatherings[gathering.id] = gathering
}

pub fn Register.remove_gathering(edit self, id: GatheringId) { _ = @gatherings.swap_remove(id) }

pub fn Register.hold_lists(edit self, lists: Checklists) { @checklists = lists }

// Lets the lists of any gathering that's under way follow today's plan.
pub fn Register.revise_lists(edit self, today: Date) {
  @checklists = Map()
  @revised_on = today
}

pub fn Register.answer(self, item: ItemId, child: ChildId) -> Answer? {
  @wishes.first_where(wish => wish.item == item and wish.child == child)?.answer
}

// The child is skipped for it, or wants none of its kind and neither has it nor is promised it.
pub spec fn Register.is_turned_down(self, child: ChildId, item: Item) -> Bool {
  @answer(item.id, child) == :declined
    or (@answer(item.id, child) is none
      and @children.get(child) is some(it)
      and it.unwanted.has(item.kind)
      and @whereabouts(item).as_place()?.child != child)
}

// An answer about one item counts for more than what the child thinks of its kind. Turning a kind
// down doesn't cover one that the child already has.
pub fn Register.would_take(self, child: ChildId, item: Item) -> Bool {
  claim result == not @is_turned_down(child, item)

  match @answer(item.id, child) {
    some(answer) => answer is :promised
    none =>
      not @children[child].unwanted.has(item.kind) or @whereabouts(item).as_place()?.child == child
  }
}

pub fn Register.set_answer(
  edit self,
  item: ItemId,
  child: ChildId,
  answer: Answer?,
  months: List<Span> = [],
) {
  claim if succeeds { @answer(item, child) == answer }
  claim every wish in old @wishes {
    @wishes.has(wish) or (wish.item == item and wish.child == child)
  }

  // A new promise has been kept already just if this child has the item.
  claim every wish in @wishes {
    if succeeds and wish.item == item and wish.child == child {
      was_kept_by_handover(self, wish) == (@whereabouts(@items[item]).as_place()?.child == child)
    }
  }

  // No handover that was recorded before it can end its turn.
  claim every wish in @wishes {
    if succeeds and wish.item == item and wish.child == child {
      handovers_after(self, wish).is_empty()
    }
  }

  if not @items.has(item) or not @children.has(child) { fail Refusal.missing }
  @wishes.retain(wish => wish.item != item or wish.child != child)
  given = answer else return
  latest = @handovers.find_last_where(handover => handover.item == item)
  @wishes.push(Wish {
    item,
    child,
    answer: given,
    since: latest else 0,
    was_unmoved: latest is none,
    months,
  })
}

pub fn Register.history(self, item: ItemId) -> List<Handover> {
  @handovers.filter(handover => handover.item == item)
}

// Where an item is now, which only a handover changes.
pub fn Register.whereabouts(self, item: Item) -> Destination {
  claim result == (@history(item.id).last()?.to else :place(item.first_place))

  @handovers.last_where(handover => handover.item == item.id)?.to else :place(item.first_place)
}

// The last month for which the item was handed to the child who has it, if there's one.
pub fn Register.handed_until(self, item: ItemId) -> Month? {
  claim result == @history(item).last()?.until

  @handovers.last_where(handover => handover.item == item)?.until
}

pub fn Register.describe(self, destination: Destination) -> Text {
  match destination {
    :place(place) => {
      household = @household(place.household)
      if place.child is some(id) and @children.get(id) is some(child) {
        "{child.name} ({household.name})"
      } else {
        household.name
      }
    }
    :given_away => "Given away"
    :worn_out => "Worn out or lost"
  }
}

// A handover is a fact, so it's recorded whether or not the plan proposed it.
pub fn Register.hand_over(
  edit self,
  id: ItemId,
  to: Destination,
  on: Date,
  gathering: GatheringId? = none,
  until: Month? = none,
) {
  claim if fails { identical(self, old self) }
  claim if succeeds {
    @handovers.last() is some(added)
      and identical(@handovers, old @handovers + [added])
      and added.item == id
      and added.to == to
      and added.on == on
      and added.until == until
  }

  claim if to is :given_away and (old @items).get(id) is some(lent) and lent.terms is :loan(_) {
    fails
  }

  item = copy (@items.get(id) else fail Refusal.missing)
  from = @whereabouts(item)
  if to == from { fail Refusal.already_there }
  if to is :given_away and item.is_wanted_back() { fail Refusal.wanted_back }
  if to is :place(place) and not @households.has(place.household) { fail Refusal.missing }

  (from_name, to_name) = (@describe(from), @describe(to))
  @handovers.push(Handover {
    on,
    item: id,
    to,
    gathering,
    until,
    item_name: item.name,
    from_name,
    to_name,
  })

  // A child who takes something has evidently stopped turning it down.
  if to.as_place()?.child is some(child) {
    @wishes.retain(wish => (wish.item, wish.child, wish.answer) != (id, child, :declined))
  }
}
