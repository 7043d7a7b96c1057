// Every edit that the page can make to the register. A screen can only name one of these, so the
// claims on `apply` cover all of the screens, and any edit that's added later.
import time { Date }
import ./check_offs { check_off }
import ./clear_out { Years, give_away, records_giving }
import ./clothes { Item, ItemId }
import ./family { Child, ChildId, FormerHome, Gathering, GatheringId, Household, HouseholdId }
import ./growth { Height }
import ./handovers { Destination }
import ./months { Month }
import ./moves { Move }
import ./promises
import ./register { Refusal, Register, Wish }

// `was` is the record as its form first showed it, or none for a new one.
pub type Change =
  | save_household(household: Household, was: Household?)
  | remove_household(HouseholdId)
  | save_child(child: Child, was: Child?)
  | remove_child(ChildId)
  | measure(child: ChildId, height: Height)
  | forget_height(child: ChildId, on: Date)
  | add_items(List<Item>)
  | save_item(item: Item, was: Item)
  | remove_item(ItemId)
  | save_gathering(gathering: Gathering, was: Gathering?)
  | remove_gathering(GatheringId)
  | promise(item: ItemId, child: ChildId)
  | decline(item: ItemId, child: ChildId)
  | withdraw(item: ItemId, child: ChildId)
  | hand_over(item: ItemId, to: Destination)
  | check_off(item: ItemId, to: Destination, gathering: GatheringId?, until: Month?)
  | clear_out(items: List<ItemId>, household: HouseholdId, years: Years)

// What "Check off" on this move's line asks for. An errand has no gathering.
pub fn check_off_of(move: Move, gathering: GatheringId?) -> Change {
  :check_off(move.item.id, move.destination(), gathering, move.until())
}

spec fn ends(change: Change, wish: Wish) -> Bool {
  match change {
    :remove_child(child) => child == wish.child
    :remove_item(item) => item == wish.item
    :promise(item, child) | :decline(item, child) | :withdraw(item, child) =>
      item == wish.item and child == wish.child
    else => false
  }
}

// Whether the record has been changed or removed since the edit's form was opened.
fn is_stale(change: Change, register: Register) -> Bool {
  match change {
    :save_household(household, was) => register.households.get(household.id) != was
    :save_child(child, was) => register.children.get(child.id)?.unmeasured() != was?.unmeasured()
    :add_items(items) => items.any(item => register.items.has(item.id))
    :save_item(item, was) => register.items.get(item.id) != was
    :save_gathering(gathering, was) => register.gatherings.get(gathering.id) != was
    else => false
  }
}

pub fn apply(edit register: Register, change: Change, today: Date) fails Refusal {
  claim if fails { identical(register, old register) }

  // A handover is added at the end, with today's date, and nothing else touches the handovers.
  claim if change is :hand_over(item, to) | :check_off(item, to, _, _) and succeeds {
    register.handovers.last() is some(added)
      and identical(register.handovers, old register.handovers + [added])
      and (added.item, added.to, added.on) == (item, to, today)
      and added.until == if change is :check_off(_, _, _, until) { until } else { none }
  } else if change is :clear_out(items, _, _) and succeeds {
    records_giving(register.handovers, old register.handovers, items, today)
  } else {
    identical(register.handovers, old register.handovers)
  }

  claim if change is :hand_over(id, :given_away) | :check_off(id, :given_away, _, _) and succeeds {
    register.items.get(id)?.terms == :gift
  }

  claim if change is :clear_out(ids, _, _) and succeeds {
    every id in ids { register.items.get(id)?.terms == :gift }
  }

  // There's just one way to make a promise, and it's always checked against the others.
  claim every wish in register.wishes {
    if wish.answer is :promised and not (old register.wishes).has(wish) {
      change == :promise(wish.item, wish.child)
    }
  }

  claim if change is :promise(item, child) and succeeds {
    promises.is_fair_promise(old register, register, item, child, today)
  }

  claim if change is :check_off(item, _, _, _) and succeeds {
    promises.costs_no_promised_month(old register, register, item, today)
  }

  // Nor does a promise lapse, except by a change that's about that child or that item.
  claim every wish in old register.wishes {
    wish.answer is :declined or register.wishes.has(wish) or ends(change, wish)
  }

  // No edit overwrites a record that its author hasn't seen. Heights aren't part of a child's form.
  claim every id, household in old register.households {
    register.households.get(id) is not some(now)
      or now == household
      or change == :save_household(now, household)
  }

  claim every id, child in old register.children {
    register.children.get(id) is not some(now)
      or now == Child { ..child, heights: now.heights }
      or (change is :save_child(_, some(was)) and child == Child { ..was, heights: child.heights })
  }

  claim every id, item in old register.items {
    register.items.get(id) is not some(now) or now == item or change == :save_item(now, item)
  }

  claim every id, gathering in old register.gatherings {
    register.gatherings.get(id) is not some(now)
      or now == gathering
      or change == :save_gathering(now, gathering)
  }

  if is_stale(change, register) { fail Refusal.changed_meanwhile }
  before = copy register
  match change {
    :save_household(household, _) => register.save_household(household)
    :remove_household(id) => register.remove_household(id)
    :save_child(child, was) => {
      register.save_child(child)
      if was?.household is some(household) and household != child.household {
        register.add_former_home(FormerHome { child: child.id, household, left_on: today })
      }
    }
    :remove_child(id) => register.remove_child(id)
    :measure(child, height) => register.measure(child, height, today)
    :forget_height(child, on) => register.forget_height(child, on)
    :add_items(items) => register.add_items(items)
    :save_item(item, _) => register.save_item(item)
    :remove_item(id) => register.remove_item(id)
    :save_gathering(gathering, _) => register.save_gathering(gathering)
    :remove_gathering(id) => register.remove_gathering(id)
    :promise(item, child) => promises.promise(edit register, item, child, today)
    :decline(item, child) => register.set_answer(item, child, :declined)
    :withdraw(item, child) => register.set_answer(item, child, none)
    :hand_over(item, to) => register.hand_over(item, to, today)
    :clear_out(items, household, years) => give_away(edit register, items, household, years, today)

    // This is the only edit that may leave the bags' lines held.
    :check_off(item, to, gathering, until) =>
      return check_off(edit register, item, to, gathering, until, today)
  }

  if register != before { register.revise_lists(today) }
}
