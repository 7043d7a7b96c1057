// Promises: how one is made, which months it holds, and what has become of it. The register only
// stores them. A promise is *kept* once the child has had the item, and a month of it is *lost* if
// the plan no longer gives it to them, so a promise that was kept can still lose months.
import time { Date }
import ./clothes { Item, ItemId, Place }
import ./family { ChildId }
import ./handovers { Handover }
import ./months {
  Month, Span, covers, from_month, is_in, month_of, overlap_from, runs_where, without,
}
import ./plan { Plan, plan_for }
import ./register { Refusal, Register, Wish }
import ./route { Route, Turn, Wearer }

// A promise is fair if the plan has a turn for it, and takes no month from any earlier promise.
pub spec fn is_fair_promise(
  was: Register,
  now: Register,
  item: ItemId,
  child: ChildId,
  today: Date,
) -> Bool {
  now.answer(item, child) == :promised
    and plan_for(now, today).has_turn(item, child)
    and every wish in was.wishes {
      every month: Month {
        if wish.answer is :promised
            and month >= month_of(today)
            and plan_for(was, today).gives(wish.item, wish.child, month) {
          plan_for(now, today).gives(wish.item, wish.child, month)
        }
      }
    }
}

// Promises the child whichever months the plan can give them, unless there are none or an earlier
// promise would lose by it.
pub fn promise(edit register: Register, item: ItemId, child: ChildId, today: Date) {
  claim if fails {
    identical(register, old register)
  } else {
    is_fair_promise(old register, register, item, child, today)
  }

  // It adds this promise, in place of any earlier answer, and touches no other.
  claim every wish in old register.wishes {
    register.wishes.has(wish) or (wish.item == item and wish.child == child)
  }

  var trial = copy register
  trial.revise_lists(today)
  trial.set_answer(item, child, :promised)
  offered = plan_for(trial, today).months_of(item, child)
  trial.set_answer(item, child, :promised, months: offered)
  after = plan_for(trial, today)
  if not after.has_turn(item, child) { fail Refusal.already_spoken_for }

  // A child who has the item comes before a promise, even if they had been skipped until now.
  earlier = register.wishes.filter(wish => wish.answer is :promised)
  if not earlier.is_empty() {
    before = plan_for(register, today)
    if not earlier.all(wish => loses_no_month(before, after, wish.item, wish.child)) {
      fail Refusal.already_spoken_for
    }
  }

  register = trial
}

// Whether the child still has every month to come that they had in the item. A line that's held may
// begin with a month that's over.
fn loses_no_month(before: Plan, after: Plan, item: ItemId, child: ChildId) -> Bool {
  claim result == every month: Month {
    if month >= before.now and before.gives(item, child, month) { after.gives(item, child, month) }
  }

  covers(after.months_of(item, child), from_month(before.months_of(item, child), before.now))
}

// Returns a route of just the promised turns for each item that has any. Nobody else is offered
// those months, or the ones for travel beside them. Of two turns that have come to clash, it has
// the earlier promise's.
pub fn reservations_in(register: Register, wearers: [Wearer], now: Month) -> Map<ItemId, Route> {
  var reservations = Map<ItemId, Route>()
  for wish in register.wishes {
    item = register.items.get(wish.item) else continue
    wearer = wearers.first_where(it => it.id == wish.child) else continue
    for promised in wish.months {
      for months in still_suitable(promised, item, wearer) {
        if months.last < now or was_overruled(register, wish, months) { continue }
        to_come = Span { first: max(months.first, now), last: months.last }
        _ = reservations.get_or_insert(item.id, Route(item)).add(Turn { wearer, months: to_come })
      }
    }
  }

  reservations
}

fn still_suitable(promised: Span, item: Item, wearer: Wearer) -> List<Span> {
  first = max(promised.first, wearer.growth.first_month())
  last = min(promised.last, wearer.growth.last_month())
  runs_where(first, last, month => {
    wearer.fits(item, month)
      and item.is_in_season(wearer.climate, month)
      and wearer.may_have(item, month)
  })
}

// The plan never asks for an item to be handed to another child in the middle of a promised turn.
// A family that does so has ended that turn. A check-off, which has a last month, only does what
// the plan asked for, however late it's recorded.
fn was_overruled(register: Register, wish: Wish, months: Span) -> Bool {
  handovers_after(register, wish).any(handover => {
    handover.until is none
      and months.has(month_of(handover.on))
      and handover.to.as_place()?.child is some(child)
      and child != wish.child
  })
}

// Of two promises that clash, the one that was made first, and so has the lower number, is served.
pub fn promise_order(register: Register, item: ItemId, child: ChildId) -> Int {
  register.wishes.find_where(wish => wish.item == item and wish.child == child)
    else panic("the item is promised to the child")
}

// Whether a promise lets a child stay first in line after `last`, the end of the line that was
// checked off for them. It doesn't if that would put them ahead of another child's promised months.
pub fn lifts_last_month(register: Register, item: ItemId, child: ChildId, last: Month) -> Bool {
  register.answer(item, child) == :promised and not register.wishes.any(wish => {
    wish.item == item and wish.child != child and wish.months.any(span => span.last > last)
  })
}

// Returns the promised months, from this one on, in which the child is no longer to have the item.
pub fn lost_months(plan: Plan, wish: Wish) -> List<Span> {
  claim every month: Month {
    is_in(result, month)
      == (month >= plan.now
        and is_in(wish.months, month)
        and not plan.gives(wish.item, wish.child, month))
  }

  given = plan.months_of(wish.item, wish.child)
  var lost = from_month(wish.months, plan.now)
  for done, span in given {
    invariant every month: Month {
      is_in(lost, month)
        == (month >= plan.now and is_in(wish.months, month) and not is_in(given[..done], month))
    }

    lost = without(lost, span)
  }

  lost
}

// Each child still has every month to come that's promised to them in the item, and that they had.
pub spec fn costs_no_promised_month(
  was: Register,
  now: Register,
  item: ItemId,
  today: Date,
) -> Bool {
  every wish in was.wishes {
    every month: Month {
      if wish.item == item
          and month >= month_of(today)
          and is_in(wish.months, month)
          and plan_for(was, today).gives(item, wish.child, month) {
        plan_for(now, today).gives(item, wish.child, month)
      }
    }
  }
}

pub fn loses_no_promised_month(was: Register, now: Register, item: ItemId, today: Date) -> Bool {
  claim result == costs_no_promised_month(was, now, item, today)

  // Most items aren't promised, and then it takes no plan to tell.
  promises = was.wishes.filter(
    wish => wish.item == item and wish.months.any(it => it.last >= month_of(today))
  )
  if promises.is_empty() { return true }
  (before, after) = (plan_for(was, today), plan_for(now, today))
  promises.all(wish => covers(lost_months(before, wish), lost_months(after, wish)))
}

// Whether the month is a promised one that's still to come. Any will do for a promise that was
// saved without its months.
spec fn counts_toward(wish: Wish, month: Month, now: Month) -> Bool {
  wish.months.is_empty() or (month >= now and is_in(wish.months, month))
}

// The promises that have none of their months left, as after a growth spurt, and weren't kept.
pub fn broken_promises(plan: Plan, register: Register) -> List<Wish> {
  claim every wish in result { register.wishes.has(wish) }
  claim every wish in register.wishes {
    result.has(wish)
      == (wish.answer is :promised
        and not was_kept_by_handover(register, wish)
        and not was_kept_at_home(register, wish, plan.wearers, plan.now)
        and every month: Month {
          not (plan.gives(wish.item, wish.child, month) and counts_toward(wish, month, plan.now))
        })
  }

  register.wishes.filter(wish => {
    wish.answer is :promised
      and not was_kept_by_handover(register, wish)
      and not has_months_left(plan, wish)
      and not was_kept_at_home(register, wish, plan.wearers, plan.now)
  })
}

fn has_months_left(plan: Plan, wish: Wish) -> Bool {
  claim result == any month: Month {
    plan.gives(wish.item, wish.child, month) and counts_toward(wish, month, plan.now)
  }

  if wish.months.is_empty() { return plan.has_turn(wish.item, wish.child) }
  overlap_from(plan.now, plan.months_of(wish.item, wish.child), wish.months)
}

// Whether the child had the item when the promise was made, or has been handed it since.
pub fn was_kept_by_handover(register: Register, wish: Wish) -> Bool {
  spec had_it_first =
    register.items.get(wish.item) is some(item) and item.first_place.child == wish.child
  spec first = if wish.was_unmoved { 0 } else { wish.since }
  claim result
    == ((wish.was_unmoved and had_it_first) or any at in first..register.handovers.size {
      register.handovers[at].item == wish.item
        and register.handovers[at].to is :place(place)
        and place.child == wish.child
    })

  place_when_made(register, wish)?.child == wish.child
    or handovers_after(register, wish).any(it => it.to.as_place()?.child == wish.child)
}

fn place_when_made(register: Register, wish: Wish) -> Place? {
  at = wish.latest_handover() else return register.items.get(wish.item)?.first_place
  latest = try register.handovers.get(at)
  if latest.item == wish.item { latest.to.as_place() } else { none }
}

// The item's handovers that were recorded after the promise was made.
pub fn handovers_after(register: Register, wish: Wish) -> List<Handover> {
  first = if wish.latest_handover() is some(at) { min(at + 1, register.handovers.size) } else { 0 }
  register.handovers[first..].filter(handover => handover.item == wish.item)
}

// The plan asks for no handover within a house. So a promise has been kept once one of its months
// has ended with the item in the child's household, unless that turn had been overruled by then.
fn was_kept_at_home(register: Register, wish: Wish, wearers: [Wearer], now: Month) -> Bool {
  item = register.items.get(wish.item) else return false
  wearer = wearers.first_where(it => it.id == wish.child) else return false
  for promised in wish.months {
    turns = still_suitable(promised, item, wearer)
    for month in max(promised.first, wearer.growth.first_month())..=min(promised.last, now - 1) {
      first = turns.first_where(turn => turn.has(month))?.first else promised.first
      if register.was_at_home(item, register.children[wish.child], month)
          and not was_overruled(register, wish, Span { first, last: month }) {
        return true
      }
    }
  }

  false
}
