// What a household could do without, if it only keeps what will be worn in the next few years.
import time { Date }
import ./clothes { Item, ItemId }
import ./family { ChildId, HouseholdId }
import ./handovers { Handover }
import ./months { Month, month_of }
import ./moves { could_be_worn, is_outgrown }
import ./plan { Journey, Plan, plan_for }
import ./register { Refusal, Register }
import ./route { Turn }

pub type Years = Int where 1 <= it <= 3

// A line of the list. `next` is the item's first turn that's still to come.
pub data Surplus { item: Item, next: Turn? }

// Whether no child is to have the item from this month until just before `end`.
spec fn is_idle(item: ItemId, plan: Plan, end: Month) -> Bool {
  every child: ChildId {
    every month: Month {
      if plan.now <= month < end { not plan.gives(item, child, month) }
    }
  }
}

// Whether it's recorded as being with a child who could still wear it, and hasn't been skipped.
spec fn is_under_a_child(journey: Journey, plan: Plan, register: Register) -> Bool {
  any wearer in plan.wearers {
    journey.place.child == wearer.id
      and register.answer(journey.route.item.id, wearer.id) != :declined
      and not is_outgrown(journey.route.item, [wearer], plan.now)
  }
}

// Whether some baby could still wear it as a newborn, and it hasn't been turned down for them.
spec fn is_for_a_newborn(item: Item, plan: Plan, register: Register) -> Bool {
  any baby in plan.wearers {
    baby.could_wear_as_a_newborn(item, plan.now) and not register.is_turned_down(baby.id, item)
  }
}

// Whether it's promised to a child who has a month in it still to come, or any bag has it.
spec fn is_counted_on(item: ItemId, plan: Plan, register: Register) -> Bool {
  (any child: ChildId {
    any month: Month {
      month >= plan.now
        and plan.gives(item, child, month)
        and register.answer(item, child) == :promised
    }
  })
    or any journey in plan.journeys {
      any trip in journey.trips { trip.move.item.id == item and trip.occasion is not none }
    }
}

spec fn is_surplus(
  journey: Journey,
  household: HouseholdId,
  years: Years,
  plan: Plan,
  register: Register,
) -> Bool {
  journey.place.household == household
    and is_idle(journey.route.item.id, plan, plan.now + 12 * years)
    and journey.route.item.terms is :gift
    and not is_under_a_child(journey, plan, register)
    and not is_for_a_newborn(journey.route.item, plan, register)
    and not is_counted_on(journey.route.item.id, plan, register)
}

// Those with nobody next come first, and then the longest wait. Ties stay as they were entered.
pub fn surplus_in(
  household: HouseholdId,
  years: Years,
  plan: Plan,
  register: Register,
) -> List<Surplus> {
  // Nothing on the list has a turn in that time, or is wanted back.
  claim every line in result {
    is_idle(line.item.id, plan, plan.now + 12 * years) and line.item.terms is :gift
  }

  // Nor is anyone counting on it for later.
  claim every line in result { not is_counted_on(line.item.id, plan, register) }

  // Nor could a baby who's on the way wear it at birth, unless it's been turned down for them.
  claim every line in result {
    every baby in plan.wearers {
      if baby.will_wear_at_birth(line.item, plan.now) {
        register.is_turned_down(baby.id, line.item)
      }
    }
  }

  // Apart from loans and what's kept for a child, it has just what's idle in that house.
  claim every line in result {
    plan.journeys.any(journey => journey.route.item == line.item)
  }

  claim every journey in plan.journeys {
    result.any(line => line.item.id == journey.route.item.id)
      == is_surplus(journey, household, years, plan, register)
  }

  // A line names the first child who's to have the item, and when, unless nobody is.
  claim every line in result {
    if line.next is some(turn) {
      turn.months.first >= plan.now
        and plan.gives(line.item.id, turn.wearer.id, turn.months.first)
        and is_idle(line.item.id, plan, turn.months.first)
    } else {
      every end: Month { is_idle(line.item.id, plan, end) }
    }
  }

  claim every at in 1..result.size {
    if result[at - 1].next is some(earlier) {
      result[at].next is some(later) and later.months.first <= earlier.months.first
    }
  }

  var lines = List<Surplus>()
  for done, journey in plan.journeys {
    invariant every at, it in plan.journeys {
      lines.any(line => line.item.id == it.route.item.id)
        == (at < done and is_surplus(it, household, years, plan, register))
    }

    if journey.place.household != household or has_to_stay(journey, plan, register) { continue }

    // A line that's held may be for months that are over.
    next = journey.route.turns.first_where(turn => turn.months.last >= plan.now)
    if next is some(turn) and turn.months.first < plan.now + 12 * years {
      prove plan.gives(journey.route.item.id, turn.wearer.id, max(turn.months.first, plan.now))
      continue
    }

    lines.push(Surplus { item: journey.route.item, next })
  }

  lines.sorted_by(line => if line.next is some(turn) { (1, -turn.months.first) } else { (0, 0) })
}

// Whether the item stays off the list however long it has to wait for a turn.
fn has_to_stay(journey: Journey, plan: Plan, register: Register) -> Bool {
  proved require plan.journeys.has(journey)
  claim result
    == (journey.route.item.terms is not :gift
      or is_under_a_child(journey, plan, register)
      or is_for_a_newborn(journey.route.item, plan, register)
      or is_counted_on(journey.route.item.id, plan, register))
  claim result or every baby in plan.wearers {
    if baby.will_wear_at_birth(journey.route.item, plan.now) {
      register.is_turned_down(baby.id, journey.route.item)
    }
  }

  item = journey.route.item
  is_in_a_bag = journey.trips.any(trip => trip.occasion is not none)
  if item.is_wanted_back() or is_in_a_bag { return true }

  // The child who has it has yet to outgrow it.
  holders = plan.wearers.filter(wearer => {
    journey.place.child == wearer.id and register.answer(item.id, wearer.id) != :declined
  })

  if could_be_worn(item, holders, plan.now) { return true }

  for baby in plan.wearers {
    if baby.could_wear_as_a_newborn(item, plan.now) and register.would_take(baby.id, item) {
      return true
    }
  }

  // A promised turn is still to come.
  prove every turn in journey.route.turns { plan.gives(item.id, turn.wearer.id, turn.months.last) }
  journey.route.turns.any(turn => {
    turn.months.last >= plan.now and register.answer(item.id, turn.wearer.id) == :promised
  })
}

// The handovers are the earlier ones, and then one that gives away each of these items, in order.
pub spec fn records_giving(
  handovers: [Handover],
  earlier: [Handover],
  items: [ItemId],
  on: Date,
) -> Bool {
  handovers.size == earlier.size + items.size
    and identical(handovers[..earlier.size], earlier)
    and every at, added in handovers[earlier.size..] {
      (added.item, added.to, added.on) == (items[at], :given_away, on)
        and added.gathering is none
        and added.until is none
    }
}

// Gives them all away, or none. The list is drawn up again, since another tab or a new month may
// have changed it since it was shown.
pub fn give_away(
  edit register: Register,
  items: [ItemId],
  household: HouseholdId,
  years: Years,
  today: Date,
) {
  claim if fails {
    identical(register, old register)
  } else {
    records_giving(register.handovers, old register.handovers, items, today)
  }

  // Nothing goes that's wanted back, or is in another house, or is to be worn in that time.
  claim if succeeds {
    every id in items {
      (old register.items).get(id) is some(item)
        and item.terms is :gift
        and (old register).whereabouts(item).as_place()?.household == household
        and is_idle(id, plan_for(old register, today), month_of(today) + 12 * years)
    }
  }

  // No child loses a promised month, however far off, and nothing is taken out of a bag.
  claim if succeeds {
    every id in items {
      not is_counted_on(id, plan_for(old register, today), old register)
    }
  }

  listed = surplus_in(household, years, plan_for(register, today), register)
  if not items.all(id => listed.any(line => line.item.id == id)) { fail Refusal.list_changed }

  var trial = copy register
  for id in items { trial.hand_over(id, :given_away, today) }
  register = trial
}
