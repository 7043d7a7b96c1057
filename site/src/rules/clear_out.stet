// What a household could do without, if it only keeps what will be worn in the next few years.
import ./clothes { Item, ItemId }
import ./family { ChildId, HouseholdId }
import ./months { Month }
import ./moves { could_be_worn, is_outgrown }
import ./plan { Journey, Plan }
import ./register { Register }
import ./route { Turn }

pub type Years = Int where 1 <= it <= 3

// A line of the list. `next` is the item's first turn that's still to come.
pub data Surplus { item: Item, next: Turn? }

// Whether no child is to have the item from this month until just before `end`.
spec fn is_idle(item: ItemId, plan: Plan, end: Month) -> Bool {
  every child: ChildId {
    every month in plan.now..end { not plan.gives(item, child, month) }
  }
}

// Whether it's recorded as being with a child who could still wear it, and hasn't been skipped.
spec fn is_under_a_child(journey: Journey, plan: Plan, register: Register) -> Bool {
  any wearer in plan.wearers {
    journey.place.child == wearer.id
      and register.answer(journey.route.item.id, wearer.id) != :declined
      and not is_outgrown(journey.route.item, [wearer], plan.now)
  }
}

// Those with nobody next come first, and then the longest wait. Ties stay as they were entered.
pub fn surplus_in(
  household: HouseholdId,
  years: Years,
  plan: Plan,
  register: Register,
) -> List<Surplus> {
  // Nothing on the list has a turn in that time, or is wanted back.
  claim every line in result {
    is_idle(line.item.id, plan, plan.now + 12 * years) and line.item.terms is :gift
  }

  // Apart from loans and what a child has yet to outgrow, it has just what's idle in that house.
  claim every line in result {
    plan.journeys.any(journey => journey.route.item == line.item)
  }

  claim every journey in plan.journeys {
    result.any(line => line.item.id == journey.route.item.id)
      == (journey.place.household == household
        and is_idle(journey.route.item.id, plan, plan.now + 12 * years)
        and journey.route.item.terms is :gift
        and not is_under_a_child(journey, plan, register))
  }

  // A line names the first child who's to have the item, and when, unless nobody is.
  claim every line in result {
    if line.next is some(turn) {
      plan.gives(line.item.id, turn.wearer.id, turn.months.first)
        and is_idle(line.item.id, plan, turn.months.first)
    } else {
      every end: Month { is_idle(line.item.id, plan, end) }
    }
  }

  claim every at in 1..result.size {
    if result[at - 1].next is some(earlier) {
      result[at].next is some(later) and later.months.first <= earlier.months.first
    }
  }

  var lines = List<Surplus>()
  for journey in plan.journeys {
    if journey.place.household != household or has_to_stay(journey, plan, register) { continue }

    // A line that's held may be for months that are over.
    next = journey.route.turns.first_where(turn => turn.months.last >= plan.now)
    if next is some(turn) and turn.months.first < plan.now + 12 * years { continue }
    lines.push(Surplus { item: journey.route.item, next })
  }

  lines.sorted_by(line => if line.next is some(turn) { (1, -turn.months.first) } else { (0, 0) })
}

fn has_to_stay(journey: Journey, plan: Plan, register: Register) -> Bool {
  item = journey.route.item
  keepers = plan.wearers.filter(wearer => {
    journey.place.child == wearer.id and register.answer(item.id, wearer.id) != :declined
  })

  item.is_wanted_back() or could_be_worn(item, keepers, plan.now)
}
