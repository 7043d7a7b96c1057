// The lists that the family acts on: those for a gathering, and the errands that can't wait for
// one.
import ./clothes { Item }
import ./family { Gathering, Household, HouseholdId }
import ./lacks { Lack, lacks_of, tell_all, year_from }
import ./months { Month, Span, month_of }
import ./moves { Move }
import ./plan { Journey, Plan, Trip, month_of_lists }
import ./register { Register }
import ./route { Wearer }

// Something that has to be sent becomes an errand this many months before it's needed.
const months_of_notice = 2

pub data Bag { household: Household, moves: List<Move> }

// `counts_on` has what reaches the child some other way in the coming year. It isn't lacking, but
// it won't be in anyone's bag.
pub data Outlook { wearer: Wearer, receives: List<Item>, counts_on: List<Trip>, lacks: List<Lack> }

pub data Packing { period: Span, bags: List<Bag>, outlooks: List<Outlook> }

fn all_trips(plan: Plan) -> List<Trip> { plan.journeys.flat_map(journey => journey.trips) }

// The month in which a gathering's handovers are planned to be made.
spec fn month_at(gathering: Gathering, plan: Plan) -> Month {
  max(month_of(gathering.on), month_of_lists(gathering, plan.held, plan.now))
}

// The move is the journey's trip at this position, and it's made at this gathering. The item is
// with the sender by then, and only a child of the household that takes it is due to be wearing it.
spec fn is_made_at(
  gathering: Gathering,
  move: Move,
  journey: Journey,
  at: Size,
  plan: Plan,
) -> Bool {
  trips = journey.trips
  at < trips.size
    and trips[at] == Trip { move, occasion: gathering }
    and (if at == 0 {
      journey.place.household == move.from
    } else {
      trips[at - 1].move.to() == move.from
    })
    and (every earlier in 0..at {
      trips[earlier].occasion is not some(other)
        or month_at(other, plan) < month_at(gathering, plan)
    })
    and every turn in journey.route.turns {
      if turn.months.has(month_at(gathering, plan)) { turn.wearer.household == move.to() }
    }
}

// Both households are coming, and the one that's to bring the item will have it.
pub spec fn can_be_brought(move: Move, gathering: Gathering, plan: Plan) -> Bool {
  gathering.guests.has(move.from)
    and (move.to() is some(to) and gathering.guests.has(to))
    and any journey in plan.journeys {
      any at in 0..journey.trips.size { is_made_at(gathering, move, journey, at, plan) }
    }
}

pub spec fn is_each_item_once(moves: [Move]) -> Bool {
  every later in 0..moves.size {
    every earlier in 0..later { moves[earlier].item.id != moves[later].item.id }
  }
}

pub fn carried_at(gathering: Gathering, plan: Plan) -> List<Move> {
  claim is_each_item_once(result)
  claim every move in result { can_be_brought(move, gathering, plan) }
  claim every journey in plan.journeys {
    every trip in journey.trips {
      if trip.occasion == gathering { result.has(trip.move) }
    }
  }

  var moves = List<Move>()
  for done, journey in plan.journeys {
    invariant every move in moves {
      any earlier in 0..done { move.item == plan.journeys[earlier].route.item }
    }

    at = journey.trips.find_where(trip => trip.occasion == gathering) else continue
    proof has_one_trip_there(gathering, journey, at, plan)
    moves.push(journey.trips[at].move)
  }

  moves
}

proof fn has_one_trip_there(gathering: Gathering, journey: Journey, at: Size, plan: Plan) {
  require at < journey.trips.size and journey.trips[at].occasion == gathering
  require every trip in journey.trips {
    if trip.occasion is some(other) {
      trip.move.suits(other, month_of_lists(other, plan.held, plan.now))
    }
  }

  claim is_made_at(gathering, journey.trips[at].move, journey, at, plan)
  claim every other in 0..journey.trips.size {
    other == at or journey.trips[other].occasion != gathering
  }
}

pub fn packing_for(gathering: Gathering, plan: Plan, register: Register) -> Packing {
  // An item is in one bag at most, and only once.
  claim every bag in result.bags { is_each_item_once(bag.moves) }
  claim every later in 0..result.bags.size {
    every earlier in 0..later {
      every one in result.bags[earlier].moves {
        every other in result.bags[later].moves { one.item.id != other.item.id }
      }
    }
  }

  // It's brought by a household that's coming and will have it, for another that's coming.
  claim every bag in result.bags {
    every move in bag.moves {
      move.from == bag.household.id and can_be_brought(move, gathering, plan)
    }
  }

  // Nothing that the plan sends by this gathering is left out.
  claim every journey in plan.journeys {
    every trip in journey.trips {
      if trip.occasion == gathering and register.households.has(trip.move.from) {
        result.bags.any(bag => bag.moves.has(trip.move))
      }
    }
  }

  // Each child who's coming is told all that they'll lack in the year from then.
  claim result.period.first == max(month_of(gathering.on), plan.now)
    and result.period.length() == 12
  claim result.outlooks.map(it => it.wearer)
    == plan.wearers.filter(wearer => gathering.guests.has(wearer.household))
  claim every outlook in result.outlooks {
    register.children.get(outlook.wearer.id) is some(child)
      and tell_all(outlook.lacks, plan, outlook.wearer, child, result.period)
  }

  period = year_from(max(month_of(gathering.on), plan.now))
  trips = all_trips(plan)
  carried = carried_at(gathering, plan)
  bags = bags_for(gathering.guests, carried, register)
  outlooks = plan.wearers.filter(wearer => gathering.guests.has(wearer.household)).map(wearer => {
    Outlook {
      wearer,
      receives: carried.filter(move => is_for(move, wearer)).map(move => move.item),
      counts_on: trips.filter(
        trip => comes_separately(trip, gathering, period) and is_for(trip.move, wearer)
      ),
      lacks: lacks_of(plan, wearer, register.children[wearer.id], period),
    }
  })

  Packing { period, bags, outlooks }
}

// A household has one bag, even if a backup lists it twice among the guests.
fn bags_for(guests: [HouseholdId], carried: [Move], register: Register) -> List<Bag> {
  claim every later in 0..result.size {
    every earlier in 0..later { result[earlier].household.id != result[later].household.id }
  }

  claim every bag in result {
    guests.has(bag.household.id)
      and bag.moves == carried.filter(move => move.from == bag.household.id)
  }

  claim every id in guests {
    if register.households.has(id) { result.any(bag => bag.household.id == id) }
  }

  var bags = List<Bag>()
  for id in guests {
    household = register.households.get(id) else continue
    if bags.any(bag => bag.household.id == id) { continue }
    bags.push(Bag { household, moves: carried.filter(move => move.from == household.id) })
  }

  bags
}

fn is_for(move: Move, wearer: Wearer) -> Bool {
  move.purpose is :wear(turn) and turn.wearer.id == wearer.id
}

fn comes_separately(trip: Trip, gathering: Gathering, period: Span) -> Bool {
  trip.occasion != gathering
    and trip.move.purpose is :wear(turn)
    and turn.months.first <= period.last
    and turn.months.last >= period.first
}

fn is_pressing(move: Move, now: Month) -> Bool {
  // A loan may be due on the first of a month, so it's announced while it's still being worn.
  if move.deadline() is some(due) and month_of(due) <= now + 1 { return true }
  move.ready <= now
    and (move.purpose is not :wear(turn) or turn.months.first <= now + months_of_notice)
}

// Returns the next move of each item that no gathering will carry in time, most urgent first.
pub fn errands_in(plan: Plan) -> List<Move> {
  // An errand is an item's next trip, and is in no bag.
  claim every move in result {
    any journey in plan.journeys { journey.trips.first() == Trip { move, occasion: none } }
  }

  // If a loan's next trip is home, and it's due by next month, it's an errand unless it's in a bag.
  claim every journey in plan.journeys {
    if journey.route.item.terms is :loan(some(due))
        and month_of(due) <= plan.now + 1
        and journey.trips.first() is some(next)
        and next.move.to() == journey.route.item.owner {
      result.has(next.move) or next.occasion is not none
    }
  }

  moves = plan.journeys
    .filter_map(journey => journey.trips.first())
    .filter(trip => trip.occasion is none and is_pressing(trip.move, plan.now))
    .map(trip => trip.move)

  moves.sorted_by(move => match move.purpose {
    :wear(turn) => (0, turn.months.first)
    :go_home => (1, 0)
    :give_away => (2, 0)
  })
}
