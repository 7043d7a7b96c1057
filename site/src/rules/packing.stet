// The lists that the family acts on: those for a gathering, and the errands that can't wait for
// one.
import ./clothes { Item }
import ./family { Gathering, Household }
import ./lacks { Lack, lacks_of, year_from }
import ./months { Month, Span, month_of }
import ./moves { Move }
import ./plan { Plan, Trip }
import ./register { Register }
import ./route { Wearer }

// Something that has to be sent becomes an errand this many months before it's needed.
const months_of_notice = 2

pub data Bag { household: Household, moves: List<Move> }

// `counts_on` has what reaches the child some other way in the coming year. It isn't lacking, but
// it won't be in anyone's bag.
pub data Outlook { wearer: Wearer, receives: List<Item>, counts_on: List<Trip>, lacks: List<Lack> }

pub data Packing { period: Span, bags: List<Bag>, outlooks: List<Outlook> }

fn all_trips(plan: Plan) -> List<Trip> { plan.journeys.flat_map(journey => journey.trips) }

pub fn carried_at(gathering: Gathering, plan: Plan) -> List<Move> {
  all_trips(plan).filter(trip => trip.occasion?.id == gathering.id).map(trip => trip.move)
}

pub fn packing_for(gathering: Gathering, plan: Plan, register: Register) -> Packing {
  period = year_from(max(month_of(gathering.on), plan.now))
  trips = all_trips(plan)
  carried = carried_at(gathering, plan)
  bags = gathering.guests.filter_map(id => register.households.get(id)).map(household => {
    Bag { household, moves: carried.filter(move => move.from == household.id) }
  })

  outlooks = plan.wearers.filter(wearer => gathering.guests.has(wearer.household)).map(wearer => {
    Outlook {
      wearer,
      receives: carried.filter(move => is_for(move, wearer)).map(move => move.item),
      counts_on: trips.filter(
        trip => comes_separately(trip, gathering, period) and is_for(trip.move, wearer)
      ),
      lacks: lacks_of(plan, wearer, register.children[wearer.id].needs, period),
    }
  })

  Packing { period, bags, outlooks }
}

fn is_for(move: Move, wearer: Wearer) -> Bool {
  move.purpose is :wear(turn) and turn.wearer.id == wearer.id
}

fn comes_separately(trip: Trip, gathering: Gathering, period: Span) -> Bool {
  trip.occasion?.id != gathering.id
    and trip.move.purpose is :wear(turn)
    and turn.months.first <= period.last
    and turn.months.last >= period.first
}

fn is_pressing(move: Move, now: Month) -> Bool {
  // A loan may be due on the first of a month, so it's announced while it's still being worn.
  if move.deadline() is some(due) and month_of(due) <= now + 1 { return true }
  move.ready <= now
    and (move.purpose is not :wear(turn) or turn.months.first <= now + months_of_notice)
}

// Returns the next move of each item that no gathering will carry in time, most urgent first.
pub fn errands_in(plan: Plan) -> List<Move> {
  moves = plan.journeys
    .filter_map(journey => journey.trips.first())
    .filter(trip => trip.occasion is none and is_pressing(trip.move, plan.now))
    .map(trip => trip.move)

  moves.sorted_by(move => match move.purpose {
    :wear(turn) => (0, turn.months.first)
    :go_home => (1, 0)
    :give_away => (2, 0)
  })
}
