// The trips that an item has to make: to each wearer in turn, and then home or out of the family.
import time { Date }
import ./clothes { Item, Place }
import ./family { Gathering, HouseholdId }
import ./handovers { Destination }
import ./months { Month, month_of }
import ./route { Route, Turn, Wearer }

// Nobody wants to store a coat for more than a year before it fits.
const months_ahead = 12

// A gathering's lists stay open for a few days after it, to be ticked off.
const days_to_tick_off = 3

pub type Purpose = wear(Turn) | go_home | give_away

// `ready` is the first month in which nobody at `from` is still wearing the item.
pub type Move {
  pub readonly item: Item,
  pub readonly from: HouseholdId,
  pub readonly ready: Month,
  pub readonly purpose: Purpose,
}
  // Only this file can make a move, so nothing on the page can suggest giving away a loan.
  claim if @purpose is :give_away { @item.terms is :gift }

// Returns none for something that leaves the family.
pub fn Move.to(self) -> HouseholdId? {
  match @purpose {
    :wear(turn) => turn.wearer.household
    :go_home => @item.owner
    :give_away => none
  }
}

// What to record once the move has been made.
pub fn Move.destination(self) -> Destination {
  match @purpose {
    :wear(turn) => :place(turn.wearer.place())
    :go_home => :place(Place { household: @item.owner })
    :give_away => :given_away
  }
}

// `takers` are the children who haven't turned the item down.
pub fn moves_along(route: Route, holder: HouseholdId, takers: [Wearer], now: Month) -> List<Move> {
  claim every move in result { move.item == route.item }

  // A loan ends up with its owner.
  claim if route.item.terms is :loan(_) {
    if result.last() is some(last) {
      last.to() == route.item.owner
    } else {
      holder == route.item.owner
    }
  }

  // Nothing is given away while a child in the family could still wear it.
  claim every move in result {
    if move.purpose is :give_away {
      every taker in takers {
        every month in move.ready..=taker.growth.last_month() {
          not (taker.fits(move.item, month) and move.item.season.is_on(taker.climate, month))
        }
      }
    }
  }

  item = route.item
  var moves = List<Move>(), from = holder, ready = now
  for turn in route.turns {
    if turn.wearer.household != from {
      moves.push(Move { item, from, ready, purpose: purpose_of_trip(item, turn) })
    }

    (from, ready) = (turn.wearer.household, turn.months.last + 1)
  }

  if item.is_wanted_back() {
    if from != item.owner { moves.push(Move { item, from, ready, purpose: :go_home }) }
  } else if not takers.any(taker => could_wear(taker, item, ready)) {
    moves.push(Move { item, from, ready, purpose: :give_away })
  }

  moves
}

// A loan goes home on its date, even if the owner's child won't fit it until later.
fn purpose_of_trip(item: Item, turn: Turn) -> Purpose {
  is_due_first = item.back_by() is some(due) and month_of(due) < turn.months.first
  if is_due_first and turn.wearer.household == item.owner { :go_home } else { :wear(turn) }
}

fn could_wear(wearer: Wearer, item: Item, from: Month) -> Bool {
  for month in max(from, wearer.growth.first_month())..=wearer.growth.last_month() {
    if item.season.is_on(wearer.climate, month) and wearer.fits(item, month) { return true }
  }

  false
}

// The date by which a move has to be made, if it takes a loan back to its owner.
pub fn Move.deadline(self) -> Date? {
  if @to() == @item.owner { @item.back_by() } else { none }
}

pub fn is_open(gathering: Gathering, today: Date) -> Bool {
  gathering.on.day_number() + days_to_tick_off >= today.day_number()
}

// Returns the first gathering at which the item can change hands. If there's none, it has to be
// sent some other way.
pub fn Move.occasion(self, gatherings: [Gathering], today: Date) -> Gathering? {
  gatherings.filter(it => @can_happen_at(it, today)).min_by(it => (it.on.day_number(), Int(it.id)))
}

fn Move.can_happen_at(self, gathering: Gathering, today: Date) -> Bool {
  to = @to() else return false
  month = month_of(max(gathering.on, today))
  if not is_open(gathering, today) or month < @ready { return false }
  if not gathering.guests.has(@from) or not gathering.guests.has(to) { return false }
  if @deadline() is some(due) and not is_soon_enough(gathering.on, due, today) { return false }
  :wear(turn) = @purpose else return true

  // It may come a month into the turn, as long as there's another month to wear it in.
  latest = max(turn.months.first, min(turn.months.first + 1, turn.months.last - 1))
  turn.months.first - months_ahead <= month <= latest
}

// A loan that's already overdue can wait until next month, but no longer.
fn is_soon_enough(on: Date, due: Date, today: Date) -> Bool {
  if due < today { month_of(on) <= month_of(today) + 1 } else { on <= due }
}
