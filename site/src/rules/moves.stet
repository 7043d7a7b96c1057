// The trips that an item has to make: to each wearer in turn, and then home or out of the family.
import time { Date }
import ./clothes { Item, Place }
import ./family { Gathering, HouseholdId }
import ./handovers { Destination }
import ./months { Month, Span, month_of }
import ./route { Route, Turn, Wearer }

// Nobody wants to store a coat for more than a year before it fits.
const months_ahead = 12

pub type Purpose = wear(Turn) | go_home | give_away

// `ready` is the first month in which nobody at `from` is still wearing the item.
pub type Move {
  pub readonly item: Item,
  pub readonly from: HouseholdId,
  pub readonly ready: Month,
  pub readonly purpose: Purpose,
}
  // Only this file can make a move, so nothing on the page can suggest giving away a loan.
  claim if @purpose is :give_away { @item.terms is :gift }

// Returns none for something that leaves the family.
pub fn Move.to(self) -> HouseholdId? {
  match @purpose {
    :wear(turn) => turn.wearer.household
    :go_home => @item.owner
    :give_away => none
  }
}

// What to record once the move has been made.
pub fn Move.destination(self) -> Destination {
  claim result.as_place()?.household == @to()
  claim (result is :given_away) == (@purpose is :give_away)

  match @purpose {
    :wear(turn) => :place(turn.wearer.place())
    :go_home => :place(Place { household: @item.owner })
    :give_away => :given_away
  }
}

// The last month of the turn that it's for, which is recorded with it.
pub fn Move.until(self) -> Month? {
  if @purpose is :wear(turn) { turn.months.last } else { none }
}

// Each move begins where the one before it ended, once the child whom that was for has finished.
pub spec fn follow_on(moves: [Move], holder: HouseholdId) -> Bool {
  (moves.is_empty() or moves[0].from == holder)
    and (every at in 1..moves.size { moves[at - 1].to() == moves[at].from })
    and every later in 0..moves.size {
      every earlier in 0..later {
        moves[earlier].purpose is :wear(turn) and turn.months.last < moves[later].ready
      }
    }
}

// Each turn is over before the item is ready to leave, or else is one that the move leads to.
pub spec fn Move.waits_for(self, turn: Turn) -> Bool {
  turn.months.last < @ready or match @purpose {
    :wear(next) => (turn.wearer == next.wearer and turn.months.first == next.months.first)
      or next.months.last < turn.months.first
    :go_home => turn.wearer.household == @item.owner
    :give_away => false
  }
}

// From this month on, none of these children fits the item while it's in season.
pub spec fn is_outgrown(item: Item, children: [Wearer], from: Month) -> Bool {
  every child in children {
    every month in from..=child.growth.last_month() {
      not (child.fits(item, month) and item.is_in_season(child.climate, month))
    }
  }
}

// `takers` are the children who haven't turned the item down, and `packed` has the months on its
// line, if that's held.
pub fn moves_along(
  route: Route,
  holder: HouseholdId,
  takers: [Wearer],
  now: Month,
  packed: Span?,
) -> List<Move> {
  claim every move in result { move.item == route.item and move.to() != move.from }
  claim follow_on(result, holder)
  claim every move in result {
    move.from == holder or any turn in route.turns { turn.wearer.household == move.from }
  }

  claim every move in result {
    every turn in route.turns { move.waits_for(turn) }
  }

  // A loan ends up with its owner.
  claim if route.item.terms is :loan(_) {
    if result.last() is some(last) {
      last.to() == route.item.owner
    } else {
      holder == route.item.owner
    }
  }

  // It's free to go by the month when it's due, or at once if that has passed.
  claim if route.item.terms is :loan(some(due)) and result.last() is some(last) {
    last.ready <= max(now, month_of(due))
  }

  // Nothing is given away while a child in the family could still wear it.
  claim every move in result {
    if move.purpose is :give_away { is_outgrown(move.item, takers, move.ready) }
  }

  claim every move in result {
    every baby in takers {
      if move.purpose is :give_away { not baby.will_wear_at_birth(move.item, move.ready) }
    }
  }

  item = route.item
  var moves = List<Move>(), from = holder, ready = now
  for at, turn in route.turns {
    invariant from == if at == 0 { holder } else { route.turns[at - 1].wearer.household }
    invariant ready == if at == 0 { now } else { route.turns[at - 1].months.last + 1 }
    invariant follow_on(moves, holder)
    invariant if moves.last() is some(last) { last.to() == from } else { from == holder }

    // A loan that has gone home to meet its date never leaves again.
    invariant every move in moves {
      match move.purpose {
        :wear(next) => next.months.last < ready
        :go_home => from == item.owner and item.terms is :loan(some(due)) and month_of(due) < ready
        :give_away => false
      }
    }

    if turn.wearer.household != from {
      moves.push(Move {
        item,
        from,
        ready,
        purpose: purpose_of_trip(item, as_packed(turn, packed)),
      })
    }

    (from, ready) = (turn.wearer.household, turn.months.last + 1)
  }

  if item.is_wanted_back() {
    if from != item.owner { moves.push(Move { item, from, ready, purpose: :go_home }) }
  } else if not could_be_worn(item, takers, ready) {
    moves.push(Move { item, from, ready, purpose: :give_away })
  }

  moves
}

// A line that's held stays as it was, even if its turn has gained more months since.
fn as_packed(turn: Turn, packed: Span?) -> Turn {
  months = packed else return turn
  if months.first == turn.months.first and months.last < turn.months.last {
    Turn { ..turn, months }
  } else {
    turn
  }
}

// A loan goes home on its date, even if the owner's child won't fit it until later.
fn purpose_of_trip(item: Item, turn: Turn) -> Purpose {
  is_due_first = item.back_by() is some(due) and month_of(due) < turn.months.first
  if is_due_first and turn.wearer.household == item.owner { :go_home } else { :wear(turn) }
}

pub fn could_be_worn(item: Item, takers: [Wearer], from: Month) -> Bool {
  claim result == not is_outgrown(item, takers, from)
  claim result or every baby in takers { not baby.will_wear_at_birth(item, from) }

  for taker in takers {
    for month in max(from, taker.growth.first_month())..=taker.growth.last_month() {
      if item.is_in_season(taker.climate, month) and taker.fits(item, month) { return true }
    }
  }

  false
}

// The date by which a move has to be made, if it takes a loan back to its owner.
pub fn Move.deadline(self) -> Date? {
  if @to() == @item.owner { @item.back_by() } else { none }
}

// Both households are coming, the item is free by then, and the turn that it's for isn't over.
pub spec fn Move.suits(self, gathering: Gathering, now: Month) -> Bool {
  month = max(month_of(gathering.on), now)
  gathering.guests.has(@from)
    and @to() is some(to)
    and gathering.guests.has(to)
    and @ready <= month
    and if @purpose is :wear(turn) { month <= turn.months.last } else { true }
}

// Returns the first gathering at which the item can change hands. If there's none, it has to be
// sent some other way.
pub fn Move.occasion(self, gatherings: [Gathering], today: Date) -> Gathering? {
  claim if result is some(gathering) {
    gatherings.has(gathering) and @suits(gathering, month_of(today)) and gathering.is_open(today)
  }

  // A loan isn't kept for a gathering that comes after it's due, unless it's overdue already.
  claim if result is some(gathering) and @to() == @item.owner and @item.terms is :loan(some(due)) {
    gathering.on <= due or (due < today and month_of(gathering.on) <= month_of(today) + 1)
  }

  gatherings.filter(it => @can_happen_at(it, today)).min_by(it => (it.on.day_number(), Int(it.id)))
}

fn Move.can_happen_at(self, gathering: Gathering, today: Date) -> Bool {
  to = @to() else return false
  month = max(month_of(gathering.on), month_of(today))
  if not gathering.is_open(today) or month < @ready { return false }
  if not gathering.guests.has(@from) or not gathering.guests.has(to) { return false }
  if @deadline() is some(due) and not is_soon_enough(gathering.on, due, today) { return false }
  :wear(turn) = @purpose else return true

  // It may come a month into the turn, as long as there's another month to wear it in.
  latest = max(turn.months.first, min(turn.months.first + 1, turn.months.last - 1))
  turn.months.first - months_ahead <= month <= latest
}

// A loan that's already overdue can wait until next month, but no longer.
fn is_soon_enough(on: Date, due: Date, today: Date) -> Bool {
  if due < today { month_of(on) <= month_of(today) + 1 } else { on <= due }
}
