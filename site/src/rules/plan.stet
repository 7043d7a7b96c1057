// All that the page proposes, worked out from the register and today's date.
import time { Date }
import ./clothes { ItemId, Place }
import ./family { ChildId, Gathering }
import ./months { Month, Span, month_of }
import ./moves { Move, moves_along }
import ./planner
import ./register { Refusal, Register, Wish }
import ./route { Route, Turn, Wearer, wearers_in }

// `occasion` is the gathering that carries the move, if any does.
pub data Trip { move: Move, occasion: Gathering? }

// `place` is where the item is now.
pub type Journey {
  pub readonly route: Route,
  pub readonly place: Place,
  pub readonly trips: List<Trip>,
}
  claim every trip in @trips { trip.move.item == @route.item }

pub type Stop = trip(Trip) | turn(Turn)

// Returns the trips and the turns together, in the order that they'll happen.
pub fn Journey.stops(self) -> List<Stop> {
  (@trips.map(trip => Stop.trip(trip)) + @route.turns.map(turn => Stop.turn(turn))).sorted_by(
    stop => match stop {
      :trip(trip) => trip.move.ready
      :turn(turn) => turn.months.first
    }
  )
}

// Who is likely to get the item next, which may be a brother or a sister.
pub fn Journey.next_place(self) -> Place? {
  @stops()
    .filter_map(stop => match stop {
      :trip(trip) => trip.move.destination().as_place()
      :turn(turn) => some(turn.wearer.place())
    })
    .first_where(place => place != @place)
}

pub data Plan { now: Month, wearers: List<Wearer>, journeys: List<Journey> }

pub fn plan_for(register: Register, today: Date) -> Plan {
  claim result.now == month_of(today) and result.wearers == wearers_in(register)

  // Everything that's still in the family is planned for, from where it is now.
  claim every id, item in register.items {
    if register.whereabouts(item) is :place(_) {
      result.journeys.any(journey => journey.route.item.id == id)
    }
  }

  claim every journey in result.journeys {
    register.whereabouts(journey.route.item) == :place(journey.place)
  }

  // No item has two routes, and each route goes by what's recorded now.
  claim every later in 0..result.journeys.size {
    every earlier in 0..later {
      result.journeys[earlier].route.item.id != result.journeys[later].route.item.id
    }
  }

  claim every journey in result.journeys {
    register.items.get(journey.route.item.id) == journey.route.item
      and (every turn in journey.route.turns { turn.wearer.is_true_to(register) })
  }

  now = month_of(today)
  wearers = wearers_in(register)
  gatherings = register.gatherings.values()
  routes = planner.line_up(register, now)
  var journeys = List<Journey>()
  for _, route in routes {
    invariant every journey in journeys { not _rest.has(journey.route.item.id) }

    :place(place) =
      register.whereabouts(route.item) else panic("only what's still here has a route")
    takers = wearers.filter(wearer => register.would_take(wearer.id, route.item))
    trips = moves_along(route, place.household, takers, now)
      .map(move => Trip { move, occasion: move.occasion(gatherings, today) })
    journeys.push(Journey { route, place, trips })
  }

  Plan { now, wearers, journeys }
}

pub fn Plan.journey(self, item: ItemId) -> read Journey? {
  @journeys.first_where(journey => journey.route.item.id == item)
}

pub fn Plan.wearer(self, child: ChildId) -> read Wearer? {
  @wearers.first_where(it => it.id == child)
}

// Counts the items whose wearers or months differ between two plans.
pub fn Plan.changes_since(self, earlier: Plan) -> Int {
  @journeys.count(
    journey => earlier.journey(journey.route.item.id)?.schedule() != journey.schedule()
  )
}

fn Journey.schedule(self) -> List<(ChildId, Span)> {
  @route.turns.map(turn => (turn.wearer.id, turn.months))
}

// The promises that the plan has no turn for, as after a growth spurt. One that was kept by a
// handover doesn't count.
pub fn Plan.broken_promises(self, register: Register) -> List<Wish> {
  register.wishes.filter(wish => {
    wish.answer is :promised
      and not register.history(wish.item).any(it => it.to.as_place()?.child == wish.child)
      and not @has_turn(wish.item, wish.child)
  })
}

fn Plan.has_turn(self, item: ItemId, child: ChildId) -> Bool {
  @journey(item) is some(journey) and journey.route.turns.any(turn => turn.wearer.id == child)
}

// Makes a promise, unless the plan would be unable to keep it.
pub fn promise(edit register: Register, item: ItemId, child: ChildId, today: Date) {
  var trial = copy register
  trial.set_answer(item, child, :promised)
  if not plan_for(trial, today).has_turn(item, child) { fail Refusal.already_spoken_for }
  register = trial
}
