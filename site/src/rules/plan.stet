// All that the page proposes, worked out from the register and today's date.
import time { Date }
import ./checklists { Checklists, are_drawn_by, held_on, line_for, packed_on, still_open }
import ./clothes { Item, ItemId, Place }
import ./family { ChildId, Gathering }
import ./months { Month, Span, is_in, month_of }
import ./moves { Move, follow_on, is_outgrown, moves_along }
import ./planner
import ./register { Register }
import ./route { Route, Turn, Wearer, wearers_in }

// `occasion` is the gathering that carries the move, if any does.
pub data Trip { move: Move, occasion: Gathering? }

// `place` is where the item is now.
pub type Journey {
  pub readonly route: Route,
  pub readonly place: Place,
  pub readonly trips: List<Trip>,
}
  claim every trip in @trips { trip.move.item == @route.item }
  claim follow_on(@trips.map(trip => trip.move), @place.household)
  claim every trip in @trips {
    every turn in @route.turns { trip.move.waits_for(turn) }
  }
  // A loan ends up with its owner.
  claim if @route.item.terms is :loan(_) {
    if @trips.last() is some(last) {
      last.move.to() == @route.item.owner
    } else {
      @place.household == @route.item.owner
    }
  }

// No trip that comes before the turn is waiting for a gathering after this month.
pub spec fn Journey.has_arrived(self, turn: Turn, month: Month) -> Bool {
  every trip in @trips {
    if trip.move.ready <= turn.months.last and trip.occasion is some(gathering) {
      month_of(gathering.on) <= month
    }
  }
}

// The month from which the child has the item, since a gathering may bring it late.
pub fn Journey.arrival(self, turn: Turn) -> Month {
  claim every month: Month {
    (result <= month) == (turn.months.first <= month and @has_arrived(turn, month))
  }

  var arrival = turn.months.first
  for trip in @trips {
    if trip.move.ready <= turn.months.last and trip.occasion is some(gathering) {
      arrival = max(arrival, month_of(gathering.on))
    }
  }

  arrival
}

pub type Stop = trip(Trip) | turn(Turn)

// Returns the trips and the turns together, in the order that they'll happen.
pub fn Journey.stops(self) -> List<Stop> {
  (@trips.map(trip => Stop.trip(trip)) + @route.turns.map(turn => Stop.turn(turn))).sorted_by(
    stop => match stop {
      :trip(trip) => trip.move.ready
      :turn(turn) => turn.months.first
    }
  )
}

// Who is likely to get the item next, which may be a brother or a sister.
pub fn Journey.next_place(self) -> Place? {
  @stops()
    .filter_map(stop => match stop {
      :trip(trip) => trip.move.destination().as_place()
      :turn(turn) => some(turn.wearer.place())
    })
    .first_where(place => place != @place)
}

pub type Plan {
  pub readonly now: Month,
  pub readonly wearers: List<Wearer>,
  pub readonly journeys: List<Journey>,
  pub readonly held: Checklists,  // The lists of gatherings under way, which it was made around.
}
  // No item has two routes.
  claim every later in 0..@journeys.size {
    every earlier in 0..later {
      @journeys[earlier].route.item.id != @journeys[later].route.item.id
    }
  }
  claim every journey in @journeys {
    every trip in journey.trips {
      if trip.occasion is some(gathering) {
        trip.move.suits(gathering, month_of_lists(gathering, @held, @now))
      }
    }
  }
  // A gathering whose lists are held carries only what's in them.
  claim every journey in @journeys {
    every trip in journey.trips {
      if trip.occasion is some(gathering) and @held.get(gathering.id) is some(list) {
        line_for(trip.move) is some(line) and list.lines.has(line)
      }
    }
  }

// The month that a gathering's lines go by.
pub spec fn month_of_lists(gathering: Gathering, held: Checklists, now: Month) -> Month {
  if held.get(gathering.id) is some(list) { month_of(list.drawn_on) } else { now }
}

// Whether the plan has this child in this item in this month.
pub spec fn Plan.gives(self, item: ItemId, child: ChildId, month: Month) -> Bool {
  any journey in @journeys {
    journey.route.item.id == item
      and any turn in journey.route.turns { turn.wearer.id == child and turn.months.has(month) }
  }
}

// The harm that a route's rules are there to prevent: two families counting on the same snowsuit.
pub proof fn one_child_at_a_time(
  plan: Plan,
  item: ItemId,
  one: ChildId,
  other: ChildId,
  month: Month,
) {
  claim if plan.gives(item, one, month) and plan.gives(item, other, month) { one == other }
}

pub fn plan_for(register: Register, today: Date) -> Plan {
  plan_around(held_on(register, today), register, today)
}

// Each item in the lists of a gathering that's under way goes there first, and nothing else does.
pub fn plan_around(lists: Checklists, register: Register, today: Date) -> Plan {
  claim result.now == month_of(today) and result.wearers == wearers_in(register)

  // Everything that's still in the family is planned for, from where it is now.
  claim every id, item in register.items {
    if register.whereabouts(item) is :place(_) {
      result.journeys.any(journey => journey.route.item.id == id)
    }
  }

  claim every journey in result.journeys {
    register.whereabouts(journey.route.item) == :place(journey.place)
  }

  // Each route goes by what's recorded now.
  claim every journey in result.journeys {
    register.items.get(journey.route.item.id) == journey.route.item
      and (every turn in journey.route.turns { turn.wearer.is_true_to(register) })
  }

  claim every journey in result.journeys {
    every trip in journey.trips { register.households.has(trip.move.from) }
  }

  // A loan is free to go home by its date, and isn't kept for a gathering that comes after that.
  claim every journey in result.journeys {
    if journey.route.item.terms is :loan(some(due))
        and due >= today
        and journey.trips.last() is some(last) {
      last.move.ready <= month_of(due)
        and (last.occasion is not some(gathering) or gathering.on <= due)
    }
  }

  // Nothing is given away while a child who'd take it could still wear it.
  claim every journey in result.journeys {
    every trip in journey.trips {
      if trip.move.purpose is :give_away {
        is_outgrown(
          trip.move.item,
          takers_of(trip.move.item, result.wearers, register),
          trip.move.ready,
        )
      }
    }
  }

  // Nor while the child who has it could, unless they've been skipped for it.
  claim every journey in result.journeys {
    every trip in journey.trips {
      every wearer in result.wearers {
        if trip.move.purpose is :give_away
            and journey.place.child == wearer.id
            and register.answer(journey.route.item.id, wearer.id) != :declined {
          is_outgrown(trip.move.item, [wearer], trip.move.ready)
        }
      }
    }
  }

  // Nor before the birth of a baby who could wear it then, and hasn't turned it down.
  claim every journey in result.journeys {
    every trip in journey.trips {
      every baby in result.wearers {
        if trip.move.purpose is :give_away
            and baby.will_wear_at_birth(trip.move.item, trip.move.ready) {
          register.is_turned_down(baby.id, trip.move.item)
        }
      }
    }
  }

  held = still_open(lists, register, today)
  now = month_of(today)
  wearers = wearers_in(register)
  gatherings = register.gatherings.values()
  lines = held.values().flat_map(list => list.lines)
  routes = planner.line_up(register, now, packed: lines)
  var journeys = List<Journey>()
  for _, route in routes {
    invariant every journey in journeys { not _rest.has(journey.route.item.id) }

    :place(place) =
      register.whereabouts(route.item) else panic("only what's still here has a route")
    takers = takers_of(route.item, wearers, register)
    packed = lines.first_where(line => line.item == route.item.id)?.months
    trips = moves_along(
      route,
      place.household,
      takers,
      free_from(route.item.id, held, today),
      packed,
    ).map(move => Trip { move, occasion: occasion_for(move, gatherings, held, today) })
    journeys.push(Journey { route, place, trips })
  }

  Plan { now, wearers, journeys, held }
}

// An item that's packed has been free to leave since its line was drawn up.
fn free_from(item: ItemId, held: Checklists, today: Date) -> Month {
  claim if are_drawn_by(held, today) { result <= month_of(today) }

  month_of(packed_on(item, held) else today)
}

fn occasion_for(move: Move, gatherings: [Gathering], held: Checklists, today: Date) -> Gathering? {
  claim if result is some(gathering) {
    move.suits(gathering, month_of_lists(gathering, held, month_of(today)))
  }

  claim if result is some(gathering)
      and move.to() == move.item.owner
      and move.item.terms is :loan(some(due)) {
    gathering.on <= due or due < today or not are_drawn_by(held, today)
  }

  claim if result is some(gathering) and held.get(gathering.id) is some(list) {
    line_for(move) is some(line) and list.lines.has(line)
  }

  for gathering in gatherings {
    if held.get(gathering.id) is some(list)
        and line_for(move) is some(line)
        and list.lines.has(line) {
      return move.occasion([gathering], list.drawn_on)
    }
  }

  // While an item is packed, its further trips wait for a gathering that hasn't begun.
  is_packed = packed_on(move.item.id, held) is not none
  open = gatherings.filter(it => not held.has(it.id) and not (is_packed and it.on <= today))
  move.occasion(open, today)
}

fn takers_of(item: Item, wearers: [Wearer], register: Register) -> List<Wearer> {
  claim every wearer in wearers { result.has(wearer) == register.would_take(wearer.id, item) }

  wearers.filter(wearer => register.would_take(wearer.id, item))
}

pub fn Plan.journey(self, item: ItemId) -> read Journey? {
  @journeys.first_where(journey => journey.route.item.id == item)
}

pub fn Plan.wearer(self, child: ChildId) -> read Wearer? {
  @wearers.first_where(it => it.id == child)
}

// Counts the items whose wearers or months differ between two plans.
pub fn Plan.changes_since(self, earlier: Plan) -> Int {
  @journeys.count(
    journey => earlier.journey(journey.route.item.id)?.schedule() != journey.schedule()
  )
}

fn Journey.schedule(self) -> List<(ChildId, Span)> {
  @route.turns.map(turn => (turn.wearer.id, turn.months))
}

pub fn Plan.has_turn(self, item: ItemId, child: ChildId) -> Bool {
  claim result == any month: Month { @gives(item, child, month) }

  spans = @months_of(item, child)
  prove if spans.first() is some(span) {
    is_in(spans, span.first) and @gives(item, child, span.first)
  }

  not spans.is_empty()
}

pub fn Plan.months_of(self, item: ItemId, child: ChildId) -> List<Span> {
  claim every month: Month { is_in(result, month) == @gives(item, child, month) }

  journey = @journey(item) else return []
  journey.route.turns.filter(turn => turn.wearer.id == child).map(turn => turn.months)
}
