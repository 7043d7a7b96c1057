// Lines up the wearers of every item. It grants the offers in three steps: to those with a right to
// the item, then by need, and then as spares.
import ./checklists { Line }
import ./clothes { Item, ItemId, Kind }
import ./family { ChildId, HouseholdId }
import ./months { Month, Span, runs_where }
import ./offers { Offer, is_left_for, offers_in_order }
import ./register { Register }
import ./route { Route, Turn, Wearer }

// It isn't worth sending something to another household for fewer months than this.
const months_worth_a_trip = 2

// Months of the offer at this position that were still open when they were last looked at.
data Stretch { at: Int, months: Span, rank: Rank }

// The months in which each child has been given something of each kind.
data Provided { months: Map<(ChildId, Kind), List<Span>> = Map() }

// Returns a route for each item that's still in the family. One that's among the `packed` lines
// begins as its line says.
pub fn line_up(register: Register, now: Month, packed: [Line] = []) -> Map<ItemId, Route> {
  claim every id, item in register.items {
    result.has(id) == (register.whereabouts(item) is :place(_))
  }

  claim every id, route in result { register.items.get(id) == route.item }
  claim every _, route in result {
    every turn in route.turns { turn.wearer.is_true_to(register) }
  }

  // Neither a need nor anything else takes a packed line's month, or a promised one, from its
  // child.
  claim every id, route in result {
    every wearer: Wearer {
      every month: Month {
        if route.gives(wearer, month) { is_left_for(wearer, id, month, register, now, packed) }
      }
    }
  }

  var routes = Map<ItemId, Route>()
  for id, item in register.items {
    if register.whereabouts(item) is :place(_) { routes[id] = Route(item) }
  }

  offers = offers_in_order(register, now, packed)
  var provided = Provided {}

  // Single months are left for a second pass, so that they can't get in the way of a longer turn.
  spec empty = routes
  for is_second_pass in [false, true] {
    invariant builds_on(routes, empty, offers)

    for offer in offers {
      invariant builds_on(routes, empty, offers)

      if offer.reason.is_a_right() {
        grant_open(offer, edit routes, edit provided, now, is_second_pass)
      }
    }

    for round in 1..=(offers.map(offer => offer.needed).max() else 0) {
      invariant builds_on(routes, empty, offers)

      meet_needs(round, offers, edit routes, edit provided, now, is_second_pass)
    }

    for offer in offers {
      invariant builds_on(routes, empty, offers)

      if not offer.reason.is_a_right() {
        grant_open(offer, edit routes, edit provided, now, is_second_pass)
      }
    }
  }

  prove every _, route in routes {
    every turn in route.turns { route.gives(turn.wearer, turn.months.first) }
  }

  routes
}

// The same items have routes, no child has lost a month, and each month that's new was on offer.
spec fn builds_on(
  routes: Map<ItemId, Route>,
  earlier: Map<ItemId, Route>,
  offers: [Offer],
) -> Bool {
  (every id, _ in earlier { routes.has(id) }) and every id, route in routes {
    earlier.get(id) is some(was) and adds_to(id, route, was, offers)
  }
}

spec fn adds_to(item: ItemId, route: Route, was: Route, offers: [Offer]) -> Bool {
  route.item == was.item and every wearer: Wearer {
    every month: Month {
      if was.gives(wearer, month) {
        route.gives(wearer, month)
      } else if route.gives(wearer, month) {
        offers.any(it => it.item == item and it.wearer == wearer and it.has(month))
      } else {
        true
      }
    }
  }
}

// Gives the child whatever is still open of the offer.
fn grant_open(
  offer: Offer,
  edit routes: Map<ItemId, Route>,
  edit provided: Provided,
  now: Month,
  is_second_pass: Bool,
) {
  claim builds_on(routes, old routes, [offer])

  edit route = routes[offer.item]
  kind = route.item.kind
  open_runs = runs_where(max(offer.months.first, offer.earliest), offer.months.last, month => {
    route.is_free(offer.wearer.household, Span { first: month, last: month })
      and (offer.is_firm
        or not kind.is_number_enough
        or provided.count(offer.wearer.id, kind, month) < max(offer.needed, 1))
  })

  for months in open_runs {
    grant(offer, months, edit route, edit provided, now, is_second_pass)
  }
}

// Brings as many children as it can up to this round's number of each kind that they need.
fn meet_needs(
  round: Int,
  offers: [Offer],
  edit routes: Map<ItemId, Route>,
  edit provided: Provided,
  now: Month,
  is_second_pass: Bool,
) {
  // No need takes a month that's been granted, as those of a promise or a packed line have.
  claim builds_on(routes, old routes, offers)

  var open = Heap<Stretch>()
  for at, offer in offers {
    if offer.needed < round or offer.reason.is_a_right() { continue }
    route = routes[offer.item]
    for months in short_runs(offer, offer.months, round, route, provided) {
      open.push(Stretch { at, months, rank: rank_of(offer, months, route.item, now) }, goes_before)
    }
  }

  // A stretch that has lost months can only fall in rank, so one that's on top and whole is the
  // best.
  while open.pop(goes_before) is some(best) {
    invariant builds_on(routes, old routes, offers)
    invariant every it in open.items() {
      0 <= it.at < offers.size
        and offers[it.at].has(it.months.first)
        and offers[it.at].has(it.months.last)
    }

    offer = offers[best.at]
    edit route = routes[offer.item]
    spec was = route
    for months in short_runs(offer, best.months, round, route, provided) {
      invariant adds_to(offer.item, route, was, offers)

      if months == best.months {
        grant(offer, months, edit route, edit provided, now, is_second_pass)
      } else {
        open.push(
          Stretch { ..best, months, rank: rank_of(offer, months, route.item, now) },
          goes_before,
        )
      }
    }
  }
}

// The parts of `within` in which the item is free, and the child has fewer than the round's number.
fn short_runs(
  offer: Offer,
  within: Span,
  round: Int,
  route: Route,
  provided: Provided,
) -> List<Span> {
  (wearer, kind) = (offer.wearer, route.item.kind)
  runs_where(max(within.first, offer.earliest), within.last, month => {
    route.is_free(wearer.household, Span { first: month, last: month })
      and wearer.is_in_season(kind, month)
      and provided.count(wearer.id, kind, month) < round
  })
}

// Who comes first by need. The fields count from the top, and the lowest goes first, so false comes
// before true.
data Rank {
  has_to_wait: Bool,  // It doesn't begin this month in the house where the item is.
  shortness: Int,
  is_not_the_owners: Bool,
  first_month: Month,
  is_elsewhere: Bool,
  seniority: Int,
}

Rank is Ordered

fn rank_of(offer: Offer, months: Span, item: Item, now: Month) -> Rank {
  is_elsewhere = offer.wearer.household != offer.holder
  Rank {
    has_to_wait: is_elsewhere or months.first != now,
    shortness: -months.length(),
    is_not_the_owners: offer.wearer.household != item.owner,
    first_month: months.first,
    is_elsewhere,
    seniority: offer.seniority,
  }
}

fn goes_before(one: Stretch, other: Stretch) -> Bool { one.rank < other.rank }

// Gives the child these months, unless they're too few to be worth it.
fn grant(
  offer: Offer,
  months: Span,
  edit route: Route,
  edit provided: Provided,
  now: Month,
  is_second_pass: Bool,
) {
  proved require offer.has(months.first) and offer.has(months.last)
  claim adds_to(offer.item, route, old route, [offer])

  turn = Turn { wearer: offer.wearer, months }

  // A month just before the child's own turn is worth it, since the item is to be sent anyway.
  needs_no_trip = household_before(route, months.first, offer.holder) == turn.wearer.household
  is_worthwhile = offer.is_firm
    or months.length() >= months_worth_a_trip
    or (needs_no_trip and (is_second_pass or months.first == now))
    or (is_second_pass and route.turns.any(other => turn.leads_to(other)))
  if is_worthwhile and route.add(turn) {
    provided.months.get_or_insert((offer.wearer.id, route.item.kind), []).push(months)
  }
}

fn Provided.count(self, child: ChildId, kind: Kind, month: Month) -> Int {
  spans = @months.get((child, kind)) else return 0
  spans.count(it => it.has(month))
}

fn household_before(route: Route, month: Month, holder: HouseholdId) -> HouseholdId {
  route.turns.last_where(turn => turn.months.last < month)?.wearer.household else holder
}
