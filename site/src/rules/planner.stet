// Lines up the wearers of every item. It lists each stretch in which some child could wear some
// item, and grants them in three steps: to those with a right to it, then by need, and then as
// spares.
import ./checklists { Line }
import ./clothes { Item, ItemId, Kind, Place }
import ./family { ChildId, HouseholdId }
import ./months { Month, Span, month_of, runs_where }
import ./promises { lifts_last_month, promise_order, reservations_in }
import ./register { Register }
import ./route { Route, Turn, Wearer, months_of_travel, wearers_in }
import ./sizes

// It isn't worth sending something to another household for fewer months than this.
const months_worth_a_trip = 2

// Why a child might get an item, from the strongest reason to the weakest.
type Reason =
  | in_a_bag
  | wearing_it
  | promised
  | was_handed_it
  | lenders_child
  | owners_child
  | lives_with_it
  | cousin

fn Reason.is_a_right(self) -> Bool { Int(self) <= Int(Reason.lenders_child) }

data Offer {
  item: ItemId,
  holder: HouseholdId,
  wearer: Wearer,
  months: Span,
  reason: Reason,
  is_firm: Bool,    // It's granted even if it's short, or the child has enough of the kind.
  earliest: Month,  // No month before this is granted.
  needed: Int,      // How many of the kind the child needs.
  seniority: Int,   // The lowest is the elder child's, and then that of whatever was entered first.
}

// Months of the offer at this position that were still open when they were last looked at.
data Stretch { at: Int, months: Span, rank: (Bool, Int, Bool, Month, Bool, Int) }

// The months in which each child has been given something of each kind.
data Provided { months: Map<(ChildId, Kind), List<Span>> = Map() }

// A month on the item's packed line is that line's child's. Any other isn't promised to someone
// else.
spec fn is_left_for(
  wearer: Wearer,
  item: ItemId,
  month: Month,
  register: Register,
  now: Month,
  packed: [Line],
) -> Bool {
  if lines_by_item(packed).get(item) is some(line)
      and line.months is some(months)
      and months.has(month) {
    line.to == wearer.place()
  } else if reservations_in(register, wearers_in(register), now).get(item) is some(reserved) {
    every turn in reserved.turns { turn.wearer.id == wearer.id or not turn.months.has(month) }
  } else {
    true
  }
}

fn lines_by_item(packed: [Line]) -> Map<ItemId, Line> { Map.of(packed, line => (line.item, line)) }

spec fn Offer.has(self, month: Month) -> Bool { @months.has(month) and month >= @earliest }

spec fn Offer.is_fair(self, register: Register, now: Month, packed: [Line]) -> Bool {
  every month in max(@months.first, @earliest)..=@months.last {
    is_left_for(@wearer, @item, month, register, now, packed)
  }
}

// Returns a route for each item that's still in the family. One that's among the `packed` lines
// begins as its line says.
pub fn line_up(register: Register, now: Month, packed: [Line] = []) -> Map<ItemId, Route> {
  claim every id, item in register.items {
    result.has(id) == (register.whereabouts(item) is :place(_))
  }

  claim every id, route in result { register.items.get(id) == route.item }
  claim every _, route in result {
    every turn in route.turns { turn.wearer.is_true_to(register) }
  }

  // Neither a need nor anything else takes a packed line's month, or a promised one, from its
  // child.
  claim every id, route in result {
    every wearer: Wearer {
      every month: Month {
        if route.gives(wearer, month) { is_left_for(wearer, id, month, register, now, packed) }
      }
    }
  }

  var routes = Map<ItemId, Route>()
  for id, item in register.items {
    if register.whereabouts(item) is :place(_) { routes[id] = Route(item) }
  }

  offers = offers_in_order(register, now, packed)
  var provided = Provided {}

  // Single months are left for a second pass, so that they can't get in the way of a longer turn.
  spec empty = routes
  for is_second_pass in [false, true] {
    invariant builds_on(routes, empty, offers)

    for offer in offers {
      invariant builds_on(routes, empty, offers)

      if offer.reason.is_a_right() {
        grant_open(offer, edit routes, edit provided, now, is_second_pass)
      }
    }

    for round in 1..=(offers.map(offer => offer.needed).max() else 0) {
      invariant builds_on(routes, empty, offers)

      meet_needs(round, offers, edit routes, edit provided, now, is_second_pass)
    }

    for offer in offers {
      invariant builds_on(routes, empty, offers)

      if not offer.reason.is_a_right() {
        grant_open(offer, edit routes, edit provided, now, is_second_pass)
      }
    }
  }

  prove every _, route in routes {
    every turn in route.turns { route.gives(turn.wearer, turn.months.first) }
  }

  routes
}

// The same items have routes, no child has lost a month, and each month that's new was on offer.
spec fn builds_on(
  routes: Map<ItemId, Route>,
  earlier: Map<ItemId, Route>,
  offers: [Offer],
) -> Bool {
  (every id, _ in earlier { routes.has(id) }) and every id, route in routes {
    earlier.get(id) is some(was) and adds_to(id, route, was, offers)
  }
}

spec fn adds_to(item: ItemId, route: Route, was: Route, offers: [Offer]) -> Bool {
  route.item == was.item and every wearer: Wearer {
    every month: Month {
      if was.gives(wearer, month) {
        route.gives(wearer, month)
      } else if route.gives(wearer, month) {
        offers.any(it => it.item == item and it.wearer == wearer and it.has(month))
      } else {
        true
      }
    }
  }
}

// Gives the child whatever is still open of the offer.
fn grant_open(
  offer: Offer,
  edit routes: Map<ItemId, Route>,
  edit provided: Provided,
  now: Month,
  is_second_pass: Bool,
) {
  claim builds_on(routes, old routes, [offer])

  edit route = routes[offer.item]
  kind = route.item.kind
  open_runs = runs_where(max(offer.months.first, offer.earliest), offer.months.last, month => {
    route.is_free(offer.wearer.household, Span { first: month, last: month })
      and (offer.is_firm
        or not kind.is_number_enough
        or provided.count(offer.wearer.id, kind, month) < max(offer.needed, 1))
  })

  for months in open_runs {
    grant(offer, months, edit route, edit provided, now, is_second_pass)
  }
}

// Brings as many children as it can up to this round's number of each kind that they need.
fn meet_needs(
  round: Int,
  offers: [Offer],
  edit routes: Map<ItemId, Route>,
  edit provided: Provided,
  now: Month,
  is_second_pass: Bool,
) {
  // No need takes a month that's been granted, as those of a promise or a packed line have.
  claim builds_on(routes, old routes, offers)

  var open = Heap<Stretch>()
  for at, offer in offers {
    if offer.needed < round or offer.reason.is_a_right() { continue }
    route = routes[offer.item]
    for months in short_runs(offer, offer.months, round, route, provided) {
      open.push(Stretch { at, months, rank: rank_of(offer, months, route.item, now) }, goes_before)
    }
  }

  // A stretch that has lost months can only fall in rank, so one that's on top and whole is the
  // best.
  while open.pop(goes_before) is some(best) {
    invariant builds_on(routes, old routes, offers)
    invariant every it in open.items() {
      0 <= it.at < offers.size
        and offers[it.at].has(it.months.first)
        and offers[it.at].has(it.months.last)
    }

    offer = offers[best.at]
    edit route = routes[offer.item]
    spec was = route
    for months in short_runs(offer, best.months, round, route, provided) {
      invariant adds_to(offer.item, route, was, offers)

      if months == best.months {
        grant(offer, months, edit route, edit provided, now, is_second_pass)
      } else {
        open.push(
          Stretch { ..best, months, rank: rank_of(offer, months, route.item, now) },
          goes_before,
        )
      }
    }
  }
}

// The parts of `within` in which the item is free, and the child has fewer than the round's number.
fn short_runs(
  offer: Offer,
  within: Span,
  round: Int,
  route: Route,
  provided: Provided,
) -> List<Span> {
  (wearer, kind) = (offer.wearer, route.item.kind)
  runs_where(max(within.first, offer.earliest), within.last, month => {
    route.is_free(wearer.household, Span { first: month, last: month })
      and wearer.is_in_season(kind, month)
      and provided.count(wearer.id, kind, month) < round
  })
}

// The lowest goes first.
fn rank_of(
  offer: Offer,
  months: Span,
  item: Item,
  now: Month,
) -> (Bool, Int, Bool, Month, Bool, Int) {
  is_elsewhere = offer.wearer.household != offer.holder
  (
    is_elsewhere or months.first != now,
    -months.length(),
    offer.wearer.household != item.owner,
    months.first,
    is_elsewhere,
    offer.seniority,
  )
}

fn goes_before(one: Stretch, other: Stretch) -> Bool { one.rank < other.rank }

// Gives the child these months, unless they're too few to be worth it.
fn grant(
  offer: Offer,
  months: Span,
  edit route: Route,
  edit provided: Provided,
  now: Month,
  is_second_pass: Bool,
) {
  proved require offer.has(months.first) and offer.has(months.last)
  claim adds_to(offer.item, route, old route, [offer])

  turn = Turn { wearer: offer.wearer, months }

  // A month just before the child's own turn is worth it, since the item is to be sent anyway.
  needs_no_trip = household_before(route, months.first, offer.holder) == turn.wearer.household
  is_worthwhile = offer.is_firm
    or months.length() >= months_worth_a_trip
    or (needs_no_trip and (is_second_pass or months.first == now))
    or (is_second_pass and route.turns.any(other => turn.leads_to(other)))
  if is_worthwhile and route.add(turn) {
    provided.months.get_or_insert((offer.wearer.id, route.item.kind), []).push(months)
  }
}

fn Provided.count(self, child: ChildId, kind: Kind, month: Month) -> Int {
  spans = @months.get((child, kind)) else return 0
  spans.count(it => it.has(month))
}

fn household_before(route: Route, month: Month, holder: HouseholdId) -> HouseholdId {
  route.turns.last_where(turn => turn.months.last < month)?.wearer.household else holder
}

fn offers_in_order(register: Register, now: Month, packed: [Line]) -> List<Offer> {
  claim every offer in result { offer.wearer.is_true_to(register) }
  claim every offer in result { offer.is_fair(register, now, packed) }

  places = Map.of(register.items.values(), item => (item.id, register.whereabouts(item)))
  wearers = wearers_in(register)
  reservations = reservations_in(register, wearers, now)
  lines = lines_by_item(packed)
  var offers = List<Offer>()
  for wearer in wearers {
    invariant every offer in offers { offer.is_fair(register, now, packed) }

    child = register.children[wearer.id]
    windows = Map.of(sizes.all_sizes, size => (size, wearer.months_in_size(size, now)))
    for id, item in register.items {
      invariant every offer in offers { offer.is_fair(register, now, packed) }

      :place(place) = places[id] else continue
      var earliest = now
      if lines.get(id) is some(line) {
        if line.to == wearer.place() and line.months is some(months) {
          offers.push(packed_offer(id, place.household, wearer, months, register))
        }

        earliest = first_month_after(line, item, wearer) else continue
      }

      window = windows[item.size] else continue
      if not register.would_take(wearer.id, item) { continue }
      is_promised = register.answer(id, wearer.id) is some(:promised)
      var stretches = wearer.months_to_wear(item, window)
      if reservations.get(id) is some(reserved) { stretches = reserved.left_for(wearer, stretches) }
      was_handed_it = place == wearer.place()
      until = if was_handed_it { first_in_line_until(id, wearer.id, register) } else { none }
      for months in stretches {
        invariant every offer in offers { offer.is_fair(register, now, packed) }

        offer = Offer {
          item: id,
          holder: place.household,
          wearer,
          months,
          reason: reason_for(
            wearer,
            item,
            place,
            was_handed_it and until is none,
            is_promised,
            months.has(now),
          ),
          is_firm: is_promised,
          earliest,
          needed: child.number_of(item.kind),
          seniority: offers.size,
        }

        prove offer.is_fair(register, now, packed)

        // A check-off gives a right to the months up to its last. For the rest, the child has the
        // offer that they'd have without it.
        if until is some(last) and months.first <= last {
          offers.push(Offer {
            ..offer,
            months: Span { ..months, last: min(months.last, last) },
            reason: if months.has(now) { :wearing_it } else { :was_handed_it },
          })
        }

        offers.push(offer)
      }
    }
  }

  // The sort is stable, so a tie goes to the elder child.
  offers.sort_by(
    offer => (
      Int(offer.reason),
      if offer.reason is :promised {
        promise_order(register, offer.item, offer.wearer.id)
      } else {
        0
      },
      -offer.months.length(),
      offer.months.first,
      offer.wearer.household != offer.holder,
    )
  )
  offers
}

// The last month of the line that was checked off for the child who has the item.
fn first_in_line_until(item: ItemId, child: ChildId, register: Register) -> Month? {
  last = try register.handed_until(item)
  if lifts_last_month(register, item, child, last) { none } else { last }
}

// A promised turn keeps a promise's rank, so that it displaces nothing that the child is wearing.
fn packed_offer(
  item: ItemId,
  holder: HouseholdId,
  wearer: Wearer,
  months: Span,
  register: Register,
) -> Offer {
  reason: Reason = if register.answer(item, wearer.id) is some(:promised) {
    :promised
  } else {
    :in_a_bag
  }

  Offer {
    item,
    holder,
    wearer,
    months,
    reason,
    is_firm: true,
    earliest: months.first,
    needed: 0,
    seniority: 0,
  }
}

// The first month that a packed item's line leaves for this child. A loan that's going home with no
// date has none, and one with a date has those in which only its owner's children may have it.
fn first_month_after(line: Line, item: Item, wearer: Wearer) -> Month? {
  months = line.months else return month_of(try item.back_by()) + 1
  months.last + 1 + months_of_travel(line.to.household, wearer.household)
}

fn reason_for(
  wearer: Wearer,
  item: Item,
  place: Place,
  was_handed_it: Bool,
  is_promised: Bool,
  is_now: Bool,
) -> Reason {
  if was_handed_it and is_now { return :wearing_it }
  if is_promised { return :promised }
  if was_handed_it { return :was_handed_it }
  if wearer.household == item.owner {
    return if item.is_wanted_back() { :lenders_child } else { :owners_child }
  }

  if place.household == wearer.household and is_now { :lives_with_it } else { :cousin }
}
