// Lines up the wearers of every item. It lists each stretch in which some child could wear some
// item, and grants the most deserving ones first.
import ./checklists { Line }
import ./clothes { Item, ItemId, Kind, Place }
import ./family { ChildId, HouseholdId }
import ./months { Month, Span, month_of, runs_where }
import ./register { Register }
import ./reservations { reservations_in }
import ./route { Route, Turn, Wearer, months_of_travel, wearers_in }
import ./sizes

// It isn't worth sending something to another household for fewer months than this.
const months_worth_a_trip = 2

// Why a child might get an item, from the strongest reason to the weakest.
type Reason =
  | in_a_bag
  | wearing_it
  | promised
  | was_handed_it
  | owners_child
  | lives_with_it
  | cousin

data Offer {
  item: ItemId,
  holder: HouseholdId,
  wearer: Wearer,
  months: Span,
  reason: Reason,
  is_firm: Bool,    // It's granted even if it's short, or the child has another of the kind.
  earliest: Month,  // No month before this is granted.
}

// The months in which each child has been given something of each kind.
data Provided { months: Map<(ChildId, Kind), List<Span>> = Map() }

// Returns a route for each item that's still in the family. One that's among the `packed` lines
// begins as its line says.
pub fn line_up(register: Register, now: Month, packed: [Line] = []) -> Map<ItemId, Route> {
  claim every id, item in register.items {
    result.has(id) == (register.whereabouts(item) is :place(_))
  }

  claim every id, route in result { register.items.get(id) == route.item }
  claim every _, route in result {
    every turn in route.turns { turn.wearer.is_true_to(register) }
  }

  var routes = Map<ItemId, Route>()
  for id, item in register.items {
    if register.whereabouts(item) is :place(_) { routes[id] = Route(item) }
  }

  offers = offers_in_order(register, now, packed)
  var provided = Provided {}

  // Short turns are left for a second round, so that they can't get in the way of a long one.
  for is_second_round in [false, true] {
    for offer in offers {
      edit route = routes.get(offer.item) else panic("only items in the family are offered")
      grant(offer, edit route, edit provided, now, is_second_round)
    }
  }

  routes
}

// Gives the child whatever is still open of the offer.
fn grant(
  offer: Offer,
  edit route: Route,
  edit provided: Provided,
  now: Month,
  is_second_round: Bool,
) {
  claim route.item == old route.item
  claim every turn in route.turns {
    turn.wearer == offer.wearer or (old route.turns).any(it => it.wearer == turn.wearer)
  }

  (wearer, kind, is_firm) = (offer.wearer, route.item.kind, offer.is_firm)
  open_runs = runs_where(max(offer.months.first, offer.earliest), offer.months.last, month => {
    route.is_free(wearer.household, Span { first: month, last: month })
      and (is_firm or not provided.has_enough(wearer.id, kind, month))
  })

  for months in open_runs {
    needs_no_trip = household_before(route, months.first, offer.holder) == wearer.household
    is_worthwhile = is_firm
      or months.length() >= months_worth_a_trip
      or (needs_no_trip and (is_second_round or months.first == now))
    if is_worthwhile and route.add(Turn { wearer, months }) {
      provided.months.get_or_insert((wearer.id, kind), []).push(months)
    }
  }
}

fn Provided.has_enough(self, child: ChildId, kind: Kind, month: Month) -> Bool {
  kind.is_one_enough
    and @months.get((child, kind)) is some(spans)
    and spans.any(it => it.has(month))
}

fn household_before(route: Route, month: Month, holder: HouseholdId) -> HouseholdId {
  route.turns.last_where(turn => turn.months.last < month)?.wearer.household else holder
}

fn offers_in_order(register: Register, now: Month, packed: [Line]) -> List<Offer> {
  claim every offer in result { offer.wearer.is_true_to(register) }

  places = Map.of(register.items.values(), item => (item.id, register.whereabouts(item)))
  wearers = wearers_in(register)
  reservations = reservations_in(register, wearers, now)
  lines = Map.of(packed, line => (line.item, line))
  var offers = List<Offer>()
  for wearer in wearers {
    windows = Map.of(sizes.all_sizes, size => (size, wearer.months_in_size(size, now)))
    for id, item in register.items {
      :place(place) = places[id] else continue
      var earliest = now
      if lines.get(id) is some(line) {
        if line.to == wearer.place() and line.months is some(months) {
          offers.push(packed_offer(id, place.household, wearer, months, register))
        }

        earliest = first_month_after(line, item, wearer) else continue
      }

      window = windows[item.size] else continue
      if not register.would_take(wearer.id, item) { continue }
      is_promised = register.answer(id, wearer.id) is some(:promised)
      var stretches = wearer.months_to_wear(item, window)
      if reservations.get(id) is some(reserved) { stretches = reserved.left_for(wearer, stretches) }
      for months in stretches {
        reason = reason_for(wearer, item, place, is_promised, months.has(now))
        offers.push(Offer {
          item: id,
          holder: place.household,
          wearer,
          months,
          reason,
          is_firm: is_promised,
          earliest,
        })
      }
    }
  }

  // The sort is stable, so a tie goes to the elder child.
  offers.sort_by(
    offer => (
      Int(offer.reason),
      promise_order(offer, register),
      -offer.months.length(),
      offer.months.first,
      offer.wearer.household != offer.holder,
    )
  )
  offers
}

// A promised turn keeps a promise's rank, so that it displaces nothing that the child is wearing.
fn packed_offer(
  item: ItemId,
  holder: HouseholdId,
  wearer: Wearer,
  months: Span,
  register: Register,
) -> Offer {
  reason: Reason = if register.answer(item, wearer.id) is some(:promised) {
    :promised
  } else {
    :in_a_bag
  }

  Offer { item, holder, wearer, months, reason, is_firm: true, earliest: months.first }
}

// The first month that a packed item's line leaves for this child. A loan that's going home with no
// date has none, and one with a date has those in which only its owner's children may have it.
fn first_month_after(line: Line, item: Item, wearer: Wearer) -> Month? {
  months = line.months else return month_of(try item.back_by()) + 1
  months.last + 1 + months_of_travel(line.to.household, wearer.household)
}

fn reason_for(wearer: Wearer, item: Item, place: Place, is_promised: Bool, is_now: Bool) -> Reason {
  is_there = place.household == wearer.household
  was_handed_it = is_there and place.child == wearer.id
  if was_handed_it and is_now { return :wearing_it }
  if is_promised { return :promised }
  if was_handed_it { return :was_handed_it }
  if wearer.household == item.owner { return :owners_child }
  if is_there and is_now { :lives_with_it } else { :cousin }
}

// Of two promises that clash, the one that was made first is kept.
fn promise_order(offer: Offer, register: Register) -> Int {
  if offer.reason is not :promised { return 0 }
  register.wishes.find_where(wish => wish.item == offer.item and wish.child == offer.wearer.id)
    else panic("a promised offer has a wish")
}
