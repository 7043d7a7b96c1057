// Lists each stretch in which some child could wear some item, with the reason why they might get
// it. The planner decides which of them to grant.
import ./checklists { Line }
import ./clothes { Item, ItemId, Place }
import ./family { HouseholdId }
import ./months { Month, Span, month_of }
import ./promises { lifts_last_month, promise_order, reservations_in }
import ./register { Register }
import ./route { Route, Wearer, months_of_travel, wearers_in }
import ./sizes

// Why a child might get an item, from the strongest reason to the weakest.
pub type Reason =
  | packed
  | wearing_it
  | promised
  | was_handed_it
  | lenders_child
  | owners_child
  | lives_with_it
  | cousin

pub fn Reason.is_a_right(self) -> Bool { Int(self) <= Int(Reason.lenders_child) }

pub data Offer {
  item: ItemId,
  holder: HouseholdId,
  wearer: Wearer,
  months: Span,
  reason: Reason,
  is_firm: Bool,    // It's granted even if it's short, or the child has enough of the kind.
  earliest: Month,  // No month before this is granted.
  needed: Int,      // How many of the kind the child needs.
  seniority: Int,   // The lowest is the elder child's, and then that of whatever was entered first.
}

pub spec fn Offer.has(self, month: Month) -> Bool { @months.has(month) and month >= @earliest }

// A month on the item's packed line is that line's child's. Any other isn't promised to someone
// else.
pub spec fn is_left_for(
  wearer: Wearer,
  item: ItemId,
  month: Month,
  register: Register,
  now: Month,
  packed: [Line],
) -> Bool {
  if lines_by_item(packed).get(item) is some(line)
      and line.months is some(months)
      and months.has(month) {
    line.to == wearer.place()
  } else if reservations_in(register, wearers_in(register), now).get(item) is some(reserved) {
    every turn in reserved.turns { turn.wearer.id == wearer.id or not turn.months.has(month) }
  } else {
    true
  }
}

fn lines_by_item(packed: [Line]) -> Map<ItemId, Line> { Map.of(packed, line => (line.item, line)) }

spec fn Offer.is_fair(self, register: Register, now: Month, packed: [Line]) -> Bool {
  every month in max(@months.first, @earliest)..=@months.last {
    is_left_for(@wearer, @item, month, register, now, packed)
  }
}

// The order in which rights and spares are granted. The fields count from the top, and the lowest
// goes first.
data Precedence {
  reason: Int,
  promise_order: Int,
  shortness: Int,
  first_month: Month,
  is_elsewhere: Bool,
}

Precedence is Ordered

fn Offer.precedence(self, register: Register) -> Precedence {
  Precedence {
    reason: Int(@reason),
    promise_order: if @reason is :promised {
      promise_order(register, @item, @wearer.id)
    } else {
      0
    },
    shortness: -@months.length(),
    first_month: @months.first,
    is_elsewhere: @wearer.household != @holder,
  }
}

pub fn offers_in_order(register: Register, now: Month, packed: [Line]) -> List<Offer> {
  claim every offer in result { offer.wearer.is_true_to(register) }
  claim every offer in result { offer.is_fair(register, now, packed) }

  var offers = List<Offer>()
  for pairing in pairings_in(register, now, packed) {
    if pairing.packed_offer() is some(offer) { offers.push(offer) }
    offers.append(pairing.open_offers(register, now))
  }

  // The sort is stable, so a tie goes by seniority.
  offers.sort_by(offer => offer.precedence(register))
  offers
}

// A child and an item, with the facts that its offers to them go by.
data Pairing {
  wearer: Wearer,
  item: Item,
  place: Place,
  fitting: Span?,    // The months to come in which the child fits its size.
  line: Line?,       // Its packed line, whomever that's for.
  reserved: Route?,  // Its promised turns, whosever they are.
  is_promised: Bool,
  needed: Int,
  seniority: Int,
}

spec fn Pairing.is_true_to(self, register: Register, now: Month, packed: [Line]) -> Bool {
  @wearer.is_true_to(register)
    and @line == lines_by_item(packed).get(@item.id)
    and @reserved == reservations_in(register, wearers_in(register), now).get(@item.id)
}

// Pairs each child, eldest first, with each item that they'll fit or that's packed.
fn pairings_in(register: Register, now: Month, packed: [Line]) -> List<Pairing> {
  claim every pairing in result { pairing.is_true_to(register, now, packed) }

  places = Map.of(register.items.values(), item => (item.id, register.whereabouts(item)))
  wearers = wearers_in(register)
  reservations = reservations_in(register, wearers, now)
  lines = lines_by_item(packed)
  var pairings = List<Pairing>()
  for wearer in wearers {
    invariant every pairing in pairings { pairing.is_true_to(register, now, packed) }

    child = register.children[wearer.id]
    windows = Map.of(sizes.all_sizes, size => (size, wearer.months_in_size(size, now)))
    for id, item in register.items {
      invariant every pairing in pairings { pairing.is_true_to(register, now, packed) }

      :place(place) = places[id] else continue
      if windows[item.size] is none and not lines.has(id) { continue }
      pairings.push(Pairing {
        wearer,
        item,
        place,
        fitting: windows[item.size],
        line: lines.get(id),
        reserved: reservations.get(id),
        is_promised: register.answer(id, wearer.id) is some(:promised),
        needed: child.number_of(item.kind),
        seniority: pairings.size,
      })
    }
  }

  pairings
}

fn Pairing.offer(self, months: Span, reason: Reason, earliest: Month) -> Offer {
  Offer {
    item: @item.id,
    holder: @place.household,
    wearer: @wearer,
    months,
    reason,
    is_firm: @is_promised or reason is :packed,
    earliest,
    needed: @needed,
    seniority: @seniority,
  }
}

// The months on the item's packed line, if that's for this child. A promised turn keeps a promise's
// rank, so that it displaces nothing that the child is wearing.
fn Pairing.packed_offer(self) -> Offer? {
  line = try @line
  if line.to != @wearer.place() { return none }
  months = try line.months
  @offer(months, if @is_promised { :promised } else { :packed }, months.first)
}

spec fn Pairing.is_promised_to_another(self, month: Month) -> Bool {
  @reserved is some(reserved)
    and any turn in reserved.turns { turn.wearer.id != @wearer.id and turn.months.has(month) }
}

// The stretches in which the child could wear the item, and that no other child is promised.
fn Pairing.open_offers(self, register: Register, now: Month) -> List<Offer> {
  claim every offer in result {
    offer.wearer == @wearer and offer.item == @item.id and offer.earliest == @first_open_month(now)
  }

  claim every offer in result {
    every month in offer.months.first..=offer.months.last { not @is_promised_to_another(month) }
  }

  fitting = @fitting else return []
  earliest = @first_open_month(now) else return []
  if not register.would_take(@wearer.id, @item) { return [] }
  var stretches = @wearer.months_to_wear(@item, fitting)
  if @reserved is some(reserved) { stretches = reserved.left_for(@wearer, stretches) }

  standing = @standing(register)
  var offers = List<Offer>()
  for months in stretches {
    // After a check-off's last month, the child only has the offer that they'd have without it.
    if standing is :first_until(last) and months.first <= last {
      covered = Span { ..months, last: min(months.last, last) }
      offers.push(@offer(covered, @holders_reason(covered, now), earliest))
    }

    reason = if standing is :first {
      @holders_reason(months, now)
    } else {
      @usual_reason(months, now)
    }

    offers.push(@offer(months, reason, earliest))
  }

  offers
}

// The first month that the item's packed line leaves for this child. A loan that's going home with
// no date has none, and one with a date has those in which only its owner's children may have it.
fn Pairing.first_open_month(self, now: Month) -> Month? {
  line = @line else return now
  months = line.months else return month_of(try @item.back_by()) + 1
  months.last + 1 + months_of_travel(line.to.household, @wearer.household)
}

// A child who was handed the item is first in line for it, though a check-off has a last month.
type Standing = first | first_until(Month) | usual

fn Pairing.standing(self, register: Register) -> Standing {
  if @place != @wearer.place() { return :usual }
  last = register.handed_until(@item.id) else return :first
  if lifts_last_month(register, @item.id, @wearer.id, last) { :first } else { :first_until(last) }
}

fn Pairing.holders_reason(self, months: Span, now: Month) -> Reason {
  if months.has(now) { return :wearing_it }
  if @is_promised { :promised } else { :was_handed_it }
}

fn Pairing.usual_reason(self, months: Span, now: Month) -> Reason {
  if @is_promised { return :promised }
  if @wearer.household == @item.owner {
    return if @item.is_wanted_back() { :lenders_child } else { :owners_child }
  }

  if @place.household == @wearer.household and months.has(now) { :lives_with_it } else { :cousin }
}
