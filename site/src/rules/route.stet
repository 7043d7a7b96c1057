// The line of children who will wear one item. The planner can propose whatever it likes, but a
// route only takes a turn that keeps the rules below.
import ./clothes { Item, Kind, Place }
import ./family { ChildId, HouseholdId }
import ./growth { Growth }
import ./months { Month, Span, month_of, runs_where }
import ./register { Register }
import ./seasons { Climate }
import ./sizes { ClothesSize }

// What the plan needs to know about a child.
pub data Wearer {
  key id: ChildId,
  name: Text,
  household: HouseholdId,
  climate: Climate,
  growth: Growth,
}

// The wearer is a child in the register, with the latest height and the home that are recorded.
pub spec fn Wearer.is_true_to(self, register: Register) -> Bool {
  register.children.get(@id) is some(child)
    and @household == child.household
    and @climate == register.households.get(child.household)?.climate
    and @growth == child.growth()
}

// Returns every child in the register, eldest first, and twins as they were entered.
pub fn wearers_in(register: Register) -> List<Wearer> {
  claim result.size == register.children.size
  claim every id, _ in register.children { result.any(wearer => wearer.id == id) }
  claim every wearer in result { wearer.is_true_to(register) }

  var wearers = List<Wearer>()
  for id, child in register.children {
    climate = register.household(child.household).climate
    wearers.push(Wearer {
      id,
      name: child.name,
      household: child.household,
      climate,
      growth: child.growth(),
    })
  }

  wearers.sort_by(wearer => wearer.growth.born.day_number())
  wearers
}

pub fn Wearer.place(self) -> Place { Place { household: @household, child: @id } }

pub fn Wearer.fits(self, item: Item, month: Month) -> Bool { @growth.fits(item.size, month) }

// Whether the child is born in this month or a later one, and will then fit the item, in season. It
// goes by the day of birth, and not by what the plan calls fitting.
pub spec fn Wearer.will_wear_at_birth(self, item: Item, from: Month) -> Bool {
  born = @growth.born
  from <= month_of(born)
    and sizes.fits(item.size, @growth.height_on(born))
    and item.is_in_season(@climate, month_of(born))
}

// Whether it fits the child at birth, and is in season in one of their newborn months that's left.
pub fn Wearer.could_wear_as_a_newborn(self, item: Item, from: Month) -> Bool {
  claim result or not @will_wear_at_birth(item, from)

  for month in max(from, @growth.first_month())..=@growth.last_newborn_month() {
    if @growth.fits_as_a_newborn(item.size, month) and item.is_in_season(@climate, month) {
      return true
    }
  }

  false
}

// Whether a child who needs this kind of thing needs it in this month.
pub fn Wearer.is_in_season(self, kind: Kind, month: Month) -> Bool {
  @growth.first_month() <= month <= @growth.last_month()
    and kind.is_in_season(kind.usual_season, @climate, month)
}

// From the month in which a loan is due back, only its owner's children may have it.
pub fn Wearer.may_have(self, item: Item, month: Month) -> Bool {
  @household == item.owner or item.back_by() is not some(due) or month < month_of(due)
}

// Returns the months, from `now` on, in which a size fits. They're unbroken, since nobody shrinks.
pub fn Wearer.months_in_size(self, size: ClothesSize, now: Month) -> Span? {
  first = max(now, @growth.first_month())
  if @growth.has_outgrown(size, first) { return none }
  var found: Span? = none
  for month in first..=@growth.last_month() {
    if @growth.fits(size, month) {
      found = Span { first: found?.first else month, last: month }
    } else if found is not none {
      break
    }
  }

  found
}

// Returns the parts of `fitting` in which the item is in season, and isn't due back.
pub fn Wearer.months_to_wear(self, item: Item, fitting: Span) -> List<Span> {
  runs_where(fitting.first, fitting.last, month => {
    item.is_in_season(@climate, month) and @may_have(item, month)
  })
}

pub data Turn { wearer: Wearer, months: Span }

// Whether the same child's `next` turn begins as soon as this one is over.
pub fn Turn.leads_to(self, next: Turn) -> Bool {
  @months.last + 1 == next.months.first and @wearer == next.wearer
}

pub type Route { pub readonly item: Item, pub readonly turns: List<Turn> }
  // One child at a time: each turn is over before any later one begins.
  claim every later in 0..@turns.size {
    every earlier in 0..later { @turns[earlier].months.last < @turns[later].months.first }
  }
  // A child's consecutive months are one turn.
  claim every one in @turns {
    every other in @turns { not one.leads_to(other) }
  }
  // In each month of a turn the item fits the child, and is in season where that child lives.
  claim every turn in @turns {
    every month in turn.months.first..=turn.months.last {
      growth = turn.wearer.growth
      growth.height_in(month) is some(height)
        and (sizes.fits(@item.size, height)
          or (month <= growth.last_newborn_month()
            and sizes.fits(@item.size, growth.height_on(growth.born))))
        and @item.is_in_season(turn.wearer.climate, month)
    }
  }
  // Nobody else's child still has a loan in the month when it's due back.
  claim every turn in @turns {
    if @item.terms is :loan(some(due)) and turn.wearer.household != @item.owner {
      turn.months.last < month_of(due)
    }
  }

pub fn Route.new(item: Item) -> Route { Route { item, turns: [] } }

// An item needs a free month to get from one household to another.
pub fn months_of_travel(from: HouseholdId, to: HouseholdId) -> Int {
  if from == to { 0 } else { 1 }
}

fn Turn.is_clear_of(self, household: HouseholdId, months: Span) -> Bool {
  travel = months_of_travel(@wearer.household, household)
  @months.last + travel < months.first or months.last + travel < @months.first
}

pub fn Route.is_free(self, household: HouseholdId, months: Span) -> Bool {
  @turns.all(turn => turn.is_clear_of(household, months))
}

// Returns the parts of `spans` that no other child's turn is in the way of.
pub fn Route.left_for(self, wearer: Wearer, spans: [Span]) -> List<Span> {
  claim every span in result {
    every month in span.first..=span.last {
      every turn in @turns { turn.wearer.id == wearer.id or not turn.months.has(month) }
    }
  }

  others = @turns.filter(turn => turn.wearer.id != wearer.id)
  spans.flat_map(span => runs_where(span.first, span.last, month => {
    others.all(turn => turn.is_clear_of(wearer.household, Span { first: month, last: month }))
  }))
}

pub spec fn Route.gives(self, wearer: Wearer, month: Month) -> Bool {
  any turn in @turns { turn.wearer == wearer and turn.months.has(month) }
}

// Returns false, and changes nothing, if the turn would break a rule. It's joined to any turn of
// the same child's that it touches.
pub fn Route.add(edit self, turn: Turn) -> Bool {
  spec is_suitable = every month in turn.months.first..=turn.months.last {
    turn.wearer.fits(old @item, month) and (old @item).is_in_season(turn.wearer.climate, month)
  }

  claim result
    == (is_suitable
      and turn.wearer.may_have(@item, turn.months.last)
      and (old self).is_free(turn.wearer.household, turn.months))
  claim @item == old @item
  claim result or identical(self, old self)

  // The child gains just these months, and nobody loses any.
  claim every wearer: Wearer {
    every month: Month {
      @gives(wearer, month)
        == ((old self).gives(wearer, month)
          or (result and wearer == turn.wearer and turn.months.has(month)))
    }
  }

  (wearer, months) = (turn.wearer, turn.months)
  if not @is_free(wearer.household, months) or not wearer.may_have(@item, months.last) {
    return false
  }

  for month in months.first..=months.last {
    if not wearer.fits(@item, month) or not @item.is_in_season(wearer.climate, month) {
      return false
    }
  }

  first = @turns.first_where(it => it.leads_to(turn))?.months.first else months.first
  last = @turns.first_where(it => turn.leads_to(it))?.months.last else months.last
  @turns.retain(it => not it.leads_to(turn) and not turn.leads_to(it))
  position = @turns.find_where(other => other.months.first > last) else @turns.size
  @turns.insert(position, Turn { wearer, months: Span { first, last } })
  true
}

pub fn Route.turn_in(self, month: Month) -> read Turn? {
  @turns.first_where(turn => turn.months.has(month))
}
