// The months that promises hold. Nobody else is offered those, or the months for travel beside
// them.
import ./clothes { Item, ItemId }
import ./months { Month, Span, month_of, runs_where }
import ./register { Register, Wish }
import ./route { Route, Turn, Wearer }

// An item's route here has only the promised turns. Of two that have come to clash, it has the
// earlier promise's.
pub fn reservations_in(register: Register, wearers: [Wearer], now: Month) -> Map<ItemId, Route> {
  var reservations = Map<ItemId, Route>()
  for wish in register.wishes {
    item = register.items.get(wish.item) else continue
    wearer = wearers.first_where(it => it.id == wish.child) else continue
    for promised in wish.months {
      for months in still_suitable(promised, item, wearer) {
        if months.last < now or was_overruled(register, wish, months) { continue }
        to_come = Span { first: max(months.first, now), last: months.last }
        _ = reservations.get_or_insert(item.id, Route(item)).add(Turn { wearer, months: to_come })
      }
    }
  }

  reservations
}

fn still_suitable(promised: Span, item: Item, wearer: Wearer) -> List<Span> {
  first = max(promised.first, wearer.growth.first_month())
  last = min(promised.last, wearer.growth.last_month())
  runs_where(first, last, month => {
    wearer.fits(item, month)
      and item.is_in_season(wearer.climate, month)
      and wearer.may_have(item, month)
  })
}

// The plan asks for no handover within a house. So a promise has been kept once one of its months
// has ended with the item in the child's household, unless that turn had been overruled by then.
pub fn was_kept_at_home(register: Register, wish: Wish, wearers: [Wearer], now: Month) -> Bool {
  item = register.items.get(wish.item) else return false
  wearer = wearers.first_where(it => it.id == wish.child) else return false
  for promised in wish.months {
    turns = still_suitable(promised, item, wearer)
    for month in max(promised.first, wearer.growth.first_month())..=min(promised.last, now - 1) {
      first = turns.first_where(turn => turn.has(month))?.first else promised.first
      if register.was_at_home(item, register.children[wish.child], month)
          and not was_overruled(register, wish, Span { first, last: month }) {
        return true
      }
    }
  }

  false
}

// The plan never asks for an item to be handed to another child in the middle of a promised turn.
// A family that does so has ended that turn. A check-off, which has a last month, only does what
// the plan asked for, however late it's recorded.
fn was_overruled(register: Register, wish: Wish, months: Span) -> Bool {
  register.handovers_after(wish).any(handover => {
    handover.until is none
      and months.has(month_of(handover.on))
      and handover.to.as_place()?.child is some(child)
      and child != wish.child
  })
}
