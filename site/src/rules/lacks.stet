// What the plan gives a child, and what it leaves for the parents to find.
import ./clothes { Item, Kind }
import ./family { Child, ChildId }
import ./months { Month, Span, runs_where }
import ./plan { Journey, Plan }
import ./route { Wearer }
import ./sizes { ClothesSize, size_for }

pub data Garment { item: Item, months: Span, arrival: Month }

pub fn Garment.is_worn_in(self, month: Month) -> Bool { @months.has(month) and @arrival <= month }

// Whether the child has a turn in the item in this month, and it has reached them.
spec fn has_reached(journey: Journey, child: ChildId, month: Month) -> Bool {
  any turn in journey.route.turns {
    turn.wearer.id == child and turn.months.has(month) and journey.has_arrived(turn, month)
  }
}

spec fn number_reached(journeys: [Journey], child: ChildId, kind: Kind, month: Month) -> Int {
  journeys.count(it => it.route.item.kind == kind and has_reached(it, child, month))
}

fn number_worn(wardrobe: [Garment], kind: Kind, month: Month) -> Int {
  wardrobe.count(garment => garment.item.kind == kind and garment.is_worn_in(month))
}

// Returns all that's lined up for a child, soonest first.
pub fn wardrobe_of(plan: Plan, child: ChildId) -> List<Garment> {
  claim every garment in result {
    any journey in plan.journeys {
      any turn in journey.route.turns {
        turn.wearer.id == child
          and garment == Garment {
            item: journey.route.item,
            months: turn.months,
            arrival: journey.arrival(turn),
          }
      }
    }
  }

  claim every journey in plan.journeys {
    every turn in journey.route.turns {
      if turn.wearer.id == child {
        result.has(Garment {
          item: journey.route.item,
          months: turn.months,
          arrival: journey.arrival(turn),
        })
      }
    }
  }

  claim every kind: Kind {
    every month: Month {
      number_worn(result, kind, month) == number_reached(plan.journeys, child, kind, month)
    }
  }

  var garments = List<Garment>()
  for journey in plan.journeys {
    spec earlier = garments
    for at, turn in journey.route.turns {
      invariant every kind: Kind {
        every month: Month {
          number_worn(garments, kind, month)
            == number_worn(earlier, kind, month) + Int(
              journey.route.item.kind == kind and any it in journey.route.turns[..at] {
                it.wearer.id == child and it.months.has(month) and journey.has_arrived(it, month)
              }
            )
        }
      }

      if turn.wearer.id == child {
        garments.push(Garment {
          item: journey.route.item,
          months: turn.months,
          arrival: journey.arrival(turn),
        })
      }
    }
  }

  garments.sort_by(garment => (garment.months.first, Int(garment.item.kind)))
  garments
}

// The sizes differ only if no one size lasts through all of the months, as for a baby. There's none
// for a height that's off the scale, as a tall teenager's is.
pub data Lack {
  kind: Kind,
  missing: Int,
  months: Span,
  first_size: ClothesSize?,
  last_size: ClothesSize?,
}

pub fn year_from(month: Month) -> Span { Span { first: month, last: month + 11 } }

// The child is in the plan, and this kind of thing is in season where they live. In the tropics a
// raincoat always is.
spec fn is_called_for(kind: Kind, wearer: Wearer, month: Month) -> Bool {
  wearer.growth.first_month() <= month <= wearer.growth.last_month()
    and (kind.usual_season.is_on(wearer.climate, month)
      or (kind is :raincoat and wearer.climate is :tropical))
}

// The child's number less what has reached them, if that's any.
spec fn shortfall(plan: Plan, wearer: Wearer, child: Child, kind: Kind, month: Month) -> Int {
  if not is_called_for(kind, wearer, month) { return 0 }
  max(0, child.number_of(kind) - number_reached(plan.journeys, wearer.id, kind, month))
}

// Two lines don't share a month, and only follow straight on if their numbers differ.
spec fn are_apart(lacks: [Lack]) -> Bool {
  every later in 0..lacks.size {
    every earlier in 0..later {
      (one, other) = (lacks[earlier], lacks[later])
      gap = if one.missing == other.missing { 1 } else { 0 }
      one.kind != other.kind
        or one.months.last + gap < other.months.first
        or other.months.last + gap < one.months.first
    }
  }
}

// Each month in which the child is missing something is listed once, with how many, and nothing
// else is listed.
pub spec fn tell_all(
  lacks: [Lack],
  plan: Plan,
  wearer: Wearer,
  child: Child,
  period: Span,
) -> Bool {
  are_apart(lacks)
    and (every lack in lacks {
      lack.missing > 0 and every month in lack.months.first..=lack.months.last {
        period.has(month) and lack.missing == shortfall(plan, wearer, child, lack.kind, month)
      }
    })
    and every kind: Kind {
      every month in period.first..=period.last {
        if shortfall(plan, wearer, child, kind, month) > 0 {
          any lack in lacks { lack.kind == kind and lack.months.has(month) }
        }
      }
    }
}

// Returns each stretch of `period` in which the child is missing the same number of something,
// soonest first.
pub fn lacks_of(plan: Plan, wearer: Wearer, child: Child, period: Span) -> List<Lack> {
  claim tell_all(result, plan, wearer, child, period)
  claim every at in 1..result.size { result[at - 1].months.first <= result[at].months.first }

  wardrobe = wardrobe_of(plan, wearer.id)
  var lacks = List<Lack>()
  for done, kind in Kind.all {
    invariant are_apart(lacks) and every lack in lacks { Int(lack.kind) < done }
    invariant every lack in lacks {
      lack.missing > 0 and every month in lack.months.first..=lack.months.last {
        period.has(month) and lack.missing == shortfall(plan, wearer, child, lack.kind, month)
      }
    }

    invariant every listed: Kind {
      every month in period.first..=period.last {
        if Int(listed) < done and shortfall(plan, wearer, child, listed, month) > 0 {
          any lack in lacks { lack.kind == listed and lack.months.has(month) }
        }
      }
    }

    lacks.append(lacks_of_kind(kind, child.number_of(kind), wardrobe, wearer, period))
  }

  lacks.sort_by(lack => lack.months.first)
  lacks
}

fn lacks_of_kind(
  kind: Kind,
  number: Int,
  wardrobe: [Garment],
  wearer: Wearer,
  period: Span,
) -> List<Lack> {
  claim are_apart(result)
  claim every lack in result {
    lack.kind == kind and lack.missing > 0 and every month in lack.months.first..=lack.months.last {
      period.has(month)
        and is_called_for(kind, wearer, month)
        and lack.missing == number - number_worn(wardrobe, kind, month)
    }
  }

  claim every month in period.first..=period.last {
    if is_called_for(kind, wearer, month) and number_worn(wardrobe, kind, month) < number {
      any lack in result { lack.months.has(month) }
    }
  }

  var lacks = List<Lack>()
  for missing in 1..=number {
    invariant are_apart(lacks) and every lack in lacks { lack.missing < missing }
    invariant every lack in lacks {
      number - number_worn(wardrobe, kind, lack.months.first) == lack.missing
        and every month in lack.months.first..=lack.months.last {
          number - number_worn(wardrobe, kind, month) == lack.missing
        }
    }

    invariant every month in period.first..=period.last {
      if is_called_for(kind, wearer, month)
          and 0 < number - number_worn(wardrobe, kind, month) < missing {
        any lack in lacks { lack.months.has(month) }
      }
    }

    gaps = runs_where(period.first, period.last, month => {
      wearer.is_in_season(kind, month) and number - number_worn(wardrobe, kind, month) == missing
    })

    found = gaps.map(months => lack_of(kind, missing, wearer, months))
    prove every lack in found {
      number - number_worn(wardrobe, kind, lack.months.first) == missing
        and every month in lack.months.first..=lack.months.last {
          number - number_worn(wardrobe, kind, month) == missing
        }
    }

    lacks.append(found)
  }

  lacks
}

pub fn size_in(wearer: Wearer, month: Month) -> ClothesSize? {
  size_for(try wearer.growth.height_in(month))
}

fn lack_of(kind: Kind, missing: Int, wearer: Wearer, months: Span) -> Lack {
  claim result.kind == kind and result.missing == missing and result.months == months
  claim if result.first_size is some(size) {
    wearer.growth.height_in(months.first) is some(height) and sizes.fits(size, height)
  }

  claim if result.last_size is some(size) {
    wearer.growth.height_in(months.last) is some(height) and sizes.fits(size, height)
  }

  last_size = size_in(wearer, months.last)
  one_will_do = last_size is some(size)
    and wearer.growth.height_in(months.first) is some(height)
    and sizes.fits(size, height)
  Lack {
    kind,
    missing,
    months,
    first_size: if one_will_do { last_size } else { size_in(wearer, months.first) },
    last_size,
  }
}
