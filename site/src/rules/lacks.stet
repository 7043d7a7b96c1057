// What the plan gives a child, and what it leaves for the parents to find.
import ./clothes { Item, Kind }
import ./family { ChildId }
import ./months { Month, Span, runs_where }
import ./plan { Plan }
import ./route { Wearer }
import ./sizes { ClothesSize, size_for }

pub data Garment { item: Item, months: Span, arrival: Month }

pub fn Garment.is_worn_in(self, month: Month) -> Bool { @months.has(month) and @arrival <= month }

// Whether the child has a turn in something of this kind in this month, and it has reached them.
pub spec fn is_provided(plan: Plan, child: ChildId, kind: Kind, month: Month) -> Bool {
  any journey in plan.journeys {
    journey.route.item.kind == kind and any turn in journey.route.turns {
      turn.wearer.id == child and turn.months.has(month) and journey.has_arrived(turn, month)
    }
  }
}

fn has_one(wardrobe: [Garment], kind: Kind, month: Month) -> Bool {
  wardrobe.any(garment => garment.item.kind == kind and garment.is_worn_in(month))
}

// Returns all that's lined up for a child, soonest first.
pub fn wardrobe_of(plan: Plan, child: ChildId) -> List<Garment> {
  claim every garment in result {
    any journey in plan.journeys {
      any turn in journey.route.turns {
        turn.wearer.id == child
          and garment == Garment {
            item: journey.route.item,
            months: turn.months,
            arrival: journey.arrival(turn),
          }
      }
    }
  }

  claim every journey in plan.journeys {
    every turn in journey.route.turns {
      if turn.wearer.id == child {
        result.has(Garment {
          item: journey.route.item,
          months: turn.months,
          arrival: journey.arrival(turn),
        })
      }
    }
  }

  var garments = List<Garment>()
  for journey in plan.journeys {
    for turn in journey.route.turns {
      if turn.wearer.id == child {
        garments.push(Garment {
          item: journey.route.item,
          months: turn.months,
          arrival: journey.arrival(turn),
        })
      }
    }
  }

  garments.sort_by(garment => (garment.months.first, Int(garment.item.kind)))
  garments
}

// The sizes differ only if no one size lasts through all of the months, as for a baby. There's none
// for a height that's off the scale, as a tall teenager's is.
pub data Lack { kind: Kind, months: Span, first_size: ClothesSize?, last_size: ClothesSize? }

pub fn year_from(month: Month) -> Span { Span { first: month, last: month + 11 } }

// The child is in the plan, and this kind of thing is in season where they live. In the tropics a
// raincoat always is.
spec fn is_called_for(kind: Kind, wearer: Wearer, month: Month) -> Bool {
  wearer.growth.first_month() <= month <= wearer.growth.last_month()
    and (kind.usual_season.is_on(wearer.climate, month)
      or (kind is :raincoat and wearer.climate is :tropical))
}

spec fn goes_without(plan: Plan, wearer: Wearer, kind: Kind, month: Month) -> Bool {
  is_called_for(kind, wearer, month) and not is_provided(plan, wearer.id, kind, month)
}

// Each month in which the child needs something is either provided for or listed, and nothing else
// is listed.
pub spec fn tell_all(
  lacks: [Lack],
  plan: Plan,
  wearer: Wearer,
  needs: [Kind],
  period: Span,
) -> Bool {
  (every lack in lacks {
    needs.has(lack.kind) and every month in lack.months.first..=lack.months.last {
      period.has(month) and goes_without(plan, wearer, lack.kind, month)
    }
  })
    and every kind in needs {
      every month in period.first..=period.last {
        if goes_without(plan, wearer, kind, month) {
          any lack in lacks { lack.kind == kind and lack.months.has(month) }
        }
      }
    }
}

// Returns each stretch of `period` in which something is needed and the plan has none, soonest
// first.
pub fn lacks_of(plan: Plan, wearer: Wearer, needs: [Kind], period: Span) -> List<Lack> {
  claim tell_all(result, plan, wearer, needs, period)
  claim every at in 1..result.size { result[at - 1].months.first <= result[at].months.first }

  wardrobe = wardrobe_of(plan, wearer.id)
  var lacks = List<Lack>()
  for done, kind in Kind.all {
    invariant tell_all(lacks, plan, wearer, needs.filter(it => Int(it) < done), period)

    if needs.has(kind) { lacks.append(lacks_of_kind(kind, wardrobe, wearer, period)) }
  }

  lacks.sort_by(lack => lack.months.first)
  lacks
}

fn lacks_of_kind(kind: Kind, wardrobe: [Garment], wearer: Wearer, period: Span) -> List<Lack> {
  claim every lack in result {
    lack.kind == kind and every month in lack.months.first..=lack.months.last {
      period.has(month)
        and is_called_for(kind, wearer, month)
        and not has_one(wardrobe, kind, month)
    }
  }

  claim every month in period.first..=period.last {
    if is_called_for(kind, wearer, month) and not has_one(wardrobe, kind, month) {
      any lack in result { lack.months.has(month) }
    }
  }

  gaps = runs_where(period.first, period.last, month => {
    kind.is_in_season(kind.usual_season, wearer.climate, month)
      and wearer.growth.height_in(month) is not none
      and not has_one(wardrobe, kind, month)
  })

  gaps.map(months => lack_of(kind, wearer, months))
}

pub fn size_in(wearer: Wearer, month: Month) -> ClothesSize? {
  size_for(try wearer.growth.height_in(month))
}

fn lack_of(kind: Kind, wearer: Wearer, months: Span) -> Lack {
  claim result.kind == kind and result.months == months
  claim if result.first_size is some(size) {
    wearer.growth.height_in(months.first) is some(height) and sizes.fits(size, height)
  }

  claim if result.last_size is some(size) {
    wearer.growth.height_in(months.last) is some(height) and sizes.fits(size, height)
  }

  last_size = size_in(wearer, months.last)
  one_will_do = last_size is some(size)
    and wearer.growth.height_in(months.first) is some(height)
    and sizes.fits(size, height)
  Lack {
    kind,
    months,
    first_size: if one_will_do { last_size } else { size_in(wearer, months.first) },
    last_size,
  }
}
