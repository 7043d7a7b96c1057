// What the plan gives a child, and what it leaves for the parents to find.
import ./clothes { Item, Kind }
import ./family { ChildId }
import ./months { Month, Span, runs_where }
import ./plan { Plan }
import ./route { Wearer }
import ./sizes { ClothesSize, size_for }

pub data Garment { item: Item, months: Span }

// Returns all that's lined up for a child, soonest first.
pub fn wardrobe_of(plan: Plan, child: ChildId) -> List<Garment> {
  var garments = List<Garment>()
  for journey in plan.journeys {
    for turn in journey.route.turns {
      if turn.wearer.id == child {
        garments.push(Garment { item: journey.route.item, months: turn.months })
      }
    }
  }

  garments.sort_by(garment => (garment.months.first, Int(garment.item.kind)))
  garments
}

// The sizes differ only if no one size lasts through all of the months, as for a baby.
pub data Lack { kind: Kind, months: Span, first_size: ClothesSize, last_size: ClothesSize }

pub fn year_from(month: Month) -> Span { Span { first: month, last: month + 11 } }

// Returns each stretch of `period` in which something is needed and the plan has none, soonest
// first.
pub fn lacks_of(plan: Plan, wearer: Wearer, needs: [Kind], period: Span) -> List<Lack> {
  wardrobe = wardrobe_of(plan, wearer.id)
  var lacks = List<Lack>()
  for kind in Kind.all.filter(kind => needs.has(kind)) {
    gaps = runs_where(period.first, period.last, month => {
      kind.usual_season.is_on(wearer.climate, month)
        and size_in(wearer, month) is not none
        and not wardrobe.any(garment => garment.item.kind == kind and garment.months.has(month))
    })

    for months in gaps { lacks.push(lack_of(kind, wearer, months)) }
  }

  lacks.sort_by(lack => lack.months.first)
  lacks
}

pub fn size_in(wearer: Wearer, month: Month) -> ClothesSize? {
  size_for(try wearer.growth.height_in(month))
}

fn lack_of(kind: Kind, wearer: Wearer, months: Span) -> Lack {
  (some(smallest), some(last_size)) = (size_in(wearer, months.first), size_in(wearer, months.last))
    else panic("a child has a size in each month of a gap")
  one_will_do =
    wearer.growth.height_in(months.first) is some(height) and sizes.fits(last_size, height)
  Lack { kind, months, first_size: if one_will_do { last_size } else { smallest }, last_size }
}
