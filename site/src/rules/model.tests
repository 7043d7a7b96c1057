// A slow, plain planner that follows "What the brief left open" in README.md, one month at a time.
// It shares only the growth curve and the seasons with the real one, and has to stay that way.
import ./clothes { Item, ItemId, Place }
import ./families { Step, family_after }
import ./family { Child, HouseholdId }
import ./helpers { month_text, today }
import ./months { Month, month_of }
import ./plan { plan_for }
import ./register { Register }

// The months in a row in which a child could wear an item, and that aren't promised to another.
data Stretch { item: Item, place: Place, child: Child, months: List<Month>, promised_at: Int? }

data Worn { item: Item, child: Child, month: Month }

fn in_runs(months: [Month]) -> List<List<Month>> {
  var runs = List<List<Month>>()
  for month in months {
    if not months.has(month - 1) { runs.push([]) }
    runs[runs.size - 1].push(month)
  }

  runs
}

fn wearable_months(register: Register, item: Item, child: Child, now: Month) -> List<Month> {
  (growth, climate) = (child.growth(), register.households[child.household].climate)
  is_always_worn = climate is :tropical and item.kind is :raincoat and item.season is :mild
  var months = List<Month>()
  for month in now..now + 18 * 12 {
    height = growth.height_in(month) else continue
    is_due_back = item.terms is :loan(some(due)) and month >= month_of(due)
    if item.size * 10 - 80 <= height <= item.size * 10
        and (is_always_worn or item.season.is_on(climate, month))
        and (child.household == item.owner or not is_due_back) {
      months.push(month)
    }
  }

  months
}

fn is_too_close(worn: Worn, item: Item, child: Child, month: Month) -> Bool {
  travel = if worn.child.household == child.household { 0 } else { 1 }
  worn.item.id == item.id and (worn.month - month).abs() <= travel
}

fn promised_months(register: Register, now: Month) -> List<Worn> {
  var held = List<Worn>()
  for wish in register.wishes {
    (item, child) = (register.items[wish.item], register.children[wish.child])
    var handed_to_others = List<Month>()
    for at, handover in register.handovers {
      if handover.item == item.id
          and (wish.was_unmoved or at > wish.since)
          and handover.to is :place(place)
          and place.child is some(taker)
          and taker != child.id {
        handed_to_others.push(month_of(handover.on))
      }
    }

    promised = wearable_months(register, item, child, month_of(today))
      .filter(month => wish.months.any(span => span.first <= month <= span.last))
    for run in in_runs(promised) {
      to_come = run.filter(month => month >= now)
      if run.any(month => handed_to_others.has(month)) { continue }
      if to_come.any(month => held.any(it => is_too_close(it, item, child, month))) { continue }
      for month in to_come { held.push(Worn { item, child, month }) }
    }
  }

  held
}

fn stretches_in(register: Register, now: Month) -> List<Stretch> {
  promised = promised_months(register, now)
  var stretches = List<Stretch>()
  for child in register.children.values().sorted_by(it => it.born.day_number()) {
    for _, item in register.items {
      :place(place) = register.whereabouts(item) else continue
      at = register.wishes.find_where(wish => wish.item == item.id and wish.child == child.id)
      is_refused = if at is some(found) {
        register.wishes[found].answer is :declined
      } else {
        child.unwanted.has(item.kind) and place.child != child.id
      }

      if is_refused { continue }
      open = wearable_months(register, item, child, now).filter(month => {
        not promised.any(it => it.child.id != child.id and is_too_close(it, item, child, month))
      })

      for months in in_runs(open) {
        stretches.push(Stretch { item, place, child, months, promised_at: at })
      }
    }
  }

  stretches
}

// The lowest comes first.
fn precedence(stretch: Stretch, now: Month) -> (Int, Int) {
  is_in_house = stretch.place.household == stretch.child.household
  was_handed_it = is_in_house and stretch.place.child == stretch.child.id
  fits_now = stretch.months.has(now)
  if was_handed_it and fits_now { return (0, 0) }
  if stretch.promised_at is some(at) { return (1, at) }
  if was_handed_it { return (2, 0) }
  if stretch.child.household == stretch.item.owner { return (3, 0) }
  if is_in_house and fits_now { (4, 0) } else { (5, 0) }
}

fn is_in_the_way(worn: Worn, stretch: Stretch, month: Month) -> Bool {
  if is_too_close(worn, stretch.item, stretch.child, month) { return true }
  stretch.promised_at is none
    and stretch.item.kind is :snowsuit | :coat | :raincoat | :swimsuit
    and (worn.child.id, worn.item.kind, worn.month) == (stretch.child.id, stretch.item.kind, month)
}

fn house_before(month: Month, stretch: Stretch, granted: [Worn]) -> HouseholdId {
  earlier = granted.filter(it => it.item.id == stretch.item.id and it.month < month)
  earlier.max_by(it => it.month)?.child.household else stretch.place.household
}

fn plain_plan(register: Register, now: Month) -> List<Worn> {
  stretches = stretches_in(register, now).sorted_by(
    it => (
      precedence(it, now),
      -it.months.size,
      it.months[0],
      it.child.household != it.place.household,
    )
  )

  var granted = List<Worn>()
  for fills_gaps in [false, true] {
    for stretch in stretches {
      free =
        stretch.months.filter(month => not granted.any(it => is_in_the_way(it, stretch, month)))
      for months in in_runs(free) {
        is_at_hand = house_before(months[0], stretch, granted) == stretch.child.household
        if months.size >= 2
            or stretch.promised_at is not none
            or (is_at_hand and (fills_gaps or months[0] == now)) {
          for month in months {
            granted.push(Worn { item: stretch.item, child: stretch.child, month })
          }
        }
      }
    }
  }

  granted
}

fn line(item: ItemId, month: Month, child: Str) -> Text {
  "{Int(item)} {month_text(month)} {child}"
}

type Wait = Int where 0 <= it <= 14

test "the planner agrees with the plain one" (steps: List<Step>, months_later: Wait) {
  set_time_limit(120s)
  register = family_after(steps)
  plan = plan_for(register, today.plus_months(months_later) else panic("out of range"))
  var planned = List<Text>()
  for journey in plan.journeys {
    for turn in journey.route.turns {
      for month in turn.months.first..=turn.months.last {
        planned.push(line(journey.route.item.id, month, turn.wearer.name))
      }
    }
  }

  expect planned.sorted()
    == plain_plan(register, plan.now).map(it => line(it.item.id, it.month, it.child.name)).sorted()
}
