// A slow, plain planner that follows "Who gets an item" and "Promises" in README.md, one month at a
// time. It shares only the growth curve and the seasons with the real one, and has to stay so.
import ./changes { apply, check_off_of }
import ./clothes { Item, ItemId, Kind, Place }
import ./families {
  Step, crowded_steps, family_after, family_with_babies, family_with_promises, first_week_of,
}
import ./family { Child, HouseholdId }
import ./helpers { month_text, months_after, today }
import ./months { Month, month_of }
import ./packing { errands_in }
import ./plan { plan_for }
import ./register { Register }

// The months in a row in which a child could wear an item, and that aren't promised to another.
data Stretch {
  item: Item,
  place: Place,
  child: Child,
  months: List<Month>,
  promised_at: Int?,
  was_handed_it: Bool,
}

data Worn { item: Item, child: Child, month: Month, is_spare: Bool = false }

fn in_runs(months: [Month]) -> List<List<Month>> {
  var runs = List<List<Month>>()
  for month in months {
    if not months.has(month - 1) { runs.push([]) }
    runs[runs.size - 1].push(month)
  }

  runs
}

fn wearable_months(register: Register, item: Item, child: Child, now: Month) -> List<Month> {
  (growth, climate) = (child.growth(), register.households[child.household].climate)
  is_always_worn = climate is :tropical and item.kind is :raincoat and item.season is :mild
  var months = List<Month>()
  first_week = first_week_of(child)
  for month in now..now + 19 * 12 {
    var heights: List<Int> = [growth.height_in(month) else continue]
    if first_week.any(day => month_of(day) == month) { heights.push(growth.height_on(child.born)) }
    is_due_back = item.terms is :loan(some(due)) and month >= month_of(due)
    if heights.any(height => item.size * 10 - 80 <= height <= item.size * 10)
        and (is_always_worn or item.season.is_on(climate, month))
        and (child.household == item.owner or not is_due_back) {
      months.push(month)
    }
  }

  months
}

fn is_too_close(worn: Worn, item: Item, child: Child, month: Month) -> Bool {
  travel = if worn.child.household == child.household { 0 } else { 1 }
  worn.item.id == item.id and (worn.month - month).abs() <= travel
}

fn promised_months(register: Register, now: Month) -> List<Worn> {
  var held = List<Worn>()
  for wish in register.wishes {
    (item, child) = (register.items[wish.item], register.children[wish.child])
    var handed_to_others = List<Month>()
    for at, handover in register.handovers {
      if handover.item == item.id
          and handover.until is none
          and (wish.was_unmoved or at > wish.since)
          and handover.to is :place(place)
          and place.child is some(taker)
          and taker != child.id {
        handed_to_others.push(month_of(handover.on))
      }
    }

    promised = wearable_months(register, item, child, month_of(today))
      .filter(month => wish.months.any(span => span.first <= month <= span.last))
    for run in in_runs(promised) {
      to_come = run.filter(month => month >= now)
      if run.any(month => handed_to_others.has(month)) { continue }
      if to_come.any(month => held.any(it => is_too_close(it, item, child, month))) { continue }
      for month in to_come { held.push(Worn { item, child, month }) }
    }
  }

  held
}

fn stretches_in(register: Register, now: Month) -> List<Stretch> {
  promised = promised_months(register, now)
  var stretches = List<Stretch>()
  for child in register.children.values().sorted_by(it => it.born.day_number()) {
    for _, item in register.items {
      :place(place) = register.whereabouts(item) else continue
      at = register.wishes.find_where(wish => wish.item == item.id and wish.child == child.id)
      is_refused = if at is some(found) {
        register.wishes[found].answer is :declined
      } else {
        child.unwanted.has(item.kind) and place.child != child.id
      }

      if is_refused { continue }
      open = wearable_months(register, item, child, now).filter(month => {
        not promised.any(it => it.child.id != child.id and is_too_close(it, item, child, month))
      })

      // The child who has it is first in line for some months, and like any other for all of them.
      has_it = place.household == child.household and place.child == child.id
      until = register.history(item.id).last()?.until
      others = register.wishes.filter(wish => wish.item == item.id and wish.child != child.id)
      latest_promised = others.flat_map(wish => wish.months).map(span => span.last).max()
      is_lifted = at is not none and (latest_promised else 0) <= (until else 0)
      handed = open.filter(month => has_it and (is_lifted or month <= (until else month)))
      for (was_handed_it, some_months) in [(true, handed), (false, open)] {
        for months in in_runs(some_months) {
          stretches.push(Stretch { item, place, child, months, promised_at: at, was_handed_it })
        }
      }
    }
  }

  stretches
}

// The lowest comes first.
fn precedence(stretch: Stretch, now: Month) -> (Int, Int) {
  is_in_house = stretch.place.household == stretch.child.household
  fits_now = stretch.months.has(now)
  if stretch.was_handed_it and fits_now { return (0, 0) }
  if stretch.promised_at is some(at) { return (1, at) }
  if stretch.was_handed_it { return (2, 0) }
  if stretch.child.household == stretch.item.owner { return (3, 0) }
  if is_in_house and fits_now { (4, 0) } else { (5, 0) }
}

fn comes_before_need(stretch: Stretch, now: Month) -> Bool {
  rank = precedence(stretch, now).0
  rank <= 2 or (rank == 3 and stretch.item.terms is :loan(_))
}

fn number_needed(child: Child, kind: Kind) -> Int {
  if child.needs.has(kind) { child.numbers.get(kind) else 1 } else { 0 }
}

fn number_had(stretch: Stretch, month: Month, granted: [Worn]) -> Int {
  granted.count(
    it => it.month == month
      and it.child.id == stretch.child.id
      and it.item.kind == stretch.item.kind
  )
}

fn is_free(stretch: Stretch, month: Month, granted: [Worn]) -> Bool {
  not granted.any(it => is_too_close(it, stretch.item, stretch.child, month))
}

fn has_enough(stretch: Stretch, month: Month, granted: [Worn]) -> Bool {
  stretch.promised_at is none
    and stretch.item.kind is :snowsuit | :coat | :raincoat | :swimsuit
    and number_had(stretch, month, granted)
      >= max(1, number_needed(stretch.child, stretch.item.kind))
}

fn is_short(stretch: Stretch, month: Month, granted: [Worn], register: Register) -> Bool {
  (kind, climate) = (stretch.item.kind, register.households[stretch.child.household].climate)
  (kind.usual_season.is_on(climate, month) or (kind is :raincoat and climate is :tropical))
    and number_had(stretch, month, granted) < number_needed(stretch.child, kind)
}

fn house_before(month: Month, stretch: Stretch, granted: [Worn]) -> HouseholdId {
  earlier = granted.filter(it => it.item.id == stretch.item.id and it.month < month)
  earlier.max_by(it => it.month)?.child.household else stretch.place.household
}

fn is_worth_it(stretch: Stretch, granted: [Worn], now: Month, fills_gaps: Bool) -> Bool {
  first = stretch.months[0]
  adds_to_a_turn = granted.any(
    it => (it.item.id, it.child.id, (it.month - first).abs())
      == (stretch.item.id, stretch.child.id, 1)
  )
  is_at_hand = house_before(first, stretch, granted) == stretch.child.household
  stretch.months.size >= 2
    or stretch.promised_at is not none
    or (adds_to_a_turn and fills_gaps)
    or (is_at_hand and (fills_gaps or first == now))
}

fn give(stretch: Stretch, edit granted: List<Worn>, is_spare: Bool) {
  for month in stretch.months {
    granted.push(Worn { item: stretch.item, child: stretch.child, month, is_spare })
  }
}

fn give_in_order(stretches: [Stretch], edit granted: List<Worn>, now: Month, fills_gaps: Bool) {
  for stretch in stretches {
    free = stretch.months.filter(
      month => is_free(stretch, month, granted) and not has_enough(stretch, month, granted)
    )
    for months in in_runs(free) {
      part = Stretch { ..stretch, months }
      if is_worth_it(part, granted, now, fills_gaps) {
        give(part, edit granted, not comes_before_need(stretch, now))
      }
    }
  }
}

// It looks at everything again after each choice.
fn give_by_need(
  stretches: [Stretch],
  edit granted: List<Worn>,
  register: Register,
  now: Month,
  fills_gaps: Bool,
) {
  for round in 1..=12 {
    loop {
      open = stretches.flat_map(stretch => {
        months = stretch.months.filter(month => {
          is_short(stretch, month, granted, register)
            and number_had(stretch, month, granted) < round
            and is_free(stretch, month, granted)
        })

        in_runs(months).map(run => Stretch { ..stretch, months: run })
      })

      best = open.filter(it => is_worth_it(it, granted, now, fills_gaps)).min_by(it => {
        is_in_house = it.child.household == it.place.household
        (
          (not (is_in_house and it.months[0] == now), -it.months.size),
          (it.child.household != it.item.owner, it.months[0], not is_in_house),
          it.child.born.day_number(),
          register.children.position(it.child.id) else panic("the child is in the register"),
          register.items.position(it.item.id) else panic("the item is in the register"),
        )
      })

      give(best else break, edit granted, false)
    }
  }
}

fn plain_plan(register: Register, now: Month) -> List<Worn> {
  stretches = stretches_in(register, now).sorted_by(
    it => (
      precedence(it, now),
      -it.months.size,
      it.months[0],
      it.child.household != it.place.household,
    )
  )

  var granted = List<Worn>()
  for fills_gaps in [false, true] {
    give_in_order(stretches.filter(it => comes_before_need(it, now)), edit granted, now, fills_gaps)
    needed = stretches.filter(it => it.child.needs.has(it.item.kind))
    give_by_need(needed, edit granted, register, now, fills_gaps)
    give_in_order(stretches, edit granted, now, fills_gaps)
  }

  granted
}

fn line(item: ItemId, month: Month, child: Str) -> Text {
  "{Int(item)} {month_text(month)} {child}"
}

type Wait = Int where 0 <= it <= 14

fn expect_agreement(register: Register, months_later: Int) {
  plan = plan_for(register, months_after(today, months_later))
  var planned = List<Text>()
  for journey in plan.journeys {
    for turn in journey.route.turns {
      for month in turn.months.first..=turn.months.last {
        planned.push(line(journey.route.item.id, month, turn.wearer.name))
      }
    }
  }

  plain = plain_plan(register, plan.now)
  expect planned.sorted() == plain.map(it => line(it.item.id, it.month, it.child.name)).sorted()

  // With the spares taken out, no child who's short could have another for two months running.
  no_spares = plain.filter(it => not it.is_spare)
  for stretch in stretches_in(register, plan.now) {
    open = stretch.months.filter(
      month => is_short(stretch, month, no_spares, register) and is_free(stretch, month, no_spares)
    )
    expect not open.any(month => open.has(month + 1))
  }
}

test "the planner agrees with the plain one, and spares never come before need" (
  steps: List<Step>,
  months_later: Wait,
) {
  set_time_limit(120s)
  expect_agreement(family_after(steps), months_later)
}

test "so it does where many children need the same few things" {
  set_time_limit(120s)
  seed = each(0..60)
  expect_agreement(family_after(crowded_steps(seed)), seed % 12)
}

test "so it does where a few things are promised several times over, and then checked off" {
  seed = each(0..60)
  var register = family_with_promises(seed)
  for move in errands_in(plan_for(register, today)) {
    apply(edit register, check_off_of(move, none), today)
  }

  expect_agreement(register, seed % 4)
}

test "so it does where babies are due, or have just been born" {
  seed = each(0..120)
  expect_agreement(family_with_babies(seed), seed % 4)
}
