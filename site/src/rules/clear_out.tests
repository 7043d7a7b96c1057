import time { Date }
import ./changes { apply }
import ./clothes { Place }
import ./cousins { ann, ben, cousins, gift, needing_nothing, place_of, york }
import ./families {
  Few, Months, Step, crowded_steps, family_after, family_with_babies, first_week_of,
}
import ./helpers { day, dunedin, leeds, month_text, months_after, oslo, party, today }
import ./months { month_of }
import ./packing { carried_at }
import ./plan { plan_for }

fn listed(
  register: Register,
  years: Years,
  household: HouseholdId = leeds,
  on: Date = today,
) -> List<Text> {
  surplus_in(household, years, plan_for(register, on), register).map(line => {
    turn = line.next else return line.item.name
    "{line.item.name}: {turn.wearer.name}, {month_text(turn.months.first)}"
  })
}

test "a tie goes to the item that was entered first, whatever its name or id" {
  register = cousins(
    [needing_nothing(ann())],
    [
      gift(9, "Jeans", :pants, 140, leeds),
      gift(8, "Vest", :top, 62, leeds),
      gift(1, "Cords", :pants, 140, leeds),
      gift(2, "Bib", :top, 56, leeds),
    ],
  )
  expect listed(register, 3) == ["Vest", "Bib", "Jeans: Ann, 2032-05", "Cords: Ann, 2032-05"]
}

test "a loan is on no list, even at its owner's" {
  vest = Item { ..gift(1, "Vest", :top, each(62, 140), leeds), owner: each(leeds, oslo) }
  expect listed(cousins([needing_nothing(ann())], [vest]), 1).size == 1
  loan = Item { ..vest, terms: :loan(each(none, some(day("2026-12-01")), some(day("2040-01-01")))) }
  expect listed(cousins([needing_nothing(ann())], [loan]), 1).is_empty()
}

test "what a child has and will still fit isn't listed until they're skipped for it" {
  jeans = Item { ..gift(1, "Jeans", :pants, 140, leeds), first_place: place_of(ann()) }
  var register = cousins([needing_nothing(ann())], [jeans])
  expect listed(register, 1).is_empty()
  register.set_answer(jeans.id, ann().id, :declined)
  expect listed(register, 1) == ["Jeans"]
}

test "what a child has outgrown is listed, though a cousin will fit it later" {
  dungarees = Item { ..gift(1, "Dungarees", :pants, 92, leeds), first_place: place_of(ann()) }
  register =
    cousins([needing_nothing(ann()), needing_nothing(ben(born: "2026-07-01"))], [dungarees])
  expect listed(register, 1) == ["Dungarees: Ben, 2028-04"]
}

test "a packed line whose month is over keeps its item off the list until the lists close" {
  var register = cousins([ben()], [gift(1, "Snowsuit", :snowsuit, 104, leeds)], lunch: "2027-03-31")
  register.set_answer(ItemId(1), ben().id, :promised)
  expect listed(register, 1, on: day("2027-03-31")).is_empty()
  expect plan_for(register, day("2027-04-01")).journeys[0].route.turns.size == 1
  expect listed(register, 1, on: day("2027-04-03")).is_empty()
  expect listed(register, 1, on: day("2027-04-04")) == ["Snowsuit"]
}

test "an item is kept off for a bag that it has yet to be sent to" {
  children = [
    needing_nothing(ann(home: oslo)),
    needing_nothing(ben(born: "2025-07-01", home: york)),
  ]
  var register = cousins(children, [gift(1, "Shirt", :top, 122, leeds)])
  expect listed(register, 1) == ["Shirt: Ann, 2029-03"]
  register.save_gathering(party(1, "2031-01-10", [oslo, york]))
  expect listed(register, 1).is_empty()
}

// The list as README.md words it, a month at a time.
fn plain_list(register: Register, years: Years, household: HouseholdId, on: Date) -> List<Text> {
  (planned, now) = (plan_for(register, on), month_of(on))
  far_off = 12 * 20
  in_bags = register.gatherings.values().flat_map(gathering => carried_at(gathering, planned))
  var nobody_next = List<Text>(), by_wait = List.filled(far_off, List<Text>())
  for id, item in register.items {
    :place(place) = register.whereabouts(item) else continue
    if place.household != household or item.terms != :gift { continue }
    route = (planned.journey(id) else panic("it's in the family")).route
    var wait: Int? = none, stays_off = in_bags.any(move => move.item.id == id)
    for ahead in reverse 0..far_off {
      if route.turn_in(now + ahead) is some(turn) {
        wait = ahead
        if register.answer(id, turn.wearer.id) == :promised { stays_off = true }
      }

      if place.child is some(child) and planned.wearer(child) is some(wearer) {
        stays_off = stays_off
          or (register.answer(id, child) != :declined
            and wearer.fits(item, now + ahead)
            and item.is_in_season(wearer.climate, now + ahead))
      }
    }

    for _, baby in register.children {
      climate = register.household(baby.household).climate
      stays_off = stays_off
        or (register.would_take(baby.id, item)
          and item.size * 10 - 80 <= baby.growth().height_on(baby.born) <= item.size * 10
          and first_week_of(baby)
            .map(month_of)
            .any(it => it >= now and item.is_in_season(climate, it)))
    }

    if stays_off { continue }
    if wait is none { nobody_next.push(item.name) }
    if wait is some(months) and months / 12 >= years and route.turn_in(now + months) is some(turn) {
      by_wait[months].push("{item.name}: {turn.wearer.name}, {month_text(now + months)}")
    }
  }

  nobody_next + by_wait.reversed().flat_map(lines => lines)
}

fn check_lists(take family: Register, years: Years, months_later: Months) {
  var register = family
  for item in register.items.values() {
    register.save_item(Item { ..item, name: "Item {Int(item.id)}" })
  }

  on = months_after(today, months_later - 15)
  for household in [oslo, leeds, dunedin] {
    expect listed(register, years, household: household, on: on)
      == plain_list(register, years, household, on)
  }
}

test "the list is the plain one" (steps: List<Step>, years: Years, months_later: Months) {
  check_lists(family_after(steps), years, months_later)
}

test "the list is the plain one in a crowded family" {
  check_lists(family_after(crowded_steps(each(0..8))), each(1, 2), each(0, 15, 30))
}

test "the list is the plain one where babies are due, or have just been born" {
  check_lists(family_with_babies(each(0..40)), 1, each(0, 15, 16, 18))
}

test "nothing is given away if one of the items isn't on the list" {
  var register = cousins(
    [needing_nothing(ann())],
    [
      gift(1, "Vest", :top, 62, leeds),
      gift(2, "Tee", :top, 104, leeds),
      gift(3, "Bib", :top, 62, oslo),
      Item { ..gift(4, "Gown", :dress, 62, leeds), terms: :loan(none) },
      gift(5, "Rag", :top, 62, leeds),
    ],
  )
  register.hand_over(ItemId(5), :worn_out, today)
  before = copy register
  expect apply(
    edit register,
    :clear_out([ItemId(1), ItemId(each(2..=6))], leeds, 1),
    today,
  ) fails :list_changed
  expect register == before
}

test "any part of a list is given away just as it would be one handover at a time" (
  steps: List<Step>,
  years: Years,
  left_out: List<Few>,
) {
  var at_once = family_after(steps)
  var one_by_one = copy at_once
  ticked = surplus_in(oslo, years, plan_for(at_once, today), at_once)
    .map(line => line.item.id)
    .filter(id => not left_out.any(it => it == Int(id)))
  apply(edit at_once, :clear_out(ticked, oslo, years), today)
  for id in ticked { apply(edit one_by_one, :hand_over(id, :given_away), today) }

  expect at_once == one_by_one
}
