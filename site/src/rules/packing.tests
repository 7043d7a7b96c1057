import time { Date }
import ./changes { apply, check_off_of }
import ./clothes { ItemId, Place }
import ./families { Months, Step, family_after }
import ./family { GatheringId }
import ./helpers {
  ada, day, dunedin, leeds, months_after, oslo, party, red_snowsuit, small_family, today,
}
import ./plan { plan_for }

test "a gathering lists what's brought, who gets it, and what has to come another way" {
  var register = small_family()
  easter = party(1, "2027-04-10", [oslo, leeds, dunedin])
  register.save_gathering(easter)
  packing = packing_for(easter, plan_for(register, today), register)
  expect packing.bags.map(bag => "{bag.household.name} {bag.moves.size}")
    == ["Oslo 1", "Leeds 0", "Dunedin 0"]
  expect packing.outlooks.map(
    it => "{it.wearer.name} {it.receives.size} {it.counts_on.size} {it.lacks.size}"
  ) == ["Ada 0 0 1", "Cleo 1 0 0", "Bob 0 1 0"]
}

test "a household that a backup lists twice among the guests has one bag" {
  var register = small_family()
  easter = party(1, "2027-04-10", [oslo, dunedin, oslo])
  register.save_gathering(easter)
  expect packing_for(easter, plan_for(register, today), register).bags.map(bag => bag.moves.size)
    == [1, 0]
}

test "children who stay at home aren't listed" {
  register = small_family()
  packing = packing_for(party(1, "2027-04-10", [leeds]), plan_for(register, today), register)
  expect packing.outlooks.map(it => it.wearer.name) == ["Bob"]
}

test "a trip is an errand once the item is free, unless a gathering will carry it" {
  var register = small_family()
  expect errands_in(plan_for(register, day("2027-03-31"))).is_empty()
  expect errands_in(plan_for(register, day("2027-04-01"))).map(move => move.to()) == [some(dunedin)]
  register.save_gathering(party(1, "2027-04-10", [oslo, dunedin]))
  expect errands_in(plan_for(register, day("2027-04-13"))).is_empty()
  expect errands_in(plan_for(register, day("2027-04-14"))).size == 1
}

test "something that's free becomes an errand two months before it's needed" {
  var register = small_family()
  register.remove_child(ada)
  expect errands_in(plan_for(register, day("2027-02-28"))).is_empty()
  expect errands_in(plan_for(register, day("2027-03-01"))).map(move => move.to()) == [some(dunedin)]
}

test "what a child is waiting for comes first among the errands, then loans, then gifts" {
  var register = small_family()
  outgrown = Item { ..red_snowsuit(), size: 62, first_place: Place { household: leeds } }
  register.save_item(outgrown)
  register.save_item(Item { ..outgrown, id: ItemId(2), terms: :loan(none) })
  register.save_item(Item { ..red_snowsuit(), id: ItemId(3) })
  expect errands_in(plan_for(register, day("2027-04-01"))).map(move => Int(move.item.id))
    == [3, 2, 1]
}

fn counting_on_it(on: Str) -> List<Text> {
  register = small_family()
  packing =
    packing_for(party(1, on, [leeds, dunedin]), plan_for(register, day("2026-10-01")), register)
  packing.outlooks.filter(it => not it.counts_on.is_empty()).map(it => it.wearer.name)
}

// Cleo's turn is from May to September 2027, and Bob's begins in November.
test "a child counts on what they'll wear in the year from the gathering" {
  expect counting_on_it("2026-11-30") == ["Cleo"]
  expect counting_on_it("2026-12-01") == ["Cleo", "Bob"]
  expect counting_on_it("2027-09-30") == ["Cleo", "Bob"]
  expect counting_on_it("2027-10-01") == ["Bob"]
}

test "a loan that's due on the first of a month is an errand in the month before" {
  var register = small_family()
  register.save_item(Item { ..red_snowsuit(), owner: leeds, terms: :loan(day("2027-04-01")) })
  expect errands_in(plan_for(register, day("2027-02-28"))).is_empty()
  expect errands_in(plan_for(register, day("2027-03-01"))).map(move => move.to()) == [some(leeds)]
}

// Whether some other edit follows each check-off, and so has the bags drawn up afresh.
type Bags = held | redrawn

fn check_off(edit register: Register, move: Move, at: GatheringId?, on: Date, bags: Bags) {
  apply(edit register, check_off_of(move, at), on)
  if bags is :redrawn { register.revise_lists(on) }
}

// Everyone meets, and checks off the lists until they're empty. Returns the handovers of that day.
fn check_off_all(edit register: Register, on: Date, bags: Bags) -> List<Text> {
  gathering = party(-1, "{on}", [oslo, leeds, dunedin])
  register.save_gathering(gathering)
  var made = List<Text>()
  while carried_at(gathering, plan_for(register, on)).first() is some(move) {
    line = "{Int(move.item.id)} to {register.describe(move.destination())}"
    expect not made.has(line)
    expect register.whereabouts(move.item).as_place()?.household == move.from
    made.push(line)
    check_off(edit register, move, gathering.id, on, bags)
  }

  made
}

test "checking off a gathering's lists empties them, and sends nothing round in a circle" (
  steps: List<Step>,
  months_ahead: Months,
) {
  for bags in Bags.all {
    var register = family_after(steps)
    _ = check_off_all(edit register, months_after(today, months_ahead), bags)
  }
}

fn two_coats_for_cleo() -> Register {
  family_after([
    :add_item(1, 0, :mild, 2, none, false),
    :measure(0, 0),
    :add_item(1, 1, :all_year, 0, none, false),
  ])
}

const cleos_lines: List<Text> = [
  "1 to Cleo (Dunedin)",
  "2 to Cleo (Dunedin)",
  "3 to Cleo (Dunedin)",
]

test "a child who's handed two coats passes the spare one on by an errand, and not from the bags" {
  var register = two_coats_for_cleo()
  expect check_off_all(edit register, today, :held) == cleos_lines
  expect errands_in(plan_for(register, today))
      .map(move => "{Int(move.item.id)} to {register.describe(move.destination())}")
    == ["2 to Bob (Leeds)"]
}

test "the spare coat joins the bags only if another edit redraws them" {
  var register = two_coats_for_cleo()
  expect check_off_all(edit register, today, :redrawn) == cleos_lines + ["2 to Bob (Leeds)"]
}

test "a loan that's away and due by next month is in a bag or among the errands" (
  steps: List<Step>,
  months_ahead: Months,
) {
  register = family_after(steps)
  plan = plan_for(register, months_after(today, months_ahead))
  for journey in plan.journeys {
    item = journey.route.item
    if item.back_by() is some(due)
        and month_of(due) <= plan.now + 1
        and journey.place.household != item.owner {
      listed = errands_in(plan) + register.gatherings.values().flat_map(it => carried_at(it, plan))
      expect listed.any(move => move.item == item)
    }
  }
}

// Returns the first line that can be checked off today, among the errands and today's bags.
fn next_to_check_off(register: Register, on: Date) -> (Move, GatheringId?)? {
  plan = plan_for(register, on)
  var lines: List<(Move, GatheringId?)> = errands_in(plan).map(move => (move, none))
  for id, gathering in register.gatherings {
    if gathering.on == on {
      lines += carried_at(gathering, plan).map(move => (move, some(id)))
    }
  }

  lines.first_where(((move, _)) => move.ready <= plan.now)
}

fn expect_loans_home(steps: [Step], bags: Bags) {
  var register = family_after(steps)
  for months_later in 0..30 {
    on = months_after(today, months_later)
    while next_to_check_off(register, on) is some((move, at)) {
      check_off(edit register, move, at, on, bags)
    }

    // One that was overdue to begin with may wait for a gathering in the second month.
    for _, item in register.items {
      if item.back_by() is some(due) and due <= on and (due >= today or months_later >= 1) {
        expect register.whereabouts(item).as_place()?.household == item.owner
      }
    }
  }
}

test "a family that does as the lists say has every loan home by its date" (steps: List<Step>) {
  set_time_limit(120s)
  expect_loans_home(steps, :held)
}

test "so it has if other edits keep redrawing the bags" (steps: List<Step>) {
  set_time_limit(120s)
  expect_loans_home(steps, :redrawn)
}
