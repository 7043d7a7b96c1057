import ./helpers { day, dunedin, leeds, oslo, party, red_snowsuit, small_family, today }
import ./plan { plan_for }

test "a gathering lists what's brought, who gets it, and what has to come another way" {
  var register = small_family()
  easter = party(1, "2027-04-10", [oslo, leeds, dunedin])
  register.save_gathering(easter)
  packing = packing_for(easter, plan_for(register, today), register)
  expect packing.bags.map(bag => "{bag.household.name} {bag.moves.size}")
    == ["Oslo 1", "Leeds 0", "Dunedin 0"]
  expect packing.outlooks.map(
    it => "{it.wearer.name} {it.receives.size} {it.counts_on.size} {it.lacks.size}"
  ) == ["Ada 0 0 1", "Cleo 1 0 0", "Ben 0 1 0"]
}

test "a household that a backup lists twice among the guests has one bag" {
  var register = small_family()
  easter = party(1, "2027-04-10", [oslo, dunedin, oslo])
  register.save_gathering(easter)
  expect packing_for(easter, plan_for(register, today), register).bags.map(bag => bag.moves.size)
    == [1, 0]
}

test "children who stay at home aren't listed" {
  register = small_family()
  packing = packing_for(party(1, "2027-04-10", [leeds]), plan_for(register, today), register)
  expect packing.outlooks.map(it => it.wearer.name) == ["Ben"]
}

test "a trip is an errand once the item is free, unless a gathering will carry it" {
  var register = small_family()
  expect errands_in(plan_for(register, day("2027-03-31"))).is_empty()
  expect errands_in(plan_for(register, day("2027-04-01"))).map(move => move.to()) == [some(dunedin)]
  register.save_gathering(party(1, "2027-04-10", [oslo, dunedin]))
  expect errands_in(plan_for(register, day("2027-04-13"))).is_empty()
  expect errands_in(plan_for(register, day("2027-04-14"))).size == 1
}

test "a loan that's due on the first of a month is an errand in the month before" {
  var register = small_family()
  register.save_item(Item { ..red_snowsuit(), owner: leeds, terms: :loan(day("2027-04-01")) })
  expect errands_in(plan_for(register, day("2027-02-28"))).is_empty()
  expect errands_in(plan_for(register, day("2027-03-01"))).map(move => move.to()) == [some(leeds)]
}
