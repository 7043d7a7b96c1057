import ./helpers { today }
import ./packing { packing_for }
import ./plan { plan_for }

test "the example has something to show in any month" {
  visit = months_from(today, each(0..12))
  register = example_family(visit)
  plan = plan_for(register, visit)
  expect plan.journeys.count(journey => journey.route.turns.size >= 2) >= 10
  packing = packing_for(register.gatherings[GatheringId(1)], plan, register)
  expect packing.bags.sum(bag => bag.moves.size) >= 4
}
