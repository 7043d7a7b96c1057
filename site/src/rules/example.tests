import ./changes { apply, check_off_of }
import ./helpers { today }
import ./packing { carried_at, packing_for }
import ./plan { plan_for }

test "the example has something to show in any month" {
  visit = months_from(today, each(0..12))
  register = example_family(visit)
  plan = plan_for(register, visit)
  expect plan.journeys.count(journey => journey.route.turns.size >= 2) >= 10
  packing = packing_for(register.gatherings[GatheringId(1)], plan, register)
  expect packing.bags.sum(bag => bag.moves.size) >= 4
  expect packing.outlooks.any(it => it.lacks.any(lack => lack.missing > 1))
}

test "checking off a gathering's lists on the day leaves nothing to bring" {
  is_redrawn = each(false, true)
  var register = example_family(months_from(today, each(0..12)))
  party = copy register.gatherings[GatheringId(1)]
  for _ in 0..40 {
    move = copy (carried_at(party, plan_for(register, party.on)).first() else return)
    expect register.history(move.item.id).all(handover => handover.on != party.on)
    apply(edit register, check_off_of(move, party.id), party.on)
    if is_redrawn { register.revise_lists(party.on) }  // As any other edit would.
  }

  panic("the lists never emptied")
}
