import messages { Intl }
import ./rules/families { Step, family_after }
import ./rules/helpers { today }
import ./rules/plan { plan_for }

with Intl = messages.English {}

fn coat_in(first_size: ClothesSize?, last_size: ClothesSize?) -> Text {
  lack(Lack {
    kind: :coat,
    missing: 1,
    months: Span { first: 2027 * 12, last: 2027 * 12 + 2 },
    first_size,
    last_size,
  })
}

test coat_in {
  98, 98     => "Winter coat, size 98, Jan–Mar 2027"
  50, 62     => "Winter coat, sizes 50–62, Jan–Mar 2027"
  176, none  => "Winter coat, size 176 and up, Jan–Mar 2027"
  none, 56   => "Winter coat, up to size 56, Jan–Mar 2027"
  none, none => "Winter coat, off the size chart, Jan–Mar 2027"
}

fn speaks_of_giving(text: Str) -> Bool {
  ["give", "away", "free"].any(word => text.lower_ascii().contains(word))
}

// The claims say how a loan's lines begin. This reads them to the end.
test "only a gift that has had its last wearer is said to be free to give away" (
  steps: List<Step>,
) {
  register = family_after(steps)
  plan = plan_for(register, today)
  for journey in plan.journeys {
    is_gift = journey.route.item.terms is :gift
    expect is_gift or not speaks_of_giving(fate(journey))
    for trip in journey.trips {
      is_leaving = is_gift and trip.move.to() is none
      expect speaks_of_giving(errand(trip.move, register)) == is_leaving
      expect speaks_of_giving(stop(trip, register, plan.now)) == is_leaving
      expect not speaks_of_giving(delivery(trip, register))
    }
  }
}
