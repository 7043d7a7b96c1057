import ./clothes { Item, Terms }
import ./families { Step, family_after }
import ./family { HouseholdId }
import ./helpers { ada, bob, child, cleo, day, dunedin, leeds, month_text, oslo, party }
import ./helpers { red_snowsuit, small_family, snowsuit, today }
import ./lacks

fn trips(register: Register, on: Date = today) -> List<Text> {
  plan_for(register, on).journeys[0].trips.map(trip => {
    to = match trip.move.purpose {
      :wear(turn) => turn.wearer.name
      :go_home => "home"
      :give_away => "away"
    }

    at = if trip.occasion is some(gathering) { " on {gathering.on}" } else { "" }
    "{register.household(trip.move.from).name} to {to} from {month_text(trip.move.ready)}{at}"
  })
}

fn family_with(terms: Terms) -> Register {
  var register = small_family()
  register.save_item(Item { ..red_snowsuit(), terms })
  register
}

test "a gift is given away after its last wearer, and a loan goes home" {
  expect trips(family_with(:gift))
    == ["Oslo to Cleo from 2027-04", "Dunedin to Bob from 2027-10", "Leeds to away from 2028-04"]
  expect trips(family_with(:loan(none))).last() == "Leeds to home from 2028-04"
}

test "something that nobody fits is free to go, unless it's a loan" {
  expect trips(family_with(:gift), on: day("2030-01-01")) == ["Oslo to away from 2030-01"]
  expect trips(family_with(:loan(none)), on: day("2030-01-01")).is_empty()
}

test "a spare isn't given away while a child could wear it" {
  var register = small_family()
  register.save_item(Item { ..red_snowsuit(), id: ItemId(2) })
  spare = copy plan_for(register, today).journeys[1]
  expect spare.route.turns.is_empty() and spare.trips.is_empty()
}

test "a gift is free to go if the only child who'll fit it doesn't want it" {
  var register = small_family()
  register.set_answer(snowsuit, bob, :declined)
  expect trips(register) == ["Oslo to Cleo from 2027-04", "Dunedin to away from 2027-10"]
}

test "a loan's date is no deadline for a trip to a cousin" {
  journey = plan_for(family_with(:loan(day("2027-10-20"))), today).journeys[0]
  expect journey.trips.map(trip => trip.move.deadline()) == [none, some(day("2027-10-20"))]
}

test "a loan goes home on its date, though the owner's baby won't fit it for years" {
  var register = family_with(:loan(day("2027-10-20")))
  register.save_child(child(ChildId(4), "Baby", "2026-12-15", oslo))
  register.save_gathering(party(1, "2027-10-21", [oslo, dunedin]))
  expect trips(register) == ["Oslo to Cleo from 2027-04", "Dunedin to home from 2027-10"]
  register.save_gathering(party(1, "2027-10-20", [oslo, dunedin]))
  expect trips(register).last() == "Dunedin to home from 2027-10 on 2027-10-20"
}

test "an overdue loan goes home at a gathering only if there's one soon" {
  var register = family_with(:loan(day("2026-12-01")))
  register.hand_over(snowsuit, :place(Place { household: leeds }), today)
  register.remove_child(ada)
  register.save_gathering(party(1, "2027-02-01", [oslo, leeds]))
  expect trips(register) == ["Leeds to home from 2027-01 on 2027-02-01"]
  register.save_gathering(party(1, "2027-03-01", [oslo, leeds]))
  expect trips(register) == ["Leeds to home from 2027-01"]
}

fn carries_to_cleo(on: Str, guests: List<HouseholdId>) -> Bool {
  var register = small_family()
  register.save_gathering(party(1, on, guests))
  plan_for(register, today).journeys[0].trips[0].occasion is not none
}

test "a gathering carries an item if both households come, after one turn and in time for the next" {
  expect carries_to_cleo("2027-04-01", [oslo, dunedin])
  expect carries_to_cleo("2027-06-30", [oslo, dunedin])
  expect not carries_to_cleo("2027-03-31", [oslo, dunedin])
  expect not carries_to_cleo("2027-07-01", [oslo, dunedin])
  expect not carries_to_cleo("2027-04-01", [oslo, leeds])
  expect not carries_to_cleo("2027-04-01", [leeds, dunedin])
}

test "a gathering in the last month of a turn is too late" {
  var register = family_with(:loan(day("2027-07-01")))  // This leaves Cleo only May and June.
  register.save_gathering(party(1, "2027-06-01", [oslo, dunedin]))
  expect trips(register).first() == "Oslo to Cleo from 2027-04"
  register.save_gathering(party(1, "2027-05-31", [oslo, dunedin]))
  expect trips(register).first() == "Oslo to Cleo from 2027-04 on 2027-05-31"
}

test "the first gathering within a year of the turn carries it" {
  var register = small_family()
  register.save_item(Item { ..red_snowsuit(), size: 122, first_place: Place { household: leeds } })
  register.set_answer(snowsuit, cleo, :declined)
  for id, on in ["2029-01-10", "2028-10-31", "2028-11-01"] {
    register.save_gathering(party(id, on, [oslo, leeds]))
  }

  // Ada's first full winter in it begins in November 2029.
  expect trips(register).first() == "Leeds to Ada from 2027-01 on 2028-11-01"
}

test "an item's trips bring it to each wearer, and never take it from one" (steps: List<Step>) {
  plan = plan_for(family_after(steps), today)
  for journey in plan.journeys {
    for month in plan.now..plan.now + 60 {
      turn = journey.route.turn_in(month) else continue
      made = journey.trips.filter(trip => trip.move.ready <= month)
      holder = if made.last() is some(trip) {
        trip.move.to()
      } else {
        some(journey.place.household)
      }

      expect holder == turn.wearer.household
    }

    for trip in journey.trips {
      if trip.occasion is some(gathering)
          and journey.route.turn_in(month_of(gathering.on)) is some(turn) {
        expect trip.move.to() == turn.wearer.household
      }
    }
  }
}

test "nothing sits idle for two months while a child who has none could wear it" (
  steps: List<Step>,
) {
  register = family_after(steps)
  plan = plan_for(register, today)
  for journey in plan.journeys {
    item = journey.route.item
    for wearer in plan.wearers.filter(it => register.would_take(it.id, item)) {
      wardrobe = lacks.wardrobe_of(plan, wearer.id).filter(it => it.item.kind == item.kind)
      for first in plan.now..plan.now + 48 {
        expect not [first, first + 1].all(month => {
          wearer.fits(item, month)
            and item.is_in_season(wearer.climate, month)
            and wearer.may_have(item, month)
            and journey.route.is_free(wearer.household, Span { first: month, last: month })
            and not wardrobe.any(it => it.months.has(month))
        })
      }
    }
  }
}
