import ./clothes { Item, Terms }
import ./cousins
import ./families { Step, family_after }
import ./family { HouseholdId }
import ./growth { Height }
import ./handovers { Destination }
import ./helpers { ada, ben, child, cleo, day, dunedin, leeds, month_text, oslo, party }
import ./helpers { red_snowsuit, small_family, snowsuit, today }
import ./lacks

fn trips(register: Register, on: Date = today) -> List<Text> {
  plan_for(register, on).journeys[0].trips.map(trip => {
    to = match trip.move.purpose {
      :wear(turn) => turn.wearer.name
      :go_home => "home"
      :give_away => "away"
    }

    at = if trip.occasion is some(gathering) { " on {gathering.on}" } else { "" }
    "{register.household(trip.move.from).name} to {to} from {month_text(trip.move.ready)}{at}"
  })
}

fn family_with(terms: Terms) -> Register {
  var register = small_family()
  register.save_item(Item { ..red_snowsuit(), terms })
  register
}

test "a gift is given away after its last wearer, and a loan goes home" {
  expect trips(family_with(:gift))
    == ["Oslo to Cleo from 2027-04", "Dunedin to Ben from 2027-10", "Leeds to away from 2028-04"]
  expect trips(family_with(:loan(none))).last() == "Leeds to home from 2028-04"
}

test "something that nobody fits is free to go, unless it's a loan" {
  expect trips(family_with(:gift), on: day("2030-01-01")) == ["Oslo to away from 2030-01"]
  expect trips(family_with(:loan(none)), on: day("2030-01-01")).is_empty()
}

test "a spare isn't given away while a child could wear it" {
  var register = small_family()
  register.save_item(Item { ..red_snowsuit(), id: ItemId(2) })
  spare = copy plan_for(register, today).journeys[1]
  expect spare.route.turns.is_empty() and spare.trips.is_empty()
}

test "a gift is free to go if the only child who'll fit it doesn't want it" {
  var register = small_family()
  register.set_answer(snowsuit, ben, :declined)
  expect trips(register) == ["Oslo to Cleo from 2027-04", "Dunedin to away from 2027-10"]
}

test "a loan's date is no deadline for a trip to a cousin" {
  journey = plan_for(family_with(:loan(day("2027-10-20"))), today).journeys[0]
  expect journey.trips.map(trip => trip.move.deadline()) == [none, some(day("2027-10-20"))]
}

test "a loan goes home on its date, though the owner's baby won't fit it for years" {
  var register = family_with(:loan(day("2027-10-20")))
  register.save_child(child(ChildId(4), "Baby", "2026-12-15", oslo))
  register.save_gathering(party(1, "2027-10-21", [oslo, dunedin]))
  expect trips(register) == ["Oslo to Cleo from 2027-04", "Dunedin to home from 2027-10"]
  register.save_gathering(party(1, "2027-10-20", [oslo, dunedin]))
  expect trips(register).last() == "Dunedin to home from 2027-10 on 2027-10-20"
}

test "an overdue loan goes home at a gathering only if there's one soon" {
  var register = family_with(:loan(day("2026-12-01")))
  register.hand_over(snowsuit, :place(Place { household: leeds }), today)
  register.remove_child(ada)
  register.save_gathering(party(1, "2027-02-01", [oslo, leeds]))
  expect trips(register) == ["Leeds to home from 2027-01 on 2027-02-01"]
  register.save_gathering(party(1, "2027-03-01", [oslo, leeds]))
  expect trips(register) == ["Leeds to home from 2027-01"]
}

fn carries_to_cleo(on: Str, guests: List<HouseholdId>) -> Bool {
  var register = small_family()
  register.save_gathering(party(1, on, guests))
  plan_for(register, today).journeys[0].trips[0].occasion is not none
}

test "a gathering carries an item if both households come, after one turn and in time for the next" {
  expect carries_to_cleo("2027-04-01", [oslo, dunedin])
  expect carries_to_cleo("2027-06-30", [oslo, dunedin])
  expect not carries_to_cleo("2027-03-31", [oslo, dunedin])
  expect not carries_to_cleo("2027-07-01", [oslo, dunedin])
  expect not carries_to_cleo("2027-04-01", [oslo, leeds])
  expect not carries_to_cleo("2027-04-01", [leeds, dunedin])
}

test "a gathering in the last month of a turn is too late" {
  var register = family_with(:loan(day("2027-07-01")))  // This leaves Cleo only May and June.
  register.save_gathering(party(1, "2027-06-01", [oslo, dunedin]))
  expect trips(register).first() == "Oslo to Cleo from 2027-04"
  register.save_gathering(party(1, "2027-05-31", [oslo, dunedin]))
  expect trips(register).first() == "Oslo to Cleo from 2027-04 on 2027-05-31"
}

test "the first gathering within a year of the turn carries it" {
  var register = small_family()
  register.save_item(Item { ..red_snowsuit(), size: 122, first_place: Place { household: leeds } })
  register.set_answer(snowsuit, cleo, :declined)
  for id, on in ["2029-01-10", "2028-10-31", "2028-11-01"] {
    register.save_gathering(party(id, on, [oslo, leeds]))
  }

  // Ada's first full winter in it begins in November 2029.
  expect trips(register).first() == "Leeds to Ada from 2027-01 on 2028-11-01"
}

test "a promise that a growth spurt breaks is reported, and one that was kept isn't" {
  var register = small_family()
  register.set_answer(snowsuit, ben, :promised)
  expect plan_for(register, today).broken_promises(register).is_empty()
  register.measure(ben, Height { on: today, millimeters: 960 }, today)
  expect plan_for(register, day("2027-06-01")).broken_promises(register).map(it => it.child)
    == [ben]
  register.hand_over(snowsuit, :place(Place { household: leeds, child: ben }), today)
  expect plan_for(register, day("2027-06-01")).broken_promises(register).is_empty()
}

// Ben is promised the snowsuit, and then turns out to be too tall for it.
fn promise_and_outgrow(edit register: Register) {
  promise(edit register, snowsuit, ben, today)
  register.measure(ben, Height { on: today, millimeters: 990 }, today)
}

fn let_down(register: Register) -> List<ChildId> {
  plan_for(register, today).broken_promises(register).map(wish => wish.child)
}

test "a promise isn't kept by a handover to anyone else, or of anything else" {
  var register = small_family()
  register.save_item(Item { ..red_snowsuit(), id: ItemId(2), kind: :sweater })
  promise_and_outgrow(edit register)
  for (item, to) in [
    (snowsuit, Destination.place(Place { household: dunedin, child: cleo })),
    (snowsuit, Destination.place(Place { household: leeds })),
    (ItemId(2), Destination.place(Place { household: leeds, child: ben })),
    (snowsuit, Destination.worn_out),
  ] {
    register.hand_over(item, to, today)
    expect let_down(register) == [ben]
  }
}

test "a promise isn't kept by a handover from before the item last changed hands" {
  var register = small_family()
  register.hand_over(snowsuit, :place(Place { household: leeds, child: ben }), today)
  var while_his = copy register
  promise_and_outgrow(edit while_his)
  expect let_down(while_his).is_empty()

  register.hand_over(snowsuit, :place(Place { household: oslo, child: ada }), today)
  promise_and_outgrow(edit register)
  expect let_down(register) == [ben]

  // Once he has had it again, it stays kept when the item moves on.
  register.hand_over(snowsuit, :place(Place { household: leeds, child: ben }), today)
  register.hand_over(snowsuit, :place(Place { household: dunedin, child: cleo }), today)
  expect let_down(register).is_empty()
}

test "a child who was skipped can't be promised what has been promised to a cousin since" {
  var register = small_family()
  dan = ChildId(4)
  register.save_child(child(dan, "Dan", "2024-01-20", leeds))
  register.hand_over(snowsuit, :place(Place { household: oslo, child: ada }), today)
  register.set_answer(snowsuit, ada, :declined)
  promise(edit register, snowsuit, dan, today)
  expect promise(edit register, snowsuit, ada, today) fails :already_spoken_for
  expect plan_for(register, today).broken_promises(register).is_empty()

  // Other winters can still be promised.
  promise(edit register, snowsuit, cleo, today)
  promise(edit register, snowsuit, ben, today)
}

test "an item's trips bring it to each wearer, and never take it from one" (steps: List<Step>) {
  plan = plan_for(family_after(steps), today)
  for journey in plan.journeys {
    for month in plan.now..plan.now + 60 {
      turn = journey.route.turn_in(month) else continue
      made = journey.trips.filter(trip => trip.move.ready <= month)
      holder = if made.last() is some(trip) {
        trip.move.to()
      } else {
        some(journey.place.household)
      }

      expect holder == turn.wearer.household
    }

    for trip in journey.trips {
      if trip.occasion is some(gathering)
          and journey.route.turn_in(month_of(gathering.on)) is some(turn) {
        expect trip.move.to() == turn.wearer.household
      }
    }
  }
}

test "nothing sits idle for two months while a child who has none could wear it" (
  steps: List<Step>,
) {
  register = family_after(steps)
  plan = plan_for(register, today)
  for journey in plan.journeys {
    item = journey.route.item
    for wearer in plan.wearers.filter(it => register.would_take(it.id, item)) {
      wardrobe = lacks.wardrobe_of(plan, wearer.id).filter(it => it.item.kind == item.kind)
      for first in plan.now..plan.now + 48 {
        expect not [first, first + 1].all(month => {
          wearer.fits(item, month)
            and item.is_in_season(wearer.climate, month)
            and wearer.may_have(item, month)
            and journey.route.is_free(wearer.household, Span { first: month, last: month })
            and not wardrobe.any(it => it.months.has(month))
        })
      }
    }
  }
}

// The proof says only that a promise which is accepted is fair, so this says that one is accepted.
test "a promise is accepted if the child could wear the item in a month that nobody has a right to" (
  steps: List<Step>,
  item_at: u8,
  child_at: u8,
) {
  var register = family_after(steps)
  plan = plan_for(register, today)
  journey = plan.journeys[Int(item_at) % plan.journeys.size]
  (item, wearer) = (journey.route.item, plan.wearers[Int(child_at) % plan.wearers.size])
  if register.answer(item.id, wearer.id) is some(:promised) { return }

  // Whoever has the item comes before the promises, and may be refused for taking months from one.
  if journey.place.child == wearer.id { return }

  taken = journey.route.turns.filter_map(turn => {
    if register.answer(item.id, turn.wearer.id) is some(:promised) { return some(turn) }
    last = min(turn.months.last, register.history(item.id).last()?.until else turn.months.last)
    if journey.place.child != turn.wearer.id or not turn.months.first <= plan.now <= last {
      return none
    }

    some(Turn { ..turn, months: Span { ..turn.months, last } })
  })

  var has_room = false
  for month in plan.now..plan.now + 12 * 18 {
    has_room = has_room
      or (wearer.fits(item, month)
        and item.is_in_season(wearer.climate, month)
        and wearer.may_have(item, month)
        and taken.all(turn => {
          travel = if turn.wearer.household == wearer.household { 0 } else { 1 }
          month < turn.months.first - travel or month > turn.months.last + travel
        }))
  }

  if has_room {
    expect promise(edit register, item.id, wearer.id, today) succeeds
  } else {
    expect promise(edit register, item.id, wearer.id, today) fails :already_spoken_for
  }
}

fn months_given(register: Register, id: ChildId, on: Str) -> List<Text> {
  plan_for(register, day(on)).months_of(snowsuit, id).map(span => helpers.span_text(span))
}

test "running the plan's own errand takes no month from a promise" {
  var register = small_family()
  register.remove_child(ada)
  register.save_item(Item { ..red_snowsuit(), kind: :top, season: :all_year })
  promise(edit register, snowsuit, ben, today)
  register.hand_over(snowsuit, :place(Place { household: dunedin, child: cleo }), day("2027-03-01"))
  expect months_given(register, cleo, "2027-03-01") == ["2027-03 to 2027-07"]
  expect months_given(register, ben, "2027-03-01") == ["2027-09 to 2028-08"]
}

test "a promise still stands when winter comes for the child who was last handed the item" {
  var register = small_family()
  dan = ChildId(4)
  register.save_child(child(dan, "Dan", "2025-03-15", oslo))
  register.hand_over(snowsuit, :place(Place { household: leeds, child: ben }), today)
  promise(edit register, snowsuit, dan, today)
  for on in ["2027-10-31", "2027-11-01"] {
    expect months_given(register, dan, on) == ["2027-11 to 2028-03"]
  }
}

test "handing an item to another child in the middle of a promised turn ends that turn" {
  var register = small_family()
  dan = ChildId(4)
  register.save_child(child(dan, "Dan", "2025-03-15", oslo))
  promise(edit register, snowsuit, ben, today)
  register.hand_over(snowsuit, :place(Place { household: leeds, child: ben }), day("2027-11-01"))
  register.hand_over(snowsuit, :place(Place { household: oslo, child: dan }), day("2028-01-10"))
  expect months_given(register, dan, "2028-01-10") == ["2028-01 to 2028-03"]
  expect months_given(register, ben, "2028-01-10").is_empty()
}

test "a promise holds no month that the child has outgrown" {
  var register = small_family()
  dan = ChildId(4)
  register.save_child(child(dan, "Dan", "2025-03-15", oslo))
  promise_and_outgrow(edit register)
  expect months_given(register, dan, "2027-01-08") == ["2027-11 to 2028-03"]
}

test "a promise to the child who had the item when it was entered isn't broken when spring comes" {
  var register = small_family()
  register.save_item(Item { ..red_snowsuit(), first_place: Place { household: oslo, child: ada } })
  promise(edit register, snowsuit, ada, today)
  april = day("2027-04-01")
  expect plan_for(register, april).broken_promises(register).is_empty()
  register.hand_over(snowsuit, :place(Place { household: dunedin, child: cleo }), april)
  expect plan_for(register, april).broken_promises(register).is_empty()

  // Once it has left her, a new promise has to be kept afresh.
  register.set_answer(snowsuit, ada, :promised)
  expect plan_for(register, april).broken_promises(register).map(wish => wish.child) == [ada]
}

// Ann is promised her brother's snowsuit for January to March.
fn promised_at_home() -> Register {
  var register = cousins.cousins(
    [cousins.ann(), cousins.dan()],
    [cousins.gift(1, "Snowsuit", :snowsuit, 104, leeds)],
  )
  promise(edit register, snowsuit, cousins.ann().id, today)
  register
}

fn is_broken_in_april(register: Register) -> Bool {
  not plan_for(register, day("2027-04-09")).broken_promises(register).is_empty()
}

test "a promise is kept at home only if a month ends before it goes to a brother or leaves the house" {
  to = each(cousins.place_of(cousins.dan()), Place { household: oslo })
  on = each("2027-01-31", "2027-02-01")
  var register = promised_at_home()
  register.hand_over(snowsuit, :place(to), day(on))
  expect is_broken_in_april(register) == (on == "2027-01-31")
}

test "a brother who's handed it before his sister fits it doesn't stop her promise being kept" {
  var register = promised_at_home()
  register.measure(cousins.ann().id, Height { on: today, millimeters: 950 }, today)
  register.hand_over(snowsuit, :place(cousins.place_of(cousins.dan())), today)
  expect months_given(register, cousins.ann().id, "2027-01-08").first() == "2027-03 to 2027-03"
  expect plan_for(register, day("2029-01-01")).broken_promises(register).is_empty()
}
