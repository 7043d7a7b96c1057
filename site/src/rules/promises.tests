import ./changes { Change, apply, check_off_of }
import ./cousins { needing }
import ./families { Few, Step, family_after }
import ./family { Child, Needed }
import ./growth { Height }
import ./handovers { Destination }
import ./helpers { ada, bob, child, cleo, day, dunedin, leeds, months_after, oslo, red_snowsuit }
import ./helpers { small_family, snowsuit, span_text, today }
import ./packing { errands_in }

test "a promise that a growth spurt breaks is reported, and one that was kept isn't" {
  var register = small_family()
  register.set_answer(snowsuit, bob, :promised)
  expect broken_promises(plan_for(register, today), register).is_empty()
  register.measure(bob, Height { on: today, millimeters: 960 }, today)
  expect broken_promises(plan_for(register, day("2027-06-01")), register).map(it => it.child)
    == [bob]
  register.hand_over(snowsuit, :place(Place { household: leeds, child: bob }), today)
  expect broken_promises(plan_for(register, day("2027-06-01")), register).is_empty()
}

// Bob is promised the snowsuit, and then turns out to be too tall for it.
fn promise_and_outgrow(edit register: Register) {
  promise(edit register, snowsuit, bob, today)
  register.measure(bob, Height { on: today, millimeters: 990 }, today)
}

fn let_down(register: Register) -> List<ChildId> {
  broken_promises(plan_for(register, today), register).map(wish => wish.child)
}

test "a promise isn't kept by a handover to anyone else, or of anything else" {
  var register = small_family()
  register.save_item(Item { ..red_snowsuit(), id: ItemId(2), kind: :sweater })
  promise_and_outgrow(edit register)
  for (item, to) in [
    (snowsuit, Destination.place(Place { household: dunedin, child: cleo })),
    (snowsuit, Destination.place(Place { household: leeds })),
    (ItemId(2), Destination.place(Place { household: leeds, child: bob })),
    (snowsuit, Destination.worn_out),
  ] {
    register.hand_over(item, to, today)
    expect let_down(register) == [bob]
  }
}

test "a promise isn't kept by a handover from before the item last changed hands" {
  var register = small_family()
  register.hand_over(snowsuit, :place(Place { household: leeds, child: bob }), today)
  var while_his = copy register
  promise_and_outgrow(edit while_his)
  expect let_down(while_his).is_empty()

  register.hand_over(snowsuit, :place(Place { household: oslo, child: ada }), today)
  promise_and_outgrow(edit register)
  expect let_down(register) == [bob]

  // Once he has had it again, it stays kept when the item moves on.
  register.hand_over(snowsuit, :place(Place { household: leeds, child: bob }), today)
  register.hand_over(snowsuit, :place(Place { household: dunedin, child: cleo }), today)
  expect let_down(register).is_empty()
}

test "a promise that was saved without a position is kept only by a handover of its own item" {
  var register = small_family()
  sweater = ItemId(2)
  register.save_item(Item { ..red_snowsuit(), id: sweater, kind: :sweater })
  register.hand_over(sweater, :place(Place { household: leeds, child: bob }), today)
  item = each(snowsuit, sweater)
  expect was_kept_by_handover(register, Wish { item, child: bob, answer: :promised })
    == (item == sweater)
}

test "a child who was skipped can't be promised what has been promised to a cousin since" {
  var register = small_family()
  dan = ChildId(4)
  register.save_child(child(dan, "Dan", "2024-01-20", leeds))
  register.hand_over(snowsuit, :place(Place { household: oslo, child: ada }), today)
  register.set_answer(snowsuit, ada, :declined)
  promise(edit register, snowsuit, dan, today)
  expect promise(edit register, snowsuit, ada, today) fails :already_spoken_for
  expect broken_promises(plan_for(register, today), register).is_empty()

  // Other winters can still be promised.
  promise(edit register, snowsuit, cleo, today)
  promise(edit register, snowsuit, bob, today)
}

// The proof says only that a promise which is accepted is fair, so this says that one is accepted.
test "a promise is accepted if the child could wear the item in a month that nobody has a right to" (
  steps: List<Step>,
  item_at: u8,
  child_at: u8,
) {
  var register = family_after(steps)
  plan = plan_for(register, today)
  journey = plan.journeys[Int(item_at) % plan.journeys.size]
  (item, wearer) = (journey.route.item, plan.wearers[Int(child_at) % plan.wearers.size])
  if register.answer(item.id, wearer.id) is some(:promised) { return }

  // Whoever has the item comes before the promises, and may be refused for taking months from one.
  if journey.place.child == wearer.id { return }

  taken = journey.route.turns.filter_map(turn => {
    if register.answer(item.id, turn.wearer.id) is some(:promised) { return some(turn) }
    last = min(turn.months.last, register.history(item.id).last()?.until else turn.months.last)
    if journey.place.child != turn.wearer.id or not turn.months.first <= plan.now <= last {
      return none
    }

    some(Turn { ..turn, months: Span { ..turn.months, last } })
  })

  var has_room = false
  for month in plan.now..plan.now + 12 * 18 {
    has_room = has_room
      or (wearer.fits(item, month)
        and item.is_in_season(wearer.climate, month)
        and wearer.may_have(item, month)
        and taken.all(turn => {
          travel = if turn.wearer.household == wearer.household { 0 } else { 1 }
          month < turn.months.first - travel or month > turn.months.last + travel
        }))
  }

  if has_room {
    expect promise(edit register, item.id, wearer.id, today) succeeds
  } else {
    expect promise(edit register, item.id, wearer.id, today) fails :already_spoken_for
  }
}

fn turns_given(register: Register, id: ChildId, on: Str) -> List<Text> {
  plan_for(register, day(on)).months_of(snowsuit, id).map(span => span_text(span))
}

test "the plan's own trip takes no month from a promise, even if it's recorded by hand" {
  var register = small_family()
  register.remove_child(ada)
  register.save_item(Item { ..red_snowsuit(), kind: :top, season: :all_year })
  promise(edit register, snowsuit, bob, today)
  register.hand_over(snowsuit, :place(Place { household: dunedin, child: cleo }), day("2027-03-01"))
  expect turns_given(register, cleo, "2027-03-01") == ["2027-03 to 2027-07"]
  expect turns_given(register, bob, "2027-03-01") == ["2027-09 to 2028-08"]
}

test "a promise still stands when winter comes for the child who was last handed the item" {
  var register = small_family()
  dan = ChildId(4)
  register.save_child(child(dan, "Dan", "2025-03-15", oslo))
  register.hand_over(snowsuit, :place(Place { household: leeds, child: bob }), today)
  promise(edit register, snowsuit, dan, today)
  for on in ["2027-10-31", "2027-11-01"] {
    expect turns_given(register, dan, on) == ["2027-11 to 2028-03"]
  }
}

test "handing an item to another child in the middle of a promised turn ends that turn" {
  var register = small_family()
  dan = ChildId(4)
  register.save_child(child(dan, "Dan", "2025-03-15", oslo))
  promise(edit register, snowsuit, bob, today)
  register.hand_over(snowsuit, :place(Place { household: leeds, child: bob }), day("2027-11-01"))
  register.hand_over(snowsuit, :place(Place { household: oslo, child: dan }), day("2028-01-10"))
  expect turns_given(register, dan, "2028-01-10") == ["2028-01 to 2028-03"]
  expect turns_given(register, bob, "2028-01-10").is_empty()
}

test "a promise holds no month that the child has outgrown" {
  var register = small_family()
  dan = ChildId(4)
  register.save_child(child(dan, "Dan", "2025-03-15", oslo))
  promise_and_outgrow(edit register)
  expect turns_given(register, dan, "2027-01-08") == ["2027-11 to 2028-03"]
}

test "a promise to the child who had the item when it was entered isn't broken when spring comes" {
  var register = small_family()
  register.save_item(Item { ..red_snowsuit(), first_place: Place { household: oslo, child: ada } })
  promise(edit register, snowsuit, ada, today)
  april = day("2027-04-01")
  expect broken_promises(plan_for(register, april), register).is_empty()
  register.hand_over(snowsuit, :place(Place { household: dunedin, child: cleo }), april)
  expect broken_promises(plan_for(register, april), register).is_empty()

  // Once it has left her, a new promise has to be kept afresh.
  register.set_answer(snowsuit, ada, :promised)
  expect broken_promises(plan_for(register, april), register).map(wish => wish.child) == [ada]
}

// Ann is promised her brother's snowsuit for January to March.
fn promised_at_home() -> Register {
  var register = cousins.cousins(
    [cousins.ann(), cousins.dan()],
    [cousins.gift(1, "Snowsuit", :snowsuit, 104, leeds)],
  )
  promise(edit register, snowsuit, cousins.ann().id, today)
  register
}

fn is_broken_in_april(register: Register) -> Bool {
  not broken_promises(plan_for(register, day("2027-04-09")), register).is_empty()
}

test "a promise is kept at home only if a month ends before it goes to a brother or leaves the house" {
  to = each(cousins.place_of(cousins.dan()), Place { household: oslo })
  on = each("2027-01-31", "2027-02-01")
  var register = promised_at_home()
  register.hand_over(snowsuit, :place(to), day(on))
  expect is_broken_in_april(register) == (on == "2027-01-31")
}

test "a brother who's handed it before his sister fits it doesn't stop her promise being kept" {
  var register = promised_at_home()
  register.measure(cousins.ann().id, Height { on: today, millimeters: 950 }, today)
  register.hand_over(snowsuit, :place(cousins.place_of(cousins.dan())), today)
  expect turns_given(register, cousins.ann().id, "2027-01-08").first() == "2027-03 to 2027-03"
  expect broken_promises(plan_for(register, day("2029-01-01")), register).is_empty()
}

type Event =
  | next_month
  | run_errands
  | measure(u8, u8)
  | promise(u8)
  | withdraw(u8)
  | hand_to(u8)
  | need(u8, Needed)

type Events = List<Event> where it.size <= 12

fn months_given(register: Register, item: ItemId, child: ChildId, on: Date) -> List<Month> {
  route = copy (plan_for(register, on).journey(item)?.route else return [])
  List
    .filled_by(18 * 12, at => month_of(on) + at)
    .filter(month => route.turn_in(month)?.wearer.id == child)
}

// This follows a promise through the months after it's made, which the claims don't reach.
test "a promise loses no month, whatever happens to the other children" (
  steps: List<Step>,
  item_at: u8,
  child_at: u8,
  events: Events,
) {
  set_time_limit(120s)
  var register = family_after(steps), on = today
  item = register.items.keys()[Int(item_at) % register.items.size]
  child = register.children.keys()[Int(child_at) % register.children.size]
  others = plan_for(register, on).wearers.filter(wearer => wearer.id != child)
  apply(edit register, :promise(item, child), on) catch :already_spoken_for { return }
  promised = months_given(register, item, child, on)

  for event in events {
    var changes = List<Change>()
    match event {
      :next_month => on = months_after(on, 1)
      :run_errands => for move in errands_in(plan_for(register, on)) {
        if move.ready <= month_of(on) { changes.push(check_off_of(move, none)) }
      }
      :measure(at, millimeters) => {
        // A child who was promised the same months earlier, and fits them again, does come first.
        other = others[Int(at) % others.size].id
        if register.answer(item, other) is not some(:promised) {
          changes.push(:measure(other, Height { on, millimeters: 780 + Int(millimeters) }))
        }
      }
      :need(at, number) => {
        was = register.children[others[Int(at) % others.size].id]
        changes.push(:save_child(needing(number, register.items[item].kind, was), was))
      }
      :promise(at) => changes.push(:promise(item, others[Int(at) % others.size].id))
      :withdraw(at) => changes.push(:withdraw(item, others[Int(at) % others.size].id))
      :hand_to(at) => if not promised.has(month_of(on)) {
        changes.push(:hand_over(item, :place(others[Int(at) % others.size].place())))
      }
    }

    for change in changes {
      apply(edit register, change, on) catch :already_spoken_for | :already_there {}
    }

    given = months_given(register, item, child, on)
    expect promised.filter(month => month >= month_of(on) and not given.has(month)).is_empty()
  }
}

type Happening = month_ends | hand_to(u8) | store_in(Few) | child_moves(Few)
type Happenings = List<Happening> where it.size <= 24

// The test keeps its own diary as things happen, and doesn't look back through the handovers.
test "a promise is called broken just when it has run out without being kept" (
  steps: List<Step>,
  item_at: u8,
  child_at: u8,
  happenings: Happenings,
) {
  set_time_limit(120s)
  var register = family_after(steps), on = today
  item = copy register.items.values()[Int(item_at) % register.items.size]
  (children, homes) = (register.children.keys(), register.households.values())
  child = children[Int(child_at) % children.size]
  apply(edit register, :promise(item.id, child), on) catch :already_spoken_for { return }
  wish = copy (register.wishes.last() else panic("the promise was just made"))
  expect lost_months(plan_for(register, on), wish).is_empty()

  var is_kept = false, ended = List<Span>()
  for happening in happenings {
    was = copy register.children[child]
    place = register.whereabouts(item).as_place() else panic("nothing leaves this family")
    turn = wish.months.first_where(span => span.has(month_of(on)))
    if place.child == child { is_kept = true }
    match happening {
      :month_ends => {
        if turn is some(span) and not ended.has(span) and place.household == was.household {
          is_kept = true
        }

        on = months_after(on, 1)
      }
      :hand_to(at) => {
        taker = copy register.children[children[Int(at) % children.size]]
        to = Place { household: taker.household, child: taker.id }
        if to == place { continue }
        apply(edit register, :hand_over(item.id, :place(to)), on)
        if taker.id == child { is_kept = true } else if turn is some(span) { ended.push(span) }
      }
      :store_in(at) => apply(
        edit register,
        :hand_over(item.id, :place(Place { household: homes[at].id })),
        on,
      ) catch :already_there {}

      // Another climate would make other turns of the promised months.
      :child_moves(at) => if homes[at].climate == register.household(was.household).climate {
        apply(edit register, :save_child(Child { ..was, household: homes[at].id }, was), on)
      }
    }

    has_run_out =
      not months_given(register, item.id, child, on).any(month => is_in(wish.months, month))
    expect broken_promises(plan_for(register, on), register).has(wish)
      == (has_run_out and not is_kept)
  }
}
