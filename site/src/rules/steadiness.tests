// Lives through the days on which two gatherings' lists are open, around the turn of a month.
import json
import time { Date }
import ./changes { Change, apply }
import ./clothes { ItemId }
import ./families { Few, FewKinds, Months, Step, crowded_steps, family_after }
import ./family { Gathering, HouseholdId }
import ./growth { Height }
import ./handovers { Destination }
import ./helpers { days_after, dunedin, leeds, months_after, oslo, party, today }
import ./months { Span }
import ./moves { Move }
import ./packing { carried_at, errands_in }
import ./plan { plan_for }
import ./register { Register }
import ./seasons { Season }

type Event = check_off(u8) | next_day | reload | measure(child: u8, millimeters: u8)
type Events = List<Event> where it.size <= 10

// All that the family reads on one line of a bag.
data Shown { at: Gathering, item: ItemId, from: HouseholdId, to: Destination, months: Span? }

fn shown(at: Gathering, move: Move) -> Shown {
  months = if move.purpose is :wear(turn) { some(turn.months) } else { none }
  Shown { at, item: move.item.id, from: move.from, to: move.destination(), months }
}

fn lines_of(parties: [Gathering], register: Register, on: Date) -> List<Shown> {
  plan = plan_for(register, on)
  parties.flat_map(at => carried_at(at, plan).map(move => shown(at, move)))
}

// Each line is its item's next trip, and no child outside the house that takes it comes first.
fn expect_one_story(lines: [Shown], register: Register, on: Date) {
  plan = plan_for(register, on)
  for line in lines {
    journey = plan.journey(line.item) else panic("a listed item is still in the family")
    next = journey.trips.first() else panic("a listed item has a trip")
    expect next.occasion == line.at and shown(line.at, next.move) == line
    expect journey.next_place() == line.to.as_place()
    expect not errands_in(plan).any(move => move.item.id == line.item)
  }
}

// The first gathering has `days_left` of its month after it.
fn expect_steady(
  steps: [Step],
  months_ahead: Int,
  days_left: Int,
  days_apart: Int,
  events: List<Event>,
) {
  next_month = months_after(today.with_day(1), months_ahead + 1)
  var on = days_after(next_month, -1 - days_left), register = family_after(steps)
  parties = [
    party(-2, "{on}", [oslo, dunedin]),
    party(-1, "{days_after(on, days_apart)}", [oslo, leeds, dunedin]),
  ]
  for gathering in parties { register.save_gathering(gathering) }

  // This has the same facts, but has never heard of a list, so its handovers aren't checked off.
  var facts = copy register
  for event in events + [Event.next_day, :next_day, :next_day, :next_day] {
    begun = parties.filter(it => it.on <= on)
    var expected = lines_of(begun, register, on)
    match event {
      :check_off(at) => if not expected.is_empty() {
        line = expected.remove(Int(at) % expected.size)
        until = line.months?.last
        apply(edit register, :check_off(line.item, line.to, line.at.id, until), on)
        facts.hand_over(line.item, line.to, on, gathering: line.at.id, until: until)
      }
      :next_day => {
        on = days_after(on, 1)
        expected.retain(line => line.at.is_open(on))
      }
      :reload => register = json.decode<Register>(json.encode(register))
      :measure(who, millimeters) => {
        child = register.children.keys()[Int(who) % register.children.size]
        height = Height { on, millimeters: 780 + Int(millimeters) }
        if register.children[child].heights.has(height) { continue }
        apply(edit register, :measure(child, height), on)
        facts.measure(child, height, on)

        // The lines are those that the same gatherings would have if they began today.
        var afresh = copy facts
        open = begun.filter(it => it.is_open(on))
        for gathering in open { afresh.save_gathering(Gathering { ..gathering, on }) }
        expected = open.flat_map(
          at => lines_of([Gathering { ..at, on }], afresh, on).map(line => Shown { ..line, at })
        )
      }
    }

    expect lines_of(begun, register, on) == expected
    expect register.handovers == facts.handovers
    expect_one_story(expected, register, on)
  }
}

test "from a gathering's day, only an edit of another kind changes a line that isn't checked off" (
  steps: List<Step>,
  months_ahead: Months,
  days_left: Few,
  days_apart: Few,
  events: Events,
) {
  set_time_limit(120s)
  expect_steady(steps, months_ahead, days_left, days_apart, events)
}

// The snowsuit is packed on March 31 for Ada's last month, and Cleo's gathering is on April 2.
test "an item that's still in one gathering's bag isn't packed for the next" {
  expect_steady([:promise(0, 0), :hand_over(0, 2)], 2, 0, 2, [:next_day, :next_day])
}

fn expect_same_turns(steps: [Step], months_ahead: Int) {
  on = months_after(today, months_ahead)
  var register = family_after(steps)
  register.save_gathering(party(-1, "{on}", [oslo, leeds, dunedin]))
  next_day = plan_for(register, days_after(on, 1))
  expect not next_day.held.is_empty() and next_day.changes_since(plan_for(register, on)) == 0
}

// A held line counts toward the child's number, so one for a spare or a second can free another
// item.
test "holding a gathering's lines changes nobody's turn, if all that's needed is one snowsuit" (
  steps: List<Step>,
  months_ahead: Months,
) {
  expect_same_turns(steps.filter(step => step is not :need(_, _, _)), months_ahead)
}

// Bob's line ends in October, and he needs the snowsuit in November, when it travels to Ada.
test "a single month after a held line still waits for the longer turns" {
  expect_same_turns(
    [
      :answer(0, 2, :promised),
      :move_child(0, 2),
      :add_item(0, 0, :winter, 0, none, false),
      :measure(0, 4),
      :add_item(0, 0, :all_year, 0, none, false),
      :move_child(2, 0),
    ],
    0,
  )
}

// Generated families are small, so this has one whose bags are full.
test "a crowded family's bags stay steady" {
  set_time_limit(120s)
  children = List.filled_by(8, i => Step.add_child(Few(i % 3), Months(i * 4)))
  items = List.filled_by(36, i => {
    Step.add_item(FewKinds(i % 4), Few(i / 4 % 3), Season.all[i / 9], Few(i % 3), none, i % 5 == 0)
  })

  events =
    List.filled_by(10, i => if i % 4 == 3 { Event.next_day } else { Event.check_off(u8(i * 7)) })
  expect_steady(children + items, each(0..12), 0, 1, events)
}

test "no need takes a packed line, where many children need the same few things" {
  set_time_limit(120s)
  seed = each(0..24)
  events = List.filled_by(8, i => if i % 3 == 2 {
    Event.next_day
  } else {
    Event.check_off(u8(seed + i * 7))
  })

  expect_steady(crowded_steps(seed), seed % 12, seed % 2, 1, events)
}
