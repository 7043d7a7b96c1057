// Follows a promise through the months after it's made, which the claims on `promise` don't reach.
import time { Date }
import ./changes { Change, apply }
import ./clothes { ItemId, Place }
import ./families { Few, Step, family_after }
import ./cousins { needing }
import ./family { Child, ChildId, Needed }
import ./growth { Height }
import ./helpers { today }
import ./months { Month, Span, is_in, month_of }
import ./packing { errands_in }
import ./plan { plan_for }
import ./register { Register }

type Event =
  | next_month
  | run_errands
  | measure(u8, u8)
  | promise(u8)
  | withdraw(u8)
  | hand_to(u8)
  | need(u8, Needed)

type Events = List<Event> where it.size <= 12

fn months_given(register: Register, item: ItemId, child: ChildId, on: Date) -> List<Month> {
  route = copy (plan_for(register, on).journey(item)?.route else return [])
  List
    .filled_by(18 * 12, at => month_of(on) + at)
    .filter(month => route.turn_in(month)?.wearer.id == child)
}

test "a promise keeps its months, whatever happens to the other children" (
  steps: List<Step>,
  item_at: u8,
  child_at: u8,
  events: Events,
) {
  set_time_limit(120s)
  var register = family_after(steps), on = today
  item = register.items.keys()[Int(item_at) % register.items.size]
  child = register.children.keys()[Int(child_at) % register.children.size]
  others = plan_for(register, on).wearers.filter(wearer => wearer.id != child)
  apply(edit register, :promise(item, child), on) catch :already_spoken_for { return }
  promised = months_given(register, item, child, on)

  for event in events {
    var changes = List<Change>()
    match event {
      :next_month => on = on.plus_months(1) else panic("out of range")
      :run_errands => for move in errands_in(plan_for(register, on)) {
        if move.ready <= month_of(on) {
          changes.push(:check_off(move.item.id, move.destination(), none, move.until()))
        }
      }
      :measure(at, millimeters) => {
        // A child who was promised the same months earlier, and fits them again, does come first.
        other = others[Int(at) % others.size].id
        if register.answer(item, other) is not some(:promised) {
          changes.push(:measure(other, Height { on, millimeters: 780 + Int(millimeters) }))
        }
      }
      :need(at, number) => {
        was = register.children[others[Int(at) % others.size].id]
        changes.push(:save_child(needing(number, register.items[item].kind, was), was))
      }
      :promise(at) => changes.push(:promise(item, others[Int(at) % others.size].id))
      :withdraw(at) => changes.push(:withdraw(item, others[Int(at) % others.size].id))
      :hand_to(at) => if not promised.has(month_of(on)) {
        changes.push(:hand_over(item, :place(others[Int(at) % others.size].place())))
      }
    }

    for change in changes {
      apply(edit register, change, on) catch :already_spoken_for | :already_there {}
    }

    given = months_given(register, item, child, on)
    expect promised.filter(month => month >= month_of(on) and not given.has(month)).is_empty()
  }
}

type Happening = month_ends | hand_to(u8) | store_in(Few) | child_moves(Few)
type Happenings = List<Happening> where it.size <= 24

// The test keeps its own diary as things happen, and doesn't look back through the handovers.
test "a promise is called broken just when it has run out without being kept" (
  steps: List<Step>,
  item_at: u8,
  child_at: u8,
  happenings: Happenings,
) {
  set_time_limit(120s)
  var register = family_after(steps), on = today
  item = copy register.items.values()[Int(item_at) % register.items.size]
  (children, homes) = (register.children.keys(), register.households.values())
  child = children[Int(child_at) % children.size]
  apply(edit register, :promise(item.id, child), on) catch :already_spoken_for { return }
  wish = copy (register.wishes.last() else panic("the promise was just made"))
  expect plan_for(register, on).lost_months(wish).is_empty()

  var is_kept = false, ended = List<Span>()
  for happening in happenings {
    was = copy register.children[child]
    place = register.whereabouts(item).as_place() else panic("nothing leaves this family")
    turn = wish.months.first_where(span => span.has(month_of(on)))
    if place.child == child { is_kept = true }
    match happening {
      :month_ends => {
        if turn is some(span) and not ended.has(span) and place.household == was.household {
          is_kept = true
        }

        on = on.plus_months(1) else panic("out of range")
      }
      :hand_to(at) => {
        taker = copy register.children[children[Int(at) % children.size]]
        to = Place { household: taker.household, child: taker.id }
        if to == place { continue }
        apply(edit register, :hand_over(item.id, :place(to)), on)
        if taker.id == child { is_kept = true } else if turn is some(span) { ended.push(span) }
      }
      :store_in(at) => apply(
        edit register,
        :hand_over(item.id, :place(Place { household: homes[at].id })),
        on,
      ) catch :already_there {}

      // Another climate would make other turns of the promised months.
      :child_moves(at) => if homes[at].climate == register.household(was.household).climate {
        apply(edit register, :save_child(Child { ..was, household: homes[at].id }, was), on)
      }
    }

    has_run_out =
      not months_given(register, item.id, child, on).any(month => is_in(wish.months, month))
    expect plan_for(register, on).broken_promises(register).has(wish)
      == (has_run_out and not is_kept)
  }
}
