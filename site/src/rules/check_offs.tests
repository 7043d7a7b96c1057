// Checks off the lines and errands of families whose few clothes are promised several times over.
import time { Date }
import ./changes { apply, check_off_of }
import ./clothes { ItemId }
import ./families { family_with_promises }
import ./family { ChildId, Gathering, GatheringId }
import ./helpers { days_after, dunedin, months_after, oslo, party, today }
import ./months { Month, is_in }
import ./moves { Move }
import ./packing { carried_at, errands_in }
import ./plan { plan_for }
import ./register { Register }

// The promised months that the plan still gives each child in the item.
fn promised_in(item: ItemId, register: Register, on: Date) -> List<(ChildId, Month)> {
  planned = plan_for(register, on)
  route = copy (planned.journey(item)?.route else return [])
  register.wishes.filter(wish => wish.item == item).flat_map(wish => {
    List
      .filled_by(5 * 12, at => (wish.child, planned.now + at))
      .filter(
        ((child, month)) => is_in(wish.months, month) and route.turn_in(month)?.wearer.id == child
      )
  })
}

// Tries each line and errand that can be checked off on this day.
fn expect_no_loss(register: Register, lunch: Gathering, on: Date) {
  planned = plan_for(register, on)
  lines: List<(Move, GatheringId?)> = carried_at(lunch, planned).map(move => (move, some(lunch.id)))
    + errands_in(planned).map(move => (move, none))
  for (move, at) in lines {
    if move.ready > planned.now { continue }
    var after = copy register
    apply(edit after, check_off_of(move, at), on)
    kept = promised_in(move.item.id, after, on)
    expect promised_in(move.item.id, register, on).filter(it => not kept.has(it)).is_empty()
  }
}

// Lunch is on a month's last day, and its lists are still open in the next month.
fn check_off_around_month_ends(seed: Int) {
  var register = family_with_promises(seed)
  for months_ahead in 1..=8 {
    first = months_after(today.with_day(1), months_ahead)
    last = days_after(first, -1)
    lunch = party(1, "{last}", [oslo, dunedin])
    register.save_gathering(lunch)
    for on in [last, first] { expect_no_loss(register, lunch, on) }
  }
}

test "no check-off costs a child a month that's promised in that item, on whatever day it's made" {
  set_time_limit(120s)
  check_off_around_month_ends(each(0..60))
}

// In these a child is checked off for a few months, and an earlier promise has the next ones only
// because nobody else does. Its turn was ended by hand, or has come to clash with another's.
test "nor does it where the child who's checked off has a promise too" {
  check_off_around_month_ends(each(165, 3048, 3516, 3522))
}
