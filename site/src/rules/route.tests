import time { Date }
import ./growth { Height }
import ./helpers { ada, bob, cleo, day, leeds, month, red_snowsuit, small_family, span_text }

fn turn(id: ChildId, first: Str, last: Str) -> Turn {
  wearer = wearers_in(small_family()).first_where(it => it.id == id) else panic("no such child")
  Turn { wearer, months: Span { first: month(first), last: month(last) } }
}

test "turns are kept in order, however they're added" {
  var route = Route(red_snowsuit())
  expect route.add(turn(bob, "2027-11", "2028-03"))
  expect route.add(turn(ada, "2027-01", "2027-03"))
  expect route.add(turn(cleo, "2027-05", "2027-09"))
  expect route.turns.map(it => it.wearer.name) == ["Ada", "Cleo", "Bob"]
  expect route.turn_in(month("2027-09"))?.wearer.name == "Cleo"
  expect route.turn_in(month("2027-10")) is none
}

test "a turn is refused for the wrong size or the wrong season" {
  var route = Route(red_snowsuit())
  expect not route.add(turn(bob, "2027-01", "2027-03"))   // He's too small.
  expect not route.add(turn(ada, "2027-11", "2027-12"))   // She's too tall.
  expect not route.add(turn(cleo, "2027-11", "2027-12"))  // It's her summer.
  expect not route.add(turn(ada, "2027-01", "2027-04"))   // It runs into the spring.
}

test "an item takes a month to reach another household" {
  var route = Route(Item { ..red_snowsuit(), season: :all_year })
  expect route.add(turn(ada, "2027-01", "2027-03"))
  expect not route.add(turn(cleo, "2027-03", "2027-09"))
  expect not route.add(turn(cleo, "2027-04", "2027-09"))
  expect route.add(turn(cleo, "2027-05", "2027-09"))
}

test "a loan that's due back is left for its owner's children" {
  var route = Route(Item { ..red_snowsuit(), owner: leeds, terms: :loan(day("2027-09-30")) })
  expect not route.add(turn(cleo, "2027-05", "2027-09"))
  expect route.add(turn(cleo, "2027-05", "2027-08"))
  expect route.add(turn(bob, "2027-11", "2028-03"))
}

test "a child's consecutive months are one turn, in whatever order they're added" {
  months = ["2027-11", "2027-12", "2028-01"]
  var route = Route(red_snowsuit())
  expect route.add(turn(bob, "2028-03", "2028-03"))
  for at in each([0, 1, 2], [2, 1, 0], [0, 2, 1]) {
    expect route.add(turn(bob, months[at], months[at]))
  }

  expect route.turns.map(it => span_text(it.months)) == ["2027-11 to 2028-01", "2028-03 to 2028-03"]
}

test "the months in a size are just those in which it fits" (
  born: Date,
  latest: Height?,
  months_old: i8,
) {
  growth = Growth { born, latest }
  wearer = Wearer { id: ada, name: "Ada", household: leeds, climate: :northern, growth }
  now = growth.first_month() + months_old
  for size in sizes.all_sizes {
    fitting = runs_where(now, growth.last_month(), it => growth.fits(size, it))
    expect fitting.size <= 1 and wearer.months_in_size(size, now) == fitting.first()
  }
}
