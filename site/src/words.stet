// How the page puts months, sizes and trips into words.
import locale
import time { Date }
import ./rules/clothes { Item }
import ./rules/lacks { Lack }
import ./rules/months { Month, Span, month_in_year, year_of }
import ./rules/moves { Move }
import ./rules/plan { Journey, Trip }
import ./rules/register { Register }
import ./rules/route { Turn }
import ./rules/sizes { ClothesSize, age_label }

const month_names: List<Text> = [
  "January", "February", "March", "April", "May", "June", "July", "August", "September", "October",
  "November", "December",
]

pub fn month_name(month: Month) -> Text { month_names[month_in_year(month) - 1] }

pub fn short_name(month: Month) -> Text { month_name(month).first_bytes(3) }

pub fn month(month: Month) -> Text { "{short_name(month)} {year_of(month)}" }

pub fn span(span: Span) -> Text {
  if span.length() == 1 { return month(span.first) }
  if year_of(span.first) == year_of(span.last) {
    return "{short_name(span.first)}–{month(span.last)}"
  }

  "{month(span.first)}–{month(span.last)}"
}

pub fn date(date: Date) -> Text { locale.date(date) }

pub fn size(size: ClothesSize) -> Text { "{size} ({age_label(size)})" }

pub fn centimeters(millimeters: Int) -> Text {
  tenths = millimeters % 10
  if tenths == 0 { "{millimeters / 10} cm" } else { "{millimeters / 10}.{tenths} cm" }
}

// A projection isn't good to the millimeter.
pub fn about_centimeters(millimeters: Int) -> Text { "{(millimeters + 5) / 10} cm" }

// The age that a child reaches in a month.
pub fn age(born: Month, now: Month) -> Text {
  months = now - born
  if months < 0 { return "due {month(born)}" }
  if months == 0 { return "newborn" }
  if months < 24 { return months.with_noun("month", "months") }
  if months % 12 >= 6 { "{months / 12}½ years" } else { "{months / 12} years" }
}

pub fn lack(lack: Lack) -> Text {
  sizes: Text = match (lack.first_size, lack.last_size) {
    (some(first), some(last)) => if first == last { "size {last}" } else { "sizes {first}–{last}" }
    (some(first), none) => "size {first} and up"
    (none, some(last)) => "up to size {last}"
    (none, none) => "off the size chart"
  }

  times: Text = if lack.missing > 1 { " ×{lack.missing}" } else { "" }
  "{lack.kind.label}{times}, {sizes}, {span(lack.months)}"
}

// Says whom a move is for.
pub fn errand(move: Move, register: Register) -> Text {
  // A loan is only ever said to be for a child, or to go back to its owner.
  claim if move.item.is_wanted_back() {
    if move.purpose is :wear(turn) {
      result.starts_with("for {turn.wearer.name}, ")
    } else {
      result.starts_with("back to {register.household(move.item.owner).name}")
    }
  }

  due = if move.deadline() is some(day) { ", due {date(day)}" } else { "" }
  match move.purpose {
    :wear(turn) => "for {turn.wearer.name}, {span(turn.months)}{due}"
    :go_home => "back to {register.describe(move.destination())}{due}"
    :give_away => "free to give away"
  }
}

// Describes a trip as one of the stops on an item's page.
pub fn stop(trip: Trip, register: Register, now: Month) -> Text {
  claim if trip.move.item.is_wanted_back() {
    if trip.move.purpose is :wear(turn) {
      result.starts_with("To {register.household(turn.wearer.household).name} ")
    } else {
      result.starts_with("Back to {register.household(trip.move.item.owner).name} ")
    }
  }

  move = trip.move
  when = if move.ready <= now { "" } else { " after {month(move.ready - 1)}" }
  to = move.to() else return "Free to give away{when}"
  way = if move.purpose is :go_home { "Back to" } else { "To" }
  name = register.household(to).name
  if trip.occasion is some(gathering) {
    return "{way} {name} at {gathering.name}, {date(gathering.on)}"
  }

  "{way} {name} by mail or by hand{when}"
}

// Says what becomes of an item after its last turn.
pub fn fate(journey: Journey) -> Text {
  claim if journey.route.item.is_wanted_back() {
    result == "Back to owner" or result == "Stays with owner"
  }

  match journey.trips.last()?.move.purpose {
    some(:give_away) => if journey.route.turns.is_empty() { "Give away" } else { "Then give away" }
    some(:go_home) => "Back to owner"
    else => if journey.route.item.is_wanted_back() { "Stays with owner" } else { "Keep as a spare" }
  }
}

pub fn next_turn(next: Turn?) -> Text {
  turn = next else return "Nobody is next"
  "Next: {turn.wearer.name}, {month(turn.months.first)}"
}

// Says where something will come from, and how.
pub fn delivery(trip: Trip, register: Register) -> Text {
  how = if trip.occasion is some(gathering) { "at {gathering.name}" } else { "by mail or by hand" }
  when = if trip.move.purpose is :wear(turn) { ", for {month(turn.months.first)}" } else { "" }
  "from {register.household(trip.move.from).name} {how}{when}"
}

pub fn terms(item: Item) -> Text {
  claim result.starts_with("Wanted back") == item.is_wanted_back()

  match item.terms {
    :gift => "Not wanted back"
    :loan(none) => "Wanted back"
    :loan(some(due)) => "Wanted back by {date(due)}"
  }
}

expect span(Span { first: 2027 * 12, last: 2027 * 12 }) == "Jan 2027"
expect span(Span { first: 2027 * 12, last: 2027 * 12 + 11 }) == "Jan–Dec 2027"
expect span(Span { first: 2027 * 12 + 10, last: 2028 * 12 + 2 }) == "Nov 2027–Mar 2028"
expect age(5, 5) == "newborn" and age(5, 6) == "1 month" and age(5, 28) == "23 months"
expect age(5, 29) == "2 years" and age(5, 35) == "2½ years" and age(5, 41) == "3 years"
expect centimeters(955) == "95.5 cm" and centimeters(960) == "96 cm"
expect about_centimeters(955) == "96 cm"
