// A small family for the tests, whose figures can be worked out by hand.
import time { Date }
import ./clothes { Item, ItemId, Place }
import ./family { Child, ChildId, Gathering, GatheringId, Household, HouseholdId }
import ./months { Month, Span, month_in_year, month_of, year_of }
import ./register { Register }

pub fn day(text: Str) -> Date { Date.parse(text) else panic("{text} isn't a date") }

pub fn days_after(date: Date, days: Int) -> Date { date.plus_days(days) else panic("out of range") }

pub fn months_after(date: Date, months: Int) -> Date {
  date.plus_months(months) else panic("out of range")
}

// Reads a month such as "2027-03".
pub fn month(text: Str) -> Month { month_of(day("{text}-01")) }

pub fn month_text(month: Month) -> Text { "{year_of(month)}-{month_in_year(month).zero_pad(2)}" }

pub fn span_text(span: Span) -> Text { "{month_text(span.first)} to {month_text(span.last)}" }

pub const today = day("2027-01-08")

pub const oslo = HouseholdId(1)
pub const leeds = HouseholdId(2)
pub const dunedin = HouseholdId(3)

pub const ada = ChildId(1)
pub const bob = ChildId(2)
pub const cleo = ChildId(3)

pub const snowsuit = ItemId(1)

// A child of the usual height fits size 98 from the age of 29 months to 40.
pub fn small_family() -> Register {
  var register = Register()
  register.save_household(Household { id: oslo, name: "Oslo", climate: :northern })
  register.save_household(Household { id: leeds, name: "Leeds", climate: :northern })
  register.save_household(Household { id: dunedin, name: "Dunedin", climate: :southern })
  register.save_child(child(ada, "Ada", "2024-01-15", oslo))       // Fits from 2026-06 to 2027-05.
  register.save_child(child(bob, "Bob", "2025-04-15", leeds))      // Fits from 2027-09 to 2028-08.
  register.save_child(child(cleo, "Cleo", "2024-10-15", dunedin))  // Fits from 2027-03 to 2028-02.
  register.save_item(red_snowsuit())
  register
}

pub fn child(id: ChildId, name: Str, born: Str, household: HouseholdId) -> Child {
  Child { id, name, born: day(born), household, needs: [:snowsuit] }
}

pub fn red_snowsuit() -> Item {
  Item {
    id: snowsuit,
    name: "Red snowsuit",
    kind: :snowsuit,
    color: :red,
    size: 98,
    season: :winter,
    owner: oslo,
    terms: :gift,
    first_place: Place { household: oslo },
  }
}

pub fn party(id: Int, on: Str, guests: List<HouseholdId>) -> Gathering {
  Gathering { id: GatheringId(id), name: "Party {id}", on: day(on), guests }
}
