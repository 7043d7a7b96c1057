// Follows a loan through everything that the family reads.
import test_tabs { BrowserTab, css, open_tab }
import ./page_helpers { bag_lines, clock_on, errands, handover_log, open_at, stays }
import ./rules/clothes { Item, Place, Terms }
import ./rules/cousins { ann, cousins, gift, needing_nothing, york }
import ./rules/helpers { day, dunedin, leeds, oslo, party, red_snowsuit, small_family }
import ./rules/register { Register }

with test_tabs

// Leeds has a snowsuit of Oslo's that nobody fits any more.
fn family_with_outgrown(terms: Terms) -> Register {
  var register = small_family()
  register.save_item(Item {
    ..red_snowsuit(),
    size: 62,
    terms,
    first_place: Place { household: leeds },
  })

  register
}

test "a loan that's due, or overdue, is an errand to its owner" {
  (due, shown) = each(("2027-04-20", "Apr 20, 2027"), ("2026-12-01", "Dec 1, 2026"))
  tab = open_at("/", register: family_with_outgrown(:loan(day(due))))
  expect errands(tab) == ["Red snowsuit With Leeds, back to Oslo, due {shown}"]
  expect tab.texts(css(".after")) == ["Back to owner"]
  tab.visit("/clothes/1")
  expect tab.texts(css(".stops li")) == ["Now with Leeds", "Back to Oslo by mail or by hand"]

  tab.click("Plan")
  tab.click("Check off Red snowsuit")
  expect errands(tab).is_empty() and tab.texts(css(".after")) == ["Stays with owner"]
  expect handover_log(tab) == ["Red snowsuit Leeds Oslo Mar 1, 2027"]
}

test "a loan that's due is in a bag for its owner, on the page and in the chat" {
  var register = family_with_outgrown(:loan(day("2027-04-20")))
  register.save_gathering(party(1, "2027-04-10", [leeds, oslo]))
  tab = open_at("/gatherings/1", register: register)
  expect tab.texts(css(".bag"))
    == ["Leeds Red snowsuit back to Oslo, due Apr 20, 2027 Check off", "Oslo Nothing to bring."]
  tab.click("Copy for the chat")
  expect (tab.copied() else "").lines()[2..4]
    == ["Leeds, please bring:", "• Red snowsuit (62), back to Oslo, due Apr 20, 2027"]
  tab.visit("/clothes/1")
  expect tab.texts(css(".stops li")).last() == "Back to Oslo at Party 1, Apr 10, 2027"
}

test "a loan that goes home for its owner's child still says when it's due" {
  var register = small_family()
  register.save_item(Item { ..red_snowsuit(), owner: leeds, terms: :loan(day("2027-11-15")) })
  register.save_gathering(party(1, "2027-10-10", [dunedin, leeds]))
  expect bag_lines(open_at("/gatherings/1", register: register))
    == ["Red snowsuit for Bob, Nov 2027–Mar 2028, due Nov 15, 2027"]
}

test "the screens speak of giving an outgrown thing away just when it's a gift" {
  set_time_limit(120s)
  terms = each(Terms.gift, :loan(none), :loan(day("2027-04-20")), :loan(day("2026-12-01")))
  var register = family_with_outgrown(terms)
  if each(false, true) {
    register.save_gathering(party(1, "2027-03-10", [leeds, oslo]))
  }

  tab = open_at("/", register: register)
  for address in ["/", "/clothes/1", "/clothes", "/gatherings", "/gatherings/1", "/family/2"] {
    tab.visit(address)
    expect tab.screen().lower_ascii().contains("give away")
      == (terms is :gift and (address == "/" or address == "/clothes/1"))
  }
}

test "another tab stops suggesting a gift as soon as its owner wants it back" {
  first = open_at("/", register: family_with_outgrown(:gift))
  expect errands(first) == ["Red snowsuit With Leeds, free to give away"]
  second = open_tab("/clothes/1")
  second.click("Edit")
  second.click("The owner wants it back")
  second.click("Save")
  expect errands(first) == ["Red snowsuit With Leeds, back to Oslo"]
}

fn open_coat_due_on(due: Str) -> BrowserTab {
  coat = Item { ..gift(1, "Coat", :coat, 104, york), terms: :loan(day(due)) }
  open_at("/clothes/1", register: cousins([needing_nothing(ann())], [coat]))
}

test "a loan that's due this month can't be promised" with Clock = clock_on("2027-01-09") {
  tab = open_coat_due_on("2027-01-31")
  expect tab.is_visible("Nobody is lined up for it.")
  expect tab.texts(css(".who")) == ["Ann Fits Jan–Jul 2027, but it’s due back"]
  expect tab.is_disabled("Promise it to Ann")
}

test "a loan that's due next month is sent for this one only if it's promised"
    with Clock = clock_on("2027-01-09") {
  tab = open_coat_due_on("2027-02-01")
  expect tab.is_visible("Nobody is lined up for it.")
  expect tab.texts(css(".who")) == ["Ann Fits Jan–Jul 2027"]
  tab.click("Promise it to Ann")
  expect stays(tab) == ["Ann Jan 2027 Promised"]
}
