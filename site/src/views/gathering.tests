import test_tabs { BrowserTab, css, role }
import ../page_helpers { clock_on, family_with_party, lacking, open_at }
import ../rules/clothes { Item, ItemId }
import ../rules/cousins { ann, cousins, meal, needing_nothing, york }
import ../rules/family { Child, Gathering }
import ../rules/helpers { ada, dunedin, leeds, oslo, party }

with test_tabs

fn open_party() -> BrowserTab { open_at("/gatherings/1", register: family_with_party()) }

test "a gathering lists what each household brings, and what each child will still lack" {
  tab = open_party()
  expect tab.texts(css(".bag")) == [
    "Dunedin Nothing to bring.",
    "Leeds Gown back to Oslo Check off",
    "Oslo Red snowsuit for Cleo, May–Sep 2027 In use until Mar 2027",
  ]
  expect tab.texts(css(".outlook")) == [
    "Ada Snowsuit, sizes 104–110, Nov 2027–Mar 2028",
    "Cleo Lacks nothing. Goes home with Red snowsuit Size 98",
    "Bob Lacks nothing. Still has to get Red snowsuit from Dunedin by mail or by hand, for Nov 2027",
  ]
}

test "every line of a bag, and all that a child lacks, is on the page and in the chat" {
  var register = family_with_party()
  register.save_item(Item { ..register.items[ItemId(2)], id: ItemId(4), name: "Bonnet" })
  register.save_child(Child { ..register.children[ada], needs: [:snowsuit, :swimsuit] })
  tab = open_at("/gatherings/1", register: register)
  expect tab.texts(css(".bag"))[1]
    == "Leeds Gown back to Oslo Check off Bonnet back to Oslo Check off"
  expect lacking(tab)
    == ["Swimsuit, size 104, May–Sep 2027", "Snowsuit, sizes 104–110, Nov 2027–Mar 2028"]
  tab.click("Copy for the chat")
  expect (tab.copied() else "").lines().filter(line => line.starts_with("•")) == [
    "• Gown (62), back to Oslo",
    "• Bonnet (62), back to Oslo",
    "• Red snowsuit (98), for Cleo, May–Sep 2027",
    "• Swimsuit, size 104, May–Sep 2027",
    "• Snowsuit, sizes 104–110, Nov 2027–Mar 2028",
  ]
}

test "a later gathering has the next trip, and not the earlier one's handovers" {
  var register = family_with_party()
  register.save_gathering(party(2, "2027-10-10", [dunedin, leeds]))
  tab = open_at("/gatherings/1", register: register)
  tab.click("Check off Gown")
  tab.visit("/gatherings/2")
  expect tab.texts(css(".bag")) == [
    "Dunedin Red snowsuit for Bob, Nov 2027–Mar 2028 Hasn’t got there yet",
    "Leeds Nothing to bring.",
  ]
  expect tab.count(css(".handed li")) == 0
}

test "ticking something off records one handover, which Undo takes back" {
  tab = open_party()
  tab.double_click("Check off Gown")
  expect tab.texts(css(".handed li")) == ["Gown Leeds → Oslo"]
  expect tab.texts(css(".bag"))[1] == "Leeds Nothing to bring."
  tab.click("Undo")
  expect tab.count(css(".handed li")) == 0 and tab.is_visible("Check off Gown")
}

test "when a household drops out, what it was to take home leaves the lists" {
  tab = open_party()
  tab.click("Edit")
  tab.click(role(:checkbox, "Dunedin"))
  tab.click("Save")
  expect tab.texts(css(".bag")) == ["Leeds Gown back to Oslo Check off", "Oslo Nothing to bring."]
  expect tab.texts(css(".outlook h3")) == ["Ada", "Bob"]
}

test "a new gathering needs a date to come and two households, and then shows its lists" {
  tab = open_at("/gatherings")
  tab.click("Add a gathering")
  tab.type("Name", "Easter")
  tab.type("Date", "2026-04-10")
  tab.click("Save")
  expect tab.is_visible("That date has passed.")
  tab.type("Date", "2027-04-10")
  for name in ["Oslo", "Leeds"] { tab.click(role(:checkbox, name)) }
  tab.click("Save")
  expect tab.is_visible("It takes two households to hand something over.")
  tab.click(role(:checkbox, "Oslo"))
  tab.click("Save")
  expect tab.texts(css("hgroup")).first() == "Easter Apr 10, 2027 · Dunedin and Oslo"
  tab.click("Gatherings")
  expect tab.texts(css(".count")) == ["1 thing to bring"]
}

test "the lists can be copied for the family chat" {
  tab = open_party()
  tab.click("Copy for the chat")
  expect tab.copied() == """
    Hand-me-downs for Party 1, Apr 10, 2027

    Leeds, please bring:
    • Gown (62), back to Oslo

    Oslo, please bring:
    • Red snowsuit (98), for Cleo, May–Sep 2027

    Ada will still lack:
    • Snowsuit, sizes 104–110, Nov 2027–Mar 2028
    """
}

test "a gathering that's over has no lists, and isn't coming up" {
  var register = family_with_party()
  register.save_gathering(party(2, "2027-02-25", [leeds, oslo]))
  tab = open_at("/gatherings", register: register)
  expect tab.texts(css(".gathering h3")) == ["Party 1"]
  expect tab.texts(css(".count")) == ["2 things to bring"]
  tab.click("Party 2")
  expect tab.is_visible("This gathering is over.") and tab.count(css(".bag")) == 0
}

fn open_lunch_without_children() -> BrowserTab {
  var register = cousins([needing_nothing(ann())], [])
  register.save_gathering(Gathering { ..meal(1, "Lunch", "2027-01-16"), guests: [oslo, york] })
  open_at("/gatherings/1", register: register)
}

test "a gathering with no children and no clothes says so, on the page and in the chat"
    with Clock = clock_on("2027-01-09") {
  tab = open_lunch_without_children()
  expect tab.is_visible("No children are coming.")
  tab.click("Copy for the chat")
  expect tab.copied() == "Hand-me-downs for Lunch, Jan 16, 2027\n\nNobody needs to bring anything."
}

test "a gathering that's over can be renamed, but not moved to another day that has passed"
    with Clock = clock_on("2027-01-09") {
  register = cousins([needing_nothing(ann())], [], lunch: "2026-12-25")
  tab = open_at("/gatherings/1", register: register)
  saved = tab.stored(:local, "register")
  tab.click("Edit")
  tab.type("Name", "Christmas")
  for (date, problem) in [
    ("", "Give the gathering a date."),
    ("2026-12-26", "That date has passed."),
  ] {
    tab.type("Date", date)
    tab.click("Save")
    expect tab.texts(role(:alert)) == [problem] and tab.stored(:local, "register") == saved
  }

  tab.type("Date", "2026-12-25")
  tab.click("Save")
  tab.reload()
  expect tab.texts(css("hgroup")) == ["Christmas Dec 25, 2026 · Leeds, Oslo, and York"]
}
