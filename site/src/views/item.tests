import test_tabs { BrowserTab, css, role }
import ../page_helpers { clock_on, errands, open_at, stays }
import ../rules/clothes { Place }
import ../rules/cousins { ann, cousins, gift, place_of, york }
import ../rules/family { Child }
import ../rules/helpers { day, dunedin, oslo, party, red_snowsuit, small_family }

with test_tabs

fn stops(tab: BrowserTab) -> List<Text> { tab.texts(css(".stops li")) }

test "an item's page follows it from child to child" {
  var register = small_family()
  register.save_gathering(party(1, "2027-04-10", [oslo, dunedin]))
  expect stops(open_at("/clothes/1", register: register)) == [
    "Now with Oslo",
    "Ada Mar 2027",
    "To Dunedin at Party 1, Apr 10, 2027",
    "Cleo May–Sep 2027",
    "To Leeds by mail or by hand after Sep 2027",
    "Bob Nov 2027–Mar 2028",
    "Free to give away after Mar 2028",
  ]
}

test "once its owner wants it back, giving it away is neither suggested nor offered" {
  tab = open_at("/clothes/1")
  tab.click("Record a handover")
  expect tab.count(css("option"), showing: "given away") == 1
  tab.click("Cancel")

  tab.click("Edit")
  tab.click("The owner wants it back")
  tab.click("Save")
  expect stops(tab).last() == "Back to Oslo by mail or by hand after Mar 2028"
  tab.click("Record a handover")
  expect tab.count(css("option"), showing: "given away") == 0
}

test "a handover moves the item and joins its history, but only once" {
  tab = open_at("/clothes/1")
  tab.click("Record a handover")
  tab.click("Record")
  tab.click("Record a handover")
  tab.type("Who has it now", "Ada (Oslo)")
  tab.click("Record")
  expect tab.texts(css("dialog [role=alert]")) == ["That’s where it is already."]
  tab.type("Who has it now", "Cleo (Dunedin)")
  tab.click("Record")
  expect stops(tab)[..2] == ["Now with Cleo (Dunedin)", "Cleo May–Sep 2027"]
  expect tab.texts(css(".history li"))
    == ["Oslo → Ada (Oslo) Mar 1, 2027", "Ada (Oslo) → Cleo (Dunedin) Mar 1, 2027"]

  // The form can't move it behind the history's back.
  tab.click("Edit")
  expect not tab.is_visible("Who has it now")
}

test "something that wore out leaves the plan, until it turns up again" {
  tab = open_at("/clothes/1")
  tab.click("Record a handover")
  tab.type("What happened", "It wore out, or was lost")
  tab.click("Record")
  expect stops(tab).is_empty()

  tab.click("Record a handover")
  tab.click("Record")
  expect tab.is_visible("Choose who has it now.")
  tab.type("Who has it now", "Leeds")
  tab.click("Record")
  expect stops(tab).first() == "Now with Leeds"
}

test "a removed item's address says that it's gone" {
  tab = open_at("/clothes/1")
  tab.click("Edit")
  tab.click("Remove")
  expect tab.address() == "/clothes"
  tab.visit("/clothes/1")
  expect tab.is_visible("No such item")
}

test "renaming a loan leaves the rest of it as it was" {
  var register = small_family()
  register.save_item(Item {
    ..red_snowsuit(),
    kind: :coat,
    color: :teal,
    season: :mild,
    terms: :loan(day("2028-06-01")),
    first_place: Place { household: dunedin },
  })

  tab = open_at("/clothes/1", register: register)
  tab.click("Edit")
  tab.type("Name", "Teal coat")
  tab.click("Save")
  expect tab.texts(css("hgroup"))
    == ["Teal coat Size 98 (2–3 years) · Spring and fall · From Oslo · Wanted back by Jun 1, 2028"]
  expect tab.attribute(css(".title .garment"), "data-cloth") == "teal"
  expect stops(tab).first() == "Now with Dunedin"
}

test "changing an item's season lines it up afresh" {
  tab = open_at("/clothes/1")
  tab.click("Edit")
  tab.type("Season", "Summer")
  tab.click("Save")

  // Bob has the northern summer of 2028, and Cleo the southern one before it.
  expect stays(tab) == ["Ada May 2027", "Cleo Nov 2027–Feb 2028", "Bob May–Aug 2028"]
}

test "\"No thanks\" doesn't give away what a child has, and Skip does"
    with Clock = clock_on("2027-01-09") {
  hers = Item { ..gift(1, "Hers", :snowsuit, 104, york), first_place: place_of(ann()) }
  tab = open_at(
    "/clothes/1",
    register: cousins(
      [Child { ..ann(), needs: [], unwanted: [:snowsuit] }],
      [hers, gift(2, "Spare", :snowsuit, 110, york)],
    ),
  )
  expect stops(tab)
    == ["Now with Ann (Leeds)", "Ann Jan–Mar 2027", "Free to give away after Mar 2027"]
  expect tab.texts(css(".who")) == ["Ann Fits Jan–Jul 2027"]
  tab.click("Plan")
  expect errands(tab) == ["Spare With York, free to give away"]

  tab.visit("/clothes/1")
  tab.click("Skip Ann")
  expect stops(tab) == ["Now with Ann (Leeds)", "Free to give away"]
}
