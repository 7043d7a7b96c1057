import test_tabs { BrowserTab, css, open_tab, wait }
import ../page_helpers {
  clock_on, errands, family_with_party, open_at, pass_midnight, record_height,
  wait_until_nearly_midnight,
}
import ../rules/clothes { ItemId }
import ../rules/cousins { ann, cousins, gift, york }
import ../rules/family { GatheringId }
import ../rules/helpers { day }
import ../rules/promises { promise }

with test_tabs

test "of two things that nobody fits, the loan goes back and only the gift is given away" {
  var register = family_with_party()
  register.remove_gathering(GatheringId(1))
  tab = open_at("/", register: register)
  expect errands(tab)
    == ["Gown With Leeds, back to Oslo", "Sleepsuit With Leeds, free to give away"]
  tab.click("Check off Gown")
  tab.click("Check off Sleepsuit")
  expect tab.is_visible("Nothing has to be sent, returned or given away.")
  expect tab.texts(css(".line .item-label"))
    == ["Red snowsuit 98 · with Oslo", "Gown 62 · with Oslo"]
}

test "a page that's left open notices when something has to be sent"
    with Clock = clock_on("2027-03-31") {
  tab = open_at("/")
  expect errands(tab).is_empty()
  wait(24h)
  expect errands(tab) == ["Red snowsuit With Oslo, for Cleo, May–Sep 2027"]
}

test "a promise that a growth spurt breaks is pointed out" {
  tab = open_at("/clothes/1")
  tab.click("Promise it to Cleo")
  tab.visit("/family/3")
  record_height(tab, "99")
  tab.click("Plan")
  expect tab.texts(css(".turn")) == ["Ada", "Bob"]
  expect errands(tab) == ["Red snowsuit The promise to Cleo can’t be kept any more."]
  tab.click("Withdraw the promise of Red snowsuit to Cleo")
  expect errands(tab).is_empty()
}

test "every promise of something that wore out is pointed out" {
  tab = open_at("/clothes/1")
  for name in ["Cleo", "Bob"] { tab.click("Promise it to {name}") }
  tab.click("Record a handover")
  tab.type("What happened", "It wore out, or was lost")
  tab.click("Record")
  expect tab.texts(css(".history li")) == ["Oslo → Worn out or lost Mar 1, 2027"]
  tab.click("Plan")
  expect errands(tab) == [
    "Red snowsuit The promise to Cleo can’t be kept any more.",
    "Red snowsuit The promise to Bob can’t be kept any more.",
  ]
}

// By the time that it's checked off, Ann's turn is over.
test "a double click doesn't also check off the item's next errand"
    with Clock = clock_on("2027-03-31") {
  var register = cousins([ann()], [gift(1, "Snowsuit", :snowsuit, 104, york)])
  promise(edit register, ItemId(1), ann().id, day("2027-03-31"))
  wait_until_nearly_midnight()
  tab = open_at("/", register: register)
  pass_midnight()
  tab.double_click("Check off Snowsuit")
  expect errands(tab) == ["Snowsuit With Leeds, free to give away"]
}

test "keys check off one line after another, however quickly" {
  var register = family_with_party()
  register.remove_gathering(GatheringId(1))
  tab = open_at("/", register: register)
  for name in ["Gown", "Sleepsuit"] { tab.press_in("Check off {name}", "enter") }
  expect errands(tab).is_empty()
}
