// How many of a thing each child needs, who gets what because of it, and what's still lacking.
import test_tabs { BrowserTab, css }
import ./page_helpers { clock_on, open_at }
import ./rules/cousins { ann, cousins, gift, needing, york }
import ./rules/helpers { leeds }

with test_tabs
with Clock = clock_on("2027-01-09")

fn lacks(tab: BrowserTab, address: Str) -> List<Text> {
  tab.visit(address)
  tab.texts(css(".lacks li"))
}

test "a lack says how many are missing, and what a late gathering brings is missing until then" {
  snowsuits = [gift(1, "Red", :snowsuit, 104, leeds), gift(2, "Blue", :snowsuit, 104, york)]
  var register = cousins([needing(3, :snowsuit, ann())], snowsuits, lunch: "2027-02-20")
  register.set_answer(snowsuits[1].id, ann().id, :promised)
  register.set_answer(snowsuits[0].id, ann().id, :promised)
  tab = open_at("/", register: register)
  expect lacks(tab, "/family/1") == [
    "Snowsuit ×2, size 104, Jan 2027",
    "Snowsuit, size 104, Feb–Mar 2027",
    "Snowsuit ×3, size 110, Nov–Dec 2027",
  ]

  at_lunch: List<Text> = [
    "Snowsuit, size 104, Feb–Mar 2027",
    "Snowsuit ×3, size 110, Nov 2027–Jan 2028",
  ]
  expect lacks(tab, "/gatherings/1") == at_lunch
  tab.click("Copy for the chat")
  expect (tab.copied() else "").ends_with("Ann will still lack:\n• {at_lunch[0]}\n• {at_lunch[1]}")
}
