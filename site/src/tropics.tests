// It rains in the tropics, though there's no spring or fall.
import test_tabs { BrowserTab, css }
import ./page_helpers { clock_on, errands, lacking, lined_up, open_at, stays }
import ./rules/clothes { Item }
import ./rules/cousins { ann, cousins, gift, penang }
import ./rules/family { Child }

with test_tabs
with Clock = clock_on("2027-01-09")

fn open_anns_page(items: [Item]) -> BrowserTab {
  open_at(
    "/family/1",
    register: cousins([Child { ..ann(home: penang), needs: [:raincoat] }], items),
  )
}

test "a child in the tropics lacks a raincoat all year" {
  expect lacking(open_anns_page([])) == ["Raincoat, sizes 104–110, Jan–Dec 2027"]
}

test "a spring and fall raincoat is in season there all year, and a top isn't" {
  tab = open_anns_page([
    gift(1, "Slicker", :raincoat, 104, penang),
    Item { ..gift(2, "Top", :top, 104, penang), season: :mild },
  ])
  expect lined_up(tab) == ["Slicker Jan–Jul 2027"]
  expect lacking(tab) == ["Raincoat, size 110, Aug–Dec 2027"]
  tab.click("Plan")
  expect errands(tab) == ["Top With Penang, free to give away"]
  tab.visit("/clothes/2")
  expect tab.texts(css(".who")) == ["Ann Fits Jan–Jul 2027, never in season"]

  tab.visit("/clothes/1")
  expect tab.texts(css(".who")) == ["Ann Fits Jan–Jul 2027"]
  tab.click("Promise it to Ann")
  expect stays(tab) == ["Ann Jan–Jul 2027 Promised"]
}
