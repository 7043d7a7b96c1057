// How many of a thing each child needs, who gets what because of it, and what's still lacking.
import test_tabs { BrowserTab, css, open_blank_tab, role }
import ./page_helpers { clock_on, lacking, open_at, restore_backup, stays_in }
import ./rules/cousins { ann, cousins, gift, needing, needing_nothing, york }
import ./rules/helpers { leeds }

with test_tabs
with Clock = clock_on("2027-01-09")

fn lacking_at(tab: BrowserTab, address: Str) -> List<Text> {
  tab.visit(address)
  lacking(tab)
}

test "a lack says how many are missing, and what a late gathering brings is missing until then" {
  snowsuits = [gift(1, "Red", :snowsuit, 104, leeds), gift(2, "Blue", :snowsuit, 104, york)]
  register = cousins([needing(3, :snowsuit, ann())], snowsuits, lunch: "2027-02-20")
  tab = open_at("/", register: register)
  expect lacking_at(tab, "/family/1") == [
    "Snowsuit ×2, size 104, Jan 2027",
    "Snowsuit, size 104, Feb–Mar 2027",
    "Snowsuit ×3, size 110, Nov–Dec 2027",
  ]

  at_lunch: List<Text> = [
    "Snowsuit, size 104, Feb–Mar 2027",
    "Snowsuit ×3, size 110, Nov 2027–Jan 2028",
  ]
  expect lacking_at(tab, "/gatherings/1") == at_lunch
  tab.click("Copy for the chat")
  expect (tab.copied() else "").ends_with("Ann will still lack:\n• {at_lunch[0]}\n• {at_lunch[1]}")
}

test "a number is saved, shown again, and counts only while the kind is needed" {
  tab = open_at("/family/1", register: cousins([needing_nothing(ann())], []))
  tab.click("Edit")
  expect not tab.is_visible("Top: number needed")
  tab.type("Top", "Needs")
  expect tab.value("Top: number needed") == "1"
  tab.type("Top: number needed", "12")
  tab.click("Save")
  expect lacking_at(tab, "/family/1") == ["Top ×12, sizes 104–110, Jan–Dec 2027"]

  tab.click("Edit")
  expect tab.value("Top: number needed") == "12"
  tab.type("Top: number needed", "")
  tab.type("Top", "Welcome")
  tab.click("Save")
  expect lacking_at(tab, "/family/1").is_empty()
}

test "a need that isn't a whole number from 1 to 12 can't be saved" {
  tab = open_at("/family/1", register: cousins([needing(3, :top, ann())], []))
  saved = tab.stored(:local, "register")
  tab.click("Edit")
  tab.type("Name", "Annie")
  tab.type("Top: number needed", each("0", "13", "1.5", ""))
  tab.click("Save")
  expect tab.stored(:local, "register") == saved and tab.is_visible("Edit child")
  expect tab.texts(role(:alert)) == ["Top: give a whole number from 1 to 12."]

  tab.type("Top: number needed", "12")
  tab.click("Save")
  expect lacking_at(tab, "/family/1") == ["Top ×12, sizes 104–110, Jan–Dec 2027"]
}

test "on a phone, the reason for a refusal is brought into sight" {
  tab = open_at("/family/1", register: cousins([needing(3, :snowsuit, ann())], []))
  tab.resize(360, 640)
  tab.click("Edit")
  tab.type("Snowsuit: number needed", "13")
  tab.press("enter")
  (reason, form) = (tab.bounding_box(role(:alert)), tab.bounding_box(css(".form-dialog")))
  expect form.y <= reason.y and reason.y + reason.height <= form.y + form.height
}

test "saving a child's form unchanged isn't an edit" {
  tab = open_at("/family/1", register: cousins([needing(each(1, 3), :top, ann())], []))
  tab.click("Edit")
  tab.click("Save")
  expect tab.is_disabled("Undo") and not tab.is_visible("Edit child")
}

// As it was written before needs had numbers. Ann has been handed the top, and promised the coat.
const old_backup = [
  `{"register":{"households":[[2,{"id":2,"name":"Leeds","climate":"northern"}],`,
  `[1,{"id":1,"name":"Oslo","climate":"northern"}],[4,{"id":4,"name":"York","climate":"northern"}]],`,
  `"children":[[1,{"id":1,"name":"Ann","born":"2023-06-01","household":2,"needs":["top","coat"],`,
  `"unwanted":[],"heights":[]}],[2,{"id":2,"name":"Ben","born":"2024-02-01","household":1,`,
  `"needs":["top"],"unwanted":[],"heights":[]}]],"items":[[1,{"id":1,"name":"Top","kind":"top",`,
  `"color":"red","size":104,"season":"all_year","owner":4,"terms":"gift",`,
  `"first_place":{"household":4}}],[2,{"id":2,"name":"Coat","kind":"coat","color":"red","size":104,`,
  `"season":"winter","owner":4,"terms":"gift","first_place":{"household":4}}]],"gatherings":[],`,
  `"wishes":[{"item":2,"child":1,"answer":"promised","since":0,"was_unmoved":true,`,
  `"months":[{"first":24324,"last":24326}]}],"handovers":[{"on":"2027-01-09","item":1,`,
  `"to":{"place":{"household":2,"child":1}},"item_name":"Top","from_name":"York",`,
  `"to_name":"Ann (Leeds)"}],"former_homes":[],"checklists":[],"revised_on":"2027-01-09"}}`,
].join("")

test "an older backup has each need at 1, and its promises and handovers as they were" {
  tab = open_blank_tab()
  tab.visit("/")
  restore_backup(tab, old_backup)
  expect stays_in(tab, 2) == ["Ann Jan–Mar 2027 Promised", "Ben Nov 2027–Mar 2028"]
  expect stays_in(tab, 1) == ["Ann Jan–Jul 2027", "Ben Sep 2027–Mar 2028"]
  expect tab.texts(css(".history li")) == ["York → Ann (Leeds) Jan 9, 2027"]
  expect lacking_at(tab, "/family/1")
    == ["Top, size 110, Aug–Dec 2027", "Winter coat, size 110, Nov–Dec 2027"]
  tab.click("Edit")
  expect tab.value("Top: number needed") == "1" and tab.value("Winter coat: number needed") == "1"
}
