import test_tabs { BrowserTab, css, open_blank_tab, open_tab }
import ../page_helpers { clock_on, open_at, restore_backup }
import ../rules/cousins { ann, cousins, needing_nothing }

with test_tabs

fn children(tab: BrowserTab) -> List<Text> { tab.texts(css(".sitter .name")) }

test "starting one's own register clears the example for good, and says what to do first" {
  tab = open_tab("/")
  tab.click("Start your own")
  tab.reload()
  expect children(tab).is_empty() and not tab.is_visible("Start your own")
  tab.click("Add the households")
  expect tab.address() == "/family"
}

test "a backup carries the register to another device" {
  laptop = open_at("/")
  laptop.click("Backups")
  laptop.click("Download a backup")
  file = laptop.downloads()[0]
  expect file.name == "hand-me-downs-2027-03-01.json"

  phone = open_tab("/", browser: "phone")
  restore_backup(phone, file.body)
  expect children(phone) == ["Cleo", "Bob", "Ada"]
}

test "a file that isn't a backup changes nothing" {
  tab = open_at("/")
  restore_backup(tab, each(`{}`, `[1, 2]`, "Dear Granny").bytes)
  expect tab.is_visible("That file isn’t a backup from this page. Nothing was changed.")
  expect children(tab).size == 3
}

test "a family's own register is replaced only after a yes, and Undo brings it back" {
  tab = open_at("/")
  for answer in ["Cancel", "Start over"] {
    expect children(tab).size == 3
    tab.click("Backups")
    tab.click("Start an empty register")
    tab.click(answer)
  }

  expect children(tab).is_empty()
  tab.click("Undo")
  expect children(tab).size == 3
}

test "saved text that can't be read is reported, and can be downloaded" {
  tab = open_blank_tab()
  tab.store(:local, "register", `{"register": {"house`)
  tab.visit("/")
  tab.click("Download what was saved")
  expect tab.downloads()[0].text() == `{"register": {"house`
}

test "saved text that can't be read isn't replaced by an edit, but only after a yes" {
  tab = open_blank_tab()
  tab.store(:local, "register", `{"register": {"house`)
  tab.visit("/")
  tab.click("Check off Starry sleepsuit")
  expect tab.stored(:local, "register") == `{"register": {"house`
  expect tab.is_visible("Download what was saved")
  expect tab.is_visible(
    "The saved register couldn’t be read. Download it, and then restore a backup or start over."
  )

  tab.click("Backups")
  tab.click("Start an empty register")
  tab.click("Start over")
  expect children(tab).is_empty() and not tab.is_visible("Download what was saved")
}

test "the example replaces a family only after a yes, and one Undo brings the family back"
    with Clock = clock_on("2027-01-09") {
  made_up = "This family is made up, so try anything."
  tab = open_at("/", register: cousins([needing_nothing(ann())], []))
  saved = tab.stored(:local, "register")
  for answer in ["Cancel", "Show the example"] {
    expect children(tab) == ["Ann"] and tab.stored(:local, "register") == saved
    tab.click("Backups")
    tab.click("Show the example family")
    expect tab.is_visible("Replace this register?")
    tab.click(answer)
  }

  expect children(tab).sorted() == ["Arlo", "Astrid", "Emil", "Finn", "Ivy", "Mia", "Nora"]
  expect tab.has_text(css("main"), made_up)
  tab.click("Undo")
  expect children(tab) == ["Ann"] and not tab.has_text(css("main"), made_up)
}
