import test_tabs { css }
import ../page_helpers { clock_on, open_at }
import ../rules/cousins { ann, cousins, gift, york }

with test_tabs

test "the slider moves the family through the seasons, and the snowsuit with them" {
  tab = open_at("/")
  expect tab.texts(css(".home header")) == ["Dunedin Summer", "Leeds Winter", "Oslo Winter"]
  expect tab.texts(css(".sitter"))
    == ["Cleo 2 years · 91 cm", "Bob 23 months · 86 cm", "Ada 3 years · 97 cm"]
  expect tab.name_of(css(".wearing a")) == "Ada has Red snowsuit"

  tab.type("Months from now", "4")
  expect tab.texts(css("output")) == ["July 2027"]
  expect tab.texts(css(".home header")) == ["Dunedin Winter", "Leeds Summer", "Oslo Summer"]
  expect tab.texts(css(".sitter")).last() == "Ada 3½ years · 99 cm"
  expect tab.name_of(css(".wearing a")) == "Cleo has Red snowsuit"

  tab.type("Months from now", "7")
  expect tab.texts(css(".home header")) == ["Dunedin Spring", "Leeds Fall", "Oslo Fall"]
  expect tab.count(css(".wearing a")) == 0
}

test "the dolls are drawn to one scale" {
  heads = open_at("/").bounding_boxes(css(".doll .head"))
  expect heads.size == 3

  // Cleo, Bob and Ada are 90.6, 86.1 and 96.8 cm tall.
  expect ((heads[1].y - heads[2].y) / (heads[1].y - heads[0].y) - 10.7 / 4.5).abs() < 0.1
}

test "only the doll whose turn it is wears the snowsuit" {
  tab = open_at("/")
  expect tab.count(css(".doll .clothes")) == 1
  expect tab.attribute(css("[data-weather=winter]:last-child .doll .clothes"), "data-cloth")
    == "red"
}

test "a child is shown in an item only once it has arrived" with Clock = clock_on("2027-01-09") {
  snowsuit = gift(1, "Snowsuit", :snowsuit, 104, york)
  tab = open_at("/", register: cousins([ann()], [snowsuit], lunch: "2027-02-20"))
  expect tab.name_of(css(".turn")) == "Ann, Jan–Mar 2027"
  for months_ahead, worn in [0, 1, 1, 0] {
    tab.type("Months from now", "{months_ahead}")
    expect tab.count(css(".wearing a")) == worn and tab.count(css(".doll .clothes")) == worn
  }
}
