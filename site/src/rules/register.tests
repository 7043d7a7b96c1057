import ./helpers { ada, bob, child, day, leeds, oslo, red_snowsuit, small_family, snowsuit, today }

fn height(on: Str, millimeters: growth.Millimeters) -> Height {
  Height { on: day(on), millimeters }
}

test "the projection follows the latest height, and a second one for a day corrects the first" {
  var register = small_family()
  register.measure(ada, height("2026-12-01", 590), today)
  register.measure(ada, height("2026-12-01", 950), today)
  register.measure(ada, height("2026-03-01", 880), today)
  expect register.children[ada].heights == [height("2026-03-01", 880), height("2026-12-01", 950)]
  expect register.children[ada].growth().latest == height("2026-12-01", 950)

  register.forget_height(ada, day("2026-12-01"))
  expect register.children[ada].growth().latest == height("2026-03-01", 880)
}

test "a height is from between the child's birth and today" {
  var register = small_family()
  expect register.measure(ada, height("2024-01-14", 500), today) fails :measured_before_birth
  expect register.measure(ada, height("2027-01-09", 950), today) fails :measured_in_future
  register.measure(ada, height("2024-01-15", 500), today)
  expect register.save_child(child(ada, "Ada", "2024-01-16", oslo)) fails :measured_before_birth
}

test "renaming a child keeps their heights" {
  var register = small_family()
  register.measure(ada, height("2026-12-01", 950), today)
  register.save_child(child(ada, "Adaline", "2024-01-15", oslo))
  expect register.children[ada].name == "Adaline" and register.children[ada].heights.size == 1
}

test "a household can be removed only when it has no children and no clothes" {
  var register = small_family()
  expect register.remove_household(leeds) fails :household_in_use
  register.remove_child(bob)
  register.remove_household(leeds)
  expect register.save_item(Item { ..red_snowsuit(), owner: leeds }) fails :missing

  register.remove_child(ada)
  expect register.remove_household(oslo) fails :household_in_use
}

test "a register reads back from JSON, unless it names a household that isn't there" {
  text = json.encode(small_family())
  expect json.try_decode<Register>(text) == small_family()
  expect json.try_decode<Register>(text.replace(`"owner":1`, `"owner":9`)) is none
}

const to_bob = Destination.place(Place { household: leeds, child: bob })

test "a handover moves an item, and can't be recorded twice" {
  var register = small_family()
  register.hand_over(snowsuit, to_bob, today)
  expect register.whereabouts(red_snowsuit()) == to_bob
  expect register.hand_over(snowsuit, to_bob, today) fails :already_there
  expect register.handovers.map(it => (it.from_name, it.to_name)) == [("Oslo", "Bob (Leeds)")]
}

test "a loan can wear out, but can't be given away" {
  var register = small_family()
  register.save_item(Item { ..red_snowsuit(), terms: :loan(none) })
  expect register.hand_over(snowsuit, :given_away, today) fails :wanted_back
  register.hand_over(snowsuit, :worn_out, today)
  expect register.whereabouts(red_snowsuit()) == :worn_out
}

test "a handover outlasts the child and the item, and holds on to its household" {
  var register = small_family()
  register.hand_over(snowsuit, to_bob, today)
  recorded = copy register.handovers
  register.remove_child(bob)
  expect register.describe(register.whereabouts(red_snowsuit())) == "Leeds"
  register.remove_item(snowsuit)
  expect register.remove_household(leeds) fails :household_in_use
  expect register.handovers == recorded
}

test "a new answer replaces the last, and taking an item ends a refusal of it" {
  var register = small_family()
  register.set_answer(snowsuit, bob, :promised)
  register.set_answer(snowsuit, bob, :declined)
  expect register.answer(snowsuit, bob) == :declined and register.answer(snowsuit, ada) is none
  register.hand_over(snowsuit, to_bob, today)
  expect register.answer(snowsuit, bob) is none
}

test "an answer that was saved before answers had a `since` or months still reads" {
  var register = small_family()
  register.hand_over(snowsuit, to_bob, today)
  register.set_answer(snowsuit, bob, :promised)
  (text, newer_fields) = (json.encode(register), `,"since":0,"was_unmoved":false,"months":[]`)
  expect text.contains(newer_fields)
  expect json.try_decode<Register>(text.replace(newer_fields, "")) == register
}

test "a register that was saved before lists were held or moves were noted still reads" {
  text = json.encode(small_family())
  newer_fields = `,"former_homes":[],"checklists":[]`
  expect text.contains(newer_fields)
  expect json.try_decode<Register>(text.replace(newer_fields, "")) == small_family()
}
