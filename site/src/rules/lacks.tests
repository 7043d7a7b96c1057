import ./family { Child }
import ./growth { Height }
import ./helpers {
  ada, bob, child, cleo, day, dunedin, leeds, oslo, party, small_family, span_text, today,
}
import ./plan { plan_for }
import ./register { Register }

fn size_text(size: ClothesSize?) -> Text {
  if size is some(known) { "{known}" } else { "none" }
}

fn lacks(register: Register, id: ChildId) -> List<Text> {
  plan = plan_for(register, today)
  wearer = plan.wearer(id) else panic("no such child")
  lacks_of(plan, wearer, register.children[id], year_from(plan.now)).map(
    it => "{it.kind.name} {size_text(it.first_size)}-{size_text(it.last_size)} {span_text(it.months)}"
  )
}

test "a child lacks a snowsuit in the winter months that the plan doesn't cover" {
  expect lacks(small_family(), ada) == ["snowsuit 104-104 2027-11 to 2027-12"]
  expect lacks(small_family(), bob) == ["snowsuit 92-92 2027-01 to 2027-03"]
  expect lacks(small_family(), cleo).is_empty()
}

test "a baby lacks nothing before birth, and may need several sizes in a season" {
  var register = small_family()
  register.save_child(child(cleo, "Bump", "2027-06-15", dunedin))
  expect lacks(register, cleo) == ["snowsuit 50-62 2027-06 to 2027-09"]
}

test "only what a child needs is lacking, and a snowsuit is no swimsuit" {
  var register = small_family()
  register.save_child(Child { ..child(cleo, "Cleo", "2024-10-15", dunedin), needs: [:swimsuit] })
  expect lacks(register, cleo)
    == ["swimsuit 92-92 2027-01 to 2027-03", "swimsuit 98-98 2027-11 to 2027-12"]
}

test "a teenager who has outgrown the largest size still lacks a snowsuit" {
  var register = small_family()
  register.save_child(child(bob, "Bob", "2011-01-20", leeds))
  register.measure(bob, Height { on: today, millimeters: 1780 }, today)
  expect lacks(register, bob)
    == ["snowsuit none-none 2027-01 to 2027-03", "snowsuit none-none 2027-11 to 2027-12"]
}

// Cleo's turn is from May to September.
test "a child lacks a snowsuit until the month of the gathering that brings it" {
  var register = small_family()
  register.save_gathering(party(1, "2027-06-30", [oslo, dunedin]))
  expect lacks(register, cleo) == ["snowsuit 92-92 2027-05 to 2027-05"]
  register.save_gathering(party(1, "2027-05-31", [oslo, dunedin]))
  expect lacks(register, cleo).is_empty()
}
