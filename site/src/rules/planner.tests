import ./clothes { Place }
import ./cousins { ann, ben, cousins, gift, needing, needing_nothing, place_of, york }
import ./family { Child }
import ./growth { Height }
import ./helpers { ada, bob, child, cleo, day, dunedin, leeds, month, oslo }
import ./helpers { red_snowsuit, small_family, snowsuit, span_text, today }

const dan = ChildId(4)

fn wearers(register: Register, item: ItemId = snowsuit, now: Str = "2027-01") -> List<Text> {
  line_up(register, month(now))[item].turns.map(it => "{it.wearer.name} {span_text(it.months)}")
}

// Dan is a month older than Bob, and wants the snowsuit in the same winter.
fn with_rival(household: HouseholdId) -> Register {
  var register = small_family()
  register.save_child(child(dan, "Dan", "2025-03-15", household))
  register
}

test "a snowsuit has three winters in fifteen months, by way of the southern cousin" {
  expect wearers(small_family())
    == ["Ada 2027-01 to 2027-03", "Cleo 2027-05 to 2027-09", "Bob 2027-11 to 2028-03"]
}

test "a growth spurt changes the proposals, and not the handovers" {
  var register = small_family()
  register.hand_over(snowsuit, :place(Place { household: dunedin, child: cleo }), today)
  recorded = copy register.handovers
  register.measure(cleo, Height { on: today, millimeters: 990 }, today)
  expect not wearers(register).any(turn => turn.starts_with("Cleo"))
  expect register.handovers == recorded
}

test "a tie goes to the elder child, unless the other is the owner's" {
  expect wearers(with_rival(leeds)).last() == "Dan 2027-11 to 2028-03"

  var register = with_rival(oslo)
  register.save_item(Item { ..red_snowsuit(), owner: leeds })
  expect wearers(register).last() == "Bob 2027-11 to 2028-03"
}

test "a promise comes before the owner's child, and before a later promise" {
  var register = with_rival(oslo)
  register.set_answer(snowsuit, bob, :promised)
  expect wearers(register).last() == "Bob 2027-11 to 2028-03"
  register.set_answer(snowsuit, dan, :promised)
  expect wearers(register).last() == "Bob 2027-11 to 2028-03"
}

test "a promise doesn't take something off the child who's wearing it" {
  var register = with_rival(oslo)
  register.hand_over(snowsuit, :place(Place { household: leeds, child: bob }), today)
  expect wearers(register, now: "2027-06").last() == "Bob 2027-11 to 2028-03"
  register.set_answer(snowsuit, dan, :promised)
  expect wearers(register, now: "2027-12") == ["Bob 2027-12 to 2028-03"]
}

test "a child who turns something down is passed over" {
  var register = small_family()
  register.set_answer(snowsuit, cleo, :declined)
  expect wearers(register) == ["Ada 2027-01 to 2027-03", "Bob 2027-11 to 2028-03"]
}

test "a child isn't offered a kind of thing that they don't want, unless it's promised" {
  var register = small_family()
  register.save_child(Child { ..register.children[cleo], needs: [], unwanted: [:snowsuit] })
  expect wearers(register).size == 2
  register.set_answer(snowsuit, cleo, :promised)
  expect wearers(register).size == 3
}

test "a second snowsuit goes to the child who has none, but a second sweater needn't" {
  var register = with_rival(oslo)
  register.save_item(Item { ..red_snowsuit(), id: ItemId(2) })
  expect wearers(register).last() == "Dan 2027-11 to 2028-03"
  expect wearers(register, item: ItemId(2)) == ["Bob 2027-11 to 2028-03"]

  register.save_item(Item { ..red_snowsuit(), kind: :sweater })
  register.save_item(Item { ..red_snowsuit(), id: ItemId(2), kind: :sweater })
  expect wearers(register, item: ItemId(2)) == wearers(register)
}

test "a second snowsuit that's promised stays the child's once it has been handed over" {
  var register = small_family()
  spare = ItemId(2)
  register.save_item(Item { ..red_snowsuit(), id: spare })
  register.hand_over(snowsuit, :place(Place { household: oslo, child: ada }), today)
  register.set_answer(spare, ada, :promised)
  expect wearers(register, item: spare) == ["Ada 2027-01 to 2027-03"]
  register.hand_over(spare, :place(Place { household: oslo, child: ada }), today)
  expect wearers(register, item: spare) == ["Ada 2027-01 to 2027-03"]
}

test "one month is worth a turn only where the item already is" {
  var register = small_family()
  expect wearers(register, now: "2027-03").first() == "Ada 2027-03 to 2027-03"
  register.hand_over(snowsuit, :place(Place { household: leeds }), today)
  expect wearers(register, now: "2027-03").first() == "Cleo 2027-05 to 2027-09"

  // He fits size 98 until November 2027, and it's in his house anyway.
  register.remove_child(bob)
  register.remove_child(cleo)
  register.save_child(child(dan, "Dan", "2024-07-15", leeds))
  expect wearers(register, now: "2027-06") == ["Dan 2027-11 to 2027-11"]
}

test "a baby who isn't born yet can be lined up, and something that's gone can't" {
  var register = small_family()
  register.save_child(child(dan, "Bump", "2027-06-15", dunedin))
  register.save_item(Item { ..red_snowsuit(), size: 62 })
  expect wearers(register) == ["Bump 2027-07 to 2027-09"]
  register.hand_over(snowsuit, :worn_out, today)
  expect line_up(register, month("2027-01")).is_empty()
}

// The page's ids are random, so they say nothing of the order.
test "a tie goes to the twin and the item that were entered first, even after a removal" {
  var register = small_family()
  for id in [bob, cleo] { register.remove_child(id) }
  for (id, name) in [(9, "Eve"), (8, "Fay")] {
    register.save_child(child(ChildId(id), name, "2024-01-15", oslo))
    register.save_item(Item { ..red_snowsuit(), id: ItemId(id) })
  }

  register.remove_child(ada)
  register.remove_item(snowsuit)
  expect wearers(register, item: ItemId(9)) == ["Eve 2027-01 to 2027-03"]
  expect wearers(register, item: ItemId(8)) == ["Fay 2027-01 to 2027-03"]
}

// Ann fits size 104 until July, and Ben until August.
test "a need that begins this month where the item is goes before a longer one" {
  children = [ann(), ben()].map(it => needing(1, :top, it))
  (house, turn) = each((leeds, "Ann 2027-01 to 2027-07"), (york, "Ben 2027-01 to 2027-08"))
  top = Item { ..gift(1, "Top", :top, 104, leeds), first_place: Place { household: house } }
  expect wearers(cousins(children, [top])) == [turn]
}

test "a need for a single month is met if it adds to the child's turn, though it's in another house" {
  sister = needing(2, :top, ann(born: "2024-03-01"))
  small = Item { ..gift(2, "Small", :top, 98, leeds), first_place: place_of(sister) }
  register = cousins([sister], [gift(1, "Big", :top, 104, york), small])
  expect wearers(register, item: small.id, now: "2027-06") == ["Ann 2027-06 to 2027-06"]
  expect wearers(register, now: "2027-06") == ["Ann 2027-06 to 2028-04"]
}

// Dan fits size 98 until November, and Ben all that winter.
test "a need for a single month to come waits for the longer turns, even spares" {
  children = [child(dan, "Dan", "2024-07-15", leeds), needing_nothing(ben(born: "2025-04-15"))]
  register = cousins(children, [gift(1, "Snowsuit", :snowsuit, 98, leeds)])
  expect wearers(register, now: "2027-10") == ["Ben 2027-11 to 2028-03"]
  expect wearers(register, now: "2027-11") == ["Dan 2027-11 to 2027-11", "Ben 2028-01 to 2028-03"]
}

// The handover is recorded directly, since the plan has no such line for the page to check off.
test "a check-off's last month doesn't count while the item is promised to that child" {
  top = gift(1, "Top", :top, 104, york)
  var register = cousins([ann(), ben()], [top])
  register.set_answer(top.id, ben().id, :promised)
  register.hand_over(top.id, :place(place_of(ann())), today, until: month("2027-02"))
  expect wearers(register) == ["Ann 2027-01 to 2027-02", "Ben 2027-04 to 2027-08"]
  register.set_answer(top.id, ann().id, :promised)
  expect wearers(register) == ["Ann 2027-01 to 2027-07"]
}
