// Generated families are crowded into a few ages and sizes, so that children compete for things.
import random
import time { Date }
import ./clothes { Item, ItemId, Kind, Place }
import ./family { Child, ChildId, Household, Needed }
import ./growth { Height, Millimeters }
import ./helpers {
  child, days_after, dunedin, leeds, months_after, oslo, party, red_snowsuit, small_family, today,
}
import ./months { month_of }
import ./promises
import ./register { Answer, Register }
import ./seasons { Climate, Season }
import ./sizes { ClothesSize }

pub type Few = Int where 0 <= it <= 2
pub type FewKinds = Int where 0 <= it <= 3  // The last is the raincoat.
pub type Months = Int where 0 <= it <= 30

pub type Step =
  | add_child(household: Few, age: Months)
  | add_item(kind: FewKinds, size: Few, season: Season, owner: Few, due: Months?, is_loan: Bool)
  | measure(child: u8, millimeters: u8)
  | answer(item: u8, child: u8, answer: Answer)
  | hand_over(item: u8, child: u8)
  | gather(months_ahead: Months, absent: Few?)
  | promise(item: u8, child: u8)
  | store(item: u8, household: Few)
  | change_climate(household: Few, climate: Climate)
  | move_child(child: u8, household: Few)
  | turn_down(child: u8, kind: FewKinds)
  | need(child: u8, kind: FewKinds, number: Needed)
  // It has a last month, as a check-off does, but may be for any child and months. So it isn't
  // checked off as on the page, which could refuse it.
  | hand_over_until(item: u8, child: u8, months_to_go: Months)

fn take_step(edit register: Register, step: Step) {
  homes = [oslo, leeds, dunedin]
  (children, items) = (register.children.values(), register.items.keys())
  match step {
    :add_child(household, age) => register.save_child(
      child(
        ChildId(children.size + 1),
        "Child {children.size + 1}",
        "{months_after(today, -10 - age)}",
        homes[household],
      )
    )
    :add_item(kind, size, season, owner, due, is_loan) => register.save_item(Item {
      ..red_snowsuit(),
      id: ItemId(items.size + 1),
      kind: Kind.all[kind],
      size: ClothesSize(92 + size * 6),
      season,
      owner: homes[owner],
      terms: if is_loan {
        :loan(due.map(months => months_after(today, months - 3)))
      } else {
        :gift
      },
    })
    :measure(at, millimeters) => register.measure(
      children[Int(at) % children.size].id,
      Height { on: today, millimeters: 780 + Int(millimeters) },
      today,
    )
    :answer(item, at, answer) => register.set_answer(
      items[Int(item) % items.size],
      children[Int(at) % children.size].id,
      answer,
    )
    :hand_over(item, at) | :hand_over_until(item, at, _) => {
      taker = children[Int(at) % children.size]
      place = Place { household: taker.household, child: taker.id }
      register.hand_over(
        items[Int(item) % items.size],
        :place(place),
        today,
        until: if step is :hand_over_until(_, _, months) {
          some(month_of(today) + months)
        } else {
          none
        },
      ) catch :already_there {}
    }
    :promise(item, at) => promises.promise(
      edit register,
      items[Int(item) % items.size],
      children[Int(at) % children.size].id,
      today,
    ) catch :already_spoken_for {}
    :store(item, household) => register.hand_over(
      items[Int(item) % items.size],
      :place(Place { household: homes[household] }),
      today,
    ) catch :already_there {}
    :change_climate(household, climate) =>
      register.save_household(Household { ..register.household(homes[household]), climate })
    :move_child(at, household) => register.save_child(Child {
      ..children[Int(at) % children.size],
      household: homes[household],
    })
    :turn_down(at, kind) =>
      register.save_child(Child { ..children[Int(at) % children.size], unwanted: [Kind.all[kind]] })
    :need(at, kind, number) => {
      var needy = copy children[Int(at) % children.size]
      if not needy.needs.has(Kind.all[kind]) { needy.needs.push(Kind.all[kind]) }
      needy.numbers[Kind.all[kind]] = number
      register.save_child(needy)
    }
    :gather(months, absent) => register.save_gathering(
      party(
        register.gatherings.size,
        "{months_after(today, months)}",
        homes.filter(home => absent is not some(at) or home != homes[at]),
      )
    )
  }
}

pub fn family_after(steps: [Step]) -> Register {
  var register = small_family()
  for step in steps { take_step(edit register, step) }
  register
}

// Generated steps seldom have several children short of one kind. These do, with twins among them.
pub fn crowded_steps(seed: Int) -> List<Step> {
  var dice = random.new(seed), steps = List<Step>()
  for _ in 0..4 {
    steps.push(:add_child(Few(dice.below(3)), Months(12 + dice.below(6) * 3)))
  }

  for _ in 0..8 {
    (kind, size, owner) = (FewKinds(1 + dice.below(2)), Few(dice.below(2)), Few(dice.below(3)))
    season = if dice.below(2) == 0 { Season.winter } else { Season.all_year }
    steps.push(:add_item(kind, size, season, owner, none, dice.below(6) == 0))
  }

  for _ in 0..9 {
    steps.push(:need(u8(dice.below(7)), FewKinds(1 + dice.below(2)), Needed(1 + dice.below(3))))
  }

  steps.push(:hand_over(u8(dice.below(9)), u8(dice.below(7))))
  for _ in 0..2 {
    steps.push(:hand_over_until(u8(dice.below(9)), u8(dice.below(7)), Months(dice.below(12))))
  }

  steps.push(:promise(u8(dice.below(9)), u8(dice.below(7))))
  steps
}

pub fn first_week_of(child: Child) -> List<Date> {
  List.filled_by(7, at => days_after(child.born, at))
}

// Three babies have just been born, or are due by the spring. The clothes are the smallest.
pub fn family_with_babies(seed: Int) -> Register {
  var dice = random.new(seed), register = small_family()
  homes = [oslo, leeds, dunedin]
  for id in 4..7 {
    born = days_after(today, dice.below(130) - 20)
    baby = child(ChildId(id), "Baby {id}", "{born}", homes[dice.below(3)])
    register.save_child(Child { ..baby, unwanted: [Kind.all[1 + dice.below(4)]] })
    if born <= today {
      height = Height { on: today, millimeters: Millimeters(440 + dice.below(120)) }
      register.measure(baby.id, height, today)
    }
  }

  for id in 2..8 {
    owner = homes[dice.below(3)]
    register.save_item(Item {
      ..red_snowsuit(),
      id: ItemId(id),
      name: "Item {id}",
      kind: Kind.all[dice.below(3)],
      size: ClothesSize(50 + dice.below(5) / 3 * 6),
      season: Season.all[dice.below(4)],
      owner,
      first_place: Place { household: owner },
    })

    register.set_answer(ItemId(id), ChildId(1 + dice.below(6)), :declined)
  }

  register
}

// A few clothes are promised several times over. Heights come in between, so some promises clash.
pub fn family_with_promises(seed: Int) -> Register {
  var dice = random.new(seed), steps = List<Step>()
  for _ in 0..3 {
    steps.push(:add_child(Few(dice.below(2)), Months(8 + dice.below(20))))
  }

  for _ in 0..3 {
    steps.push(:add_item(2, Few(dice.below(2)), :all_year, 2, none, false))
  }

  for _ in 0..24 {
    (item, child) = (u8(1 + dice.below(3)), u8(dice.below(6)))
    steps.push(match dice.below(8) {
      0 | 1 => :measure(child, u8(40 + dice.below(160)))
      2 => :hand_over(item, child)
      3 => :store(item, Few(dice.below(3)))
      else => :promise(item, child)
    })
  }

  family_after(steps)
}
