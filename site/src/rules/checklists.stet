// From a gathering's day its bags are packed, so its lines are held as they are and the plan works
// around them. They're drawn up from the plan on that day, and again on the day of any edit other
// than checking one off. They only have to be saved at a check-off, since until then the register
// is the one that they were drawn from.
import time { Date }
import ./clothes { ItemId, Place }
import ./family { Gathering, GatheringId }
import ./handovers { Destination }
import ./months { Span }
import ./moves { Move }
import ./packing { carried_at }
import ./plan { Plan, plan_around }
import ./register { Register }

// `months` are those of the turn that it's for. A loan that's only going home has none.
pub data Line { item: ItemId, to: Place, months: Span? }

// The lines of a gathering's bags that are still to be checked off.
pub data Checklist { drawn_on: Date, lines: List<Line> }

pub type Checklists = Map<GatheringId, Checklist>

// Returns none for something that leaves the family, which is in no bag.
pub fn line_for(move: Move) -> Line? {
  months = if move.purpose is :wear(turn) { some(turn.months) } else { none }
  Line { item: move.item.id, to: try move.destination().as_place(), months }
}

fn under_way(register: Register, today: Date) -> List<Gathering> {
  register.gatherings.values().filter(gathering => gathering.is_under_way(today))
}

pub spec fn are_drawn_by(lists: Checklists, today: Date) -> Bool {
  every _, list in lists { list.drawn_on <= today }
}

pub fn still_open(lists: Checklists, register: Register, today: Date) -> Checklists {
  claim are_drawn_by(result, today)

  var open = copy lists
  open.retain((id, list) => {
    register.gatherings.get(id) is some(it) and it.is_under_way(today) and list.drawn_on <= today
  })

  open
}

// The day on which an item's line was drawn up, if it has one.
pub fn packed_on(item: ItemId, lists: Checklists) -> Date? {
  for _, list in lists {
    if list.lines.any(line => line.item == item) { return list.drawn_on }
  }

  none
}

// Returns the lists that were saved, or drawn up before today. Those that are drawn up today are
// just what today's plan says.
pub fn held_on(register: Register, today: Date) -> Checklists {
  // One gathering's lists may have been drawn up around another's, which has closed since.
  var days = List<Date>()
  while last_drawn_before(days.last() else today, register) is some(day) { days.push(day) }

  var held = copy register.checklists
  for day in days.reversed() {
    held = checklists_in(plan_around(held, register, day), register, day)
  }

  held
}

fn last_drawn_before(today: Date, register: Register) -> Date? {
  under_way(register, today)
    .filter(gathering => not register.checklists.has(gathering.id))
    .map(gathering => max(gathering.on, register.revised_on else gathering.on))
    .filter(day => day < today)
    .max()
}

fn checklists_in(plan: Plan, register: Register, today: Date) -> Checklists {
  Map.of(under_way(register, today), gathering => {
    drawn_on = plan.held.get(gathering.id)?.drawn_on else today
    lines = carried_at(gathering, plan).filter_map(move => line_for(move))
    (gathering.id, Checklist { drawn_on, lines })
  })
}

// Returns what's left of the lists once this handover has been checked off, or none if it isn't a
// line of a gathering that's under way.
pub fn left_after(
  item: ItemId,
  to: Destination,
  at: GatheringId,
  register: Register,
  today: Date,
) -> Checklists? {
  gathering = try register.gatherings.get(at)
  if not gathering.is_under_way(today) { return none }

  // It only takes a plan to find the lines that are drawn up today.
  var lists = still_open(held_on(register, today), register, today)
  if lists.size < under_way(register, today).size {
    lists = checklists_in(plan_around(lists, register, today), register, today)
  }

  edit list = lists[at]
  _ = list.lines.remove(
    try list.lines.find_where(line => line.item == item and to == :place(line.to))
  )
  lists
}
