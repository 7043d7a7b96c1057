// Checking off a line of a bag, or an errand. Unlike a handover that's recorded by hand, it has a
// last month, leaves the bags' other lines as they are, and can't cost anyone a promised month.
import time { Date }
import ./checklists { left_after }
import ./clothes { ItemId }
import ./family { GatheringId }
import ./handovers { Destination }
import ./months { Month }
import ./promises { loses_no_promised_month }
import ./register { Refusal, Register }

// `gathering` is none for an errand, and `until` is the last month of the turn that it's for.
pub fn check_off(
  edit register: Register,
  item: ItemId,
  to: Destination,
  gathering: GatheringId?,
  until: Month?,
  today: Date,
) {
  var trial = copy register
  trial.hand_over(item, to, today, gathering: gathering, until: until)

  // Anything but a line of a gathering that's under way redraws the bags, as other edits do.
  if gathering is some(at) and left_after(item, to, at, register, today) is some(lists) {
    trial.hold_lists(lists)
  } else {
    trial.revise_lists(today)
  }

  // The line may have been drawn before another tab's promise, or before midnight.
  if not loses_no_promised_month(register, trial, item, today) { fail Refusal.promised_away }
  register = trial
}
