// What really happened to an item, as opposed to what the plan proposes.
import time { Date }
import ./clothes { ItemId, Place }
import ./family { GatheringId }
import ./months { Month }

pub type Destination = place(Place) | given_away | worn_out

// The names are those of the day, so that a later renaming or removal doesn't rewrite the record.
pub data Handover {
  on: Date,
  item: ItemId,
  to: Destination,
  gathering: GatheringId?,
  // The last month of the child's turn, if a line or an errand was checked off.
  until: Month? = none,
  item_name: Text,
  from_name: Text,
  to_name: Text,
}

pub fn Destination.as_place(self) -> Place? {
  if self is :place(place) { place } else { none }
}
