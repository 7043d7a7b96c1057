import ../rules/changes { check_off_of }
import ../rules/family { GatheringId }
import ../rules/moves { Move }
import ../state
import ../words
import ./guarded_button { GuardedButton }
import ./parts { ItemLabel, announce, explain }

// A line of a packing list or of the errands, with a button to tick it off once the item is free.
pub view MoveRow(move: Move, gathering: GatheringId?, position: Int, children: view()) {
  fn check_off() {
    (item, to) = (copy move.item, move.destination())
    state.change(check_off_of(move, gathering))
    announce(item, to)
  }

  <li class="move">
    <ItemLabel item={move.item}>children()</ItemLabel>
    if state.plan.journey(move.item.id)?.place.household != move.from {
      <small class="muted">"Hasn’t got there yet"</small>
    } else if move.ready <= state.plan.now {
      // The item's next trip may take this one's place.
      <GuardedButton
        key={(move.from, move.to())}
        position={position}
        class="small screen-only"
        aria-label="Check off {move.item.name}"
        on.press={check_off() catch refusal { explain(refusal) }}
      >
        "Check off"
      </GuardedButton>
    } else {
      <small class="muted">"In use until {words.month(move.ready - 1)}"</small>
    }
  </li>
}
