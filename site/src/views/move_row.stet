import icons { Icon }
import ../rules/family { GatheringId }
import ../rules/moves { Move }
import ../state
import ../words
import ./handover_form { record }
import ./parts { ItemLabel }

// A line of a packing list or of the errands, with a button to tick it off once the item is free.
pub view MoveRow(move: Move, gathering: GatheringId?, children: view()) {
  <li class="move">
    <ItemLabel item={move.item}>children()</ItemLabel>
    if move.ready <= state.plan.now {
      <button
        class="small screen-only"
        aria-label="Done: {move.item.name}"
        on.click={record(move.item, move.destination(), gathering: gathering)}
      >
        <Icon name={icons.check}/>"Done"
      </button>
    } else {
      <small class="muted">"In use until {words.month(move.ready - 1)}"</small>
    }
  </li>
}
