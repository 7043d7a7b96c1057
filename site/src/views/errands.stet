// What needs doing now, and can't wait for a gathering.
import ../rules/packing { errands_in }
import ../rules/promises { broken_promises }
import ../rules/register { Wish }
import ../state
import ../words
import ./guarded_button { GuardedButton }
import ./move_row { MoveRow }
import ./parts { ItemLabel, explain }

pub view Errands() {
  live moves = errands_in(state.plan)
  live broken = broken_promises(state.plan, state.register)

  <article class="errands card">
    <h3>"To do now"</h3>
    if @moves.is_empty() and @broken.is_empty() {
      <p class="muted">"Nothing has to be sent, returned or given away."</p>
    } else {
      <p class="muted">"No gathering will take care of these in time."</p>
    }
    <ul class="list" tabindex="-1">
      for at, wish in @broken key (wish.item, wish.child) {
        <BrokenPromise wish={wish} position={at}/>
      }
      for at, move in @moves key move.item.id {
        <MoveRow move={move} gathering={none} position={@broken.size + at}>
          "With {state.register.household(move.from).name}, {words.errand(move, state.register)}"
        </MoveRow>
      }
    </ul>
  </article>
}

view BrokenPromise(wish: Wish, position: Int) {
  fn withdraw() { state.change(:withdraw(wish.item, wish.child)) }

  item = state.register.items.get(wish.item) else return
  child = state.register.children.get(wish.child) else return

  <li class="broken">
    <ItemLabel item={item}>
      <span class="warning">"The promise to {child.name} can’t be kept any more."</span>
    </ItemLabel>
    <GuardedButton
      position={position}
      class="small"
      aria-label="Withdraw the promise of {item.name} to {child.name}"
      on.press={withdraw() catch refusal { explain(refusal) }}
    >
      "Withdraw"
    </GuardedButton>
  </li>
}
