// What a household could give away, as a list to go through in front of the cupboard.
import widgets/toasts
import ../app { Layout }
import ../rules/clear_out { Years, surplus_in }
import ../rules/clothes { ItemId }
import ../rules/family { HouseholdId }
import ../state
import ../words
import ./garment { Garment }
import ./guarded_button { GuardedButton }
import ./parts { explain, households }
import ./pickers { HouseholdField }

// It's a screen and not a dialog, so that Undo is within reach.
view ClearOut() at "/clothes/clear-out" in Layout {
  <title>"Clear out · Hand-Me-Downs"</title>
  <header>
    <hgroup>
      <h1>"Clear out"</h1>
      <p>
        "Nobody has a turn in these in the time that you choose. Untick what you’d rather keep."
      </p>
    </hgroup>
  </header>
  if households().first() is some(first) {
    <Cupboard first={first.id}/>
  } else {
    <p class="empty">"Nothing to clear out."</p>
  }
}

view Cupboard(first: HouseholdId) {
  var household = first
  var years: Years = 2

  // Undo or another tab may remove the household.
  task stay_in_the_family {
    run while not state.register.households.has(@household)

    @household = first
  }

  <div class="cupboard stack">
    <div class="pair">
      <HouseholdField label="Household" chosen={edit @household}/>
      <label>
        "Look ahead"
        <select value={edit @years}>
          for choice in 1..=3 {
            <option value="{choice}">{choice.with_noun("year", "years")}</option>
          }
        </select>
      </label>
    </div>
    <TickList key={(@household, @years)} household={@household} years={@years}/>
  </div>
}

view TickList(household: HouseholdId, years: Years) {
  var unticked = Set<ItemId>()

  live lines = surplus_in(household, years, state.plan, state.register)
  live ticked = @lines.map(line => line.item.id).filter(id => not @unticked.has(id))

  fn give_away() {
    items = copy @ticked
    state.change(:clear_out(items, household, years))
    toasts.show("Gave away {items.size.with_noun("item", "items")}.", kind: :success)
  }

  if @lines.is_empty() {
    <p class="empty">"Nothing to clear out."</p>
  } else {
    <ul class="surplus">
      for line in @lines key line.item.id {
        item = line.item
        <li>
          <label>
            <input
              type="checkbox"
              checked={not @unticked.has(item.id)}
              on.change={
                if checked {
                  _ = @unticked.swap_remove(item.id)
                } else {
                  _ = @unticked.add(item.id)
                }
              }
            />
            <Garment kind={item.kind} color={item.color}/>
            <span>
              <strong>{item.name}</strong>
              <small>"Size {item.size} · {words.next_turn(line.next)}"</small>
            </span>
          </label>
        </li>
      }
    </ul>
    <div class="give spread">
      <span class="muted" role="status">"{@ticked.size} of {@lines.size} ticked"</span>
      // The key makes the page drop the rest of a double tap, if its first half changed the list.
      <GuardedButton
        key={@ticked}
        class="primary"
        disabled={@ticked.is_empty()}
        on.press={give_away() catch refusal { explain(refusal) }}
      >
        "Give these away"
      </GuardedButton>
    </div>
  }
}
