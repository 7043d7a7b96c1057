// Selects for a household or a child, in a form or on a screen.
import ../rules/clothes { Place }
import ../rules/family { HouseholdId }
import ../state
import ./parts { households }

pub view HouseholdField(label: Str, edit chosen: HouseholdId) {
  <label>
    {label}
    <select value={Int(@chosen)} on.change={@chosen = HouseholdId(value)}>
      for household in households() {
        <option value="{Int(household.id)}">{household.name}</option>
      }
    </select>
  </label>
}

// Picks a household, or one of its children. `blank` is what the choice of neither is called.
pub view PlaceField(label: Str, blank: Str, edit chosen: Place?) {
  live places = households().flat_map(household => {
    children = state.plan.wearers.filter(wearer => wearer.household == household.id)
    [Place { household: household.id }]
      + children.map(it => Place { household: household.id, child: it.id })
  })

  <label>
    {label}
    <select
      value={@chosen.map(place => option_for(place)) else ""}
      on.change={@chosen = @places.first_where(place => option_for(place) == value)}
    >
      <option value="">{blank}</option>
      for place in @places key option_for(place) {
        <option value={option_for(place)}>{state.register.describe(:place(place))}</option>
      }
    </select>
  </label>
}

fn option_for(place: Place) -> Text {
  if place.child is some(child) { "child {Int(child)}" } else { "household {Int(place.household)}" }
}
