// The households and their children.
import icons { Icon }
import ../app { Layout }
import ../rules/family { Household }
import ../rules/lacks { size_in }
import ../rules/route { Wearer }
import ../state
import ../words
import ./child_form { ChildForm }
import ./household_form { HouseholdForm }
import ./parts { KidName, households }

view Family() at "/family" in Layout {
  var is_adding = false

  <title>"Family · Hand-Me-Downs"</title>
  <header>
    <hgroup>
      <h1>"Family"</h1>
      <p>"Everyone who wears or lends. Choose a child to record their height."</p>
    </hgroup>
    <button class="primary" on.click={@is_adding = true}>
      <Icon name={icons.plus}/>"Add a household"
    </button>
  </header>
  if state.register.households.is_empty() {
    <p class="empty">"Begin with your own household, and then add the cousins’."</p>
  }
  <div class="cards">
    for household in households() { <HouseholdCard household={household}/> }
  </div>
  if @is_adding {
    <HouseholdForm key="new" saved={none} on.close={@is_adding = false}/>
  }
}

view HouseholdCard(household: Household) {
  var is_editing = false
  var is_adding_child = false

  live children = state.plan.wearers.filter(wearer => wearer.household == household.id)
  live owned = state.plan.journeys.count(journey => journey.route.item.owner == household.id)
  live held = state.plan.journeys.count(journey => journey.place.household == household.id)

  <article class="household card stack">
    <div class="spread">
      <hgroup>
        <h2>{household.name}</h2>
        <p>{household.climate.seasons}</p>
      </hgroup>
      <button class="ghost icon" aria-label="Edit {household.name}" on.click={@is_editing = true}>
        <Icon name={icons.pencil}/>
      </button>
    </div>
    if @children.is_empty() {
      <p class="muted">"No children here, but it can still lend and store things."</p>
    } else {
      <ul class="list">
        for wearer in @children { <ChildRow wearer={wearer}/> }
      </ul>
    }
    <div class="spread">
      <small class="tally muted">"Owns {@owned} · has {@held}"</small>
      <button
        class="small"
        aria-label="Add a child to {household.name}"
        on.click={@is_adding_child = true}
      >
        <Icon name={icons.plus}/>"Add a child"
      </button>
    </div>
    if @is_editing {
      <HouseholdForm saved={household} on.close={@is_editing = false}/>
    }
    if @is_adding_child {
      <ChildForm key="new" saved={none} home={household.id} on.close={@is_adding_child = false}/>
    }
  </article>
}

view ChildRow(wearer: Wearer) {
  <li>
    <div>
      <span>
        <KidName wearer={wearer}/>" {words.age(wearer.growth.first_month(), state.plan.now)}"
      </span>
      <small>
        if wearer.growth.latest is some(height) {
          "{words.centimeters(height.millimeters)} on {words.date(height.on)}"
        } else {
          "Not measured yet"
        }
      </small>
    </div>
    if size_in(wearer, state.plan.now) is some(size) { <span class="badge">"Size {size}"</span> }
  </li>
}
