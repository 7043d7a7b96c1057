// The frame that the forms share.
import icons { Icon }
import unicode
import widgets/dialog
import ../rules/clothes { Place }
import ../rules/family { HouseholdId }
import ../state
import ./parts { households }

// A click outside doesn't close it, since that would lose what has been typed.
pub view FormDialog(
  title: Str,
  problem: Text?,
  on.submit,
  on.close,
  children: view(),
  buttons: view(),
  submit_label: Str = "Save",
) {
  // On a phone, Enter may send a form whose end is out of sight.
  fn submit() {
    on.submit()
    Window.scroll_into_view("form-problem")
  }

  <dialog.AlertDialog class="form-dialog" role="dialog" aria-label={title} on.close={on.close()}>
    <form on.submit={submit()}>
      <h2>{title}</h2>
      children()
      if problem is some(message) {
        <p id="form-problem" class="alert danger" role="alert">{message}</p>
      }
      <footer>
        buttons()
        <button type="button" on.click={on.close()}>"Cancel"</button>
        <button class="primary">{submit_label}</button>
      </footer>
    </form>
  </dialog.AlertDialog>
}

pub view RemoveButton(on.click) {
  <button type="button" class="ghost remove" on.click={on.click()}>
    <Icon name={icons.trash_2}/>"Remove"
  </button>
}

pub view HouseholdField(label: Str, edit chosen: HouseholdId) {
  <label>
    {label}
    <select value={Int(@chosen)} on.change={@chosen = HouseholdId(value)}>
      for household in households() {
        <option value="{Int(household.id)}">{household.name}</option>
      }
    </select>
  </label>
}

// Picks a household, or one of its children. `blank` is what the choice of neither is called.
pub view PlaceField(label: Str, blank: Str, edit chosen: Place?) {
  live places = households().flat_map(household => {
    children = state.plan.wearers.filter(wearer => wearer.household == household.id)
    [Place { household: household.id }]
      + children.map(it => Place { household: household.id, child: it.id })
  })

  <label>
    {label}
    <select
      value={@chosen.map(place => option_for(place)) else ""}
      on.change={@chosen = @places.first_where(place => option_for(place) == value)}
    >
      <option value="">{blank}</option>
      for place in @places key option_for(place) {
        <option value={option_for(place)}>{state.register.describe(:place(place))}</option>
      }
    </select>
  </label>
}

fn option_for(place: Place) -> Text {
  if place.child is some(child) { "child {Int(child)}" } else { "household {Int(place.household)}" }
}

// What's wrong with a form, in words for the person who's filling it in.
pub data Problem { message: Text }

pub Problem is Shown {
  fn text(self) -> Text { @message }
}

pub fn required_name(typed: Str, whose: Str) -> Text {
  name = unicode.trim(typed)
  if name.is_empty() { fail Problem { message: "Give the {whose} a name." } }
  name
}

// Reads a whole number in any language's digits. Its field is tied to text, since one that's tied
// to a number stops the form with only "This isn't valid."
pub fn whole_number(typed: Str) -> Int? {
  var plain = ""
  for char in unicode.trim(typed).chars { plain.add("{try unicode.digit_value(char)}") }
  plain.to_int()
}

expect whole_number(" 12 ") == 12 and whole_number("١٢") == 12
expect whole_number(each("", "1.5", "1 2", "-1", "ten", "9".repeat(30))) is none
