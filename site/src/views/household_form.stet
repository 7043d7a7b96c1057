import unicode
import ../rules/family { Household, HouseholdId }
import ../rules/seasons { Climate }
import ../state
import ./entries { Problem, problem_note, required_name }
import ./form_dialog { FormDialog, RemoveButton, as_first_shown }

// Edits a household, or adds one if `saved` is none.
pub view HouseholdForm(saved: Household?, on.close) {
  var name: Text = saved?.name else ""
  var climate = saved?.climate else Climate.northern

  live problem = problem_note()
  live when_opened = as_first_shown(saved)

  fn save() {
    id = saved?.id else HouseholdId(state.new_id())
    household = Household { id, name: required_name(@name, "household"), climate: @climate }

    // Every list on the page knows a household by its name alone.
    key = unicode.name_key(household.name)
    if state.register.households.any(
      (other, it) => other != id and unicode.name_key(it.name) == key
    ) {
      fail Problem { message: "There’s already a household with that name." }
    }

    state.change(:save_household(household, @when_opened.record))
    on.close()
  }

  fn remove(id: HouseholdId) {
    state.change(:remove_household(id))
    on.close()
  }

  <FormDialog
    title={if saved is none { "Add a household" } else { "Edit household" }}
    problem={@problem.message}
    on.submit={@problem.attempt(save)}
    on.close={on.close()}
  >
    view buttons() {
      if saved is some(household) {
        <RemoveButton on.click={@problem.attempt(() => remove(household.id))}/>
      }
    }
    <label>"Name" <input autofocus placeholder="Oslo Bergs" value={edit @name}/></label>
    <label>
      "Seasons"
      <select value={edit @climate}>
        for choice in Climate.all {
          <option value={choice.name}>"{choice.label}: {choice.seasons}"</option>
        }
      </select>
    </label>
  </FormDialog>
}
