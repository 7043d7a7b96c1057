import router
import time { Date }
import widgets/toasts
import ../rules/family { Gathering, GatheringId, HouseholdId }
import ../state
import ./entries { Problem, problem_note, required_name }
import ./form_dialog { FormDialog, RemoveButton, as_first_shown }
import ./parts { households }

// Edits a gathering, or adds one if `saved` is none.
pub view GatheringForm(saved: Gathering?, on.close) {
  var name: Text = saved?.name else ""
  var day: Date? = saved?.on
  var guests: List<HouseholdId> = saved?.guests else households().map(household => household.id)

  live problem = problem_note()
  live when_opened = as_first_shown(saved)

  fn invite(id: HouseholdId, is_coming: Bool) {
    @guests.retain(guest => guest != id)
    if is_coming { @guests.push(id) }
  }

  fn save() {
    gathering = Gathering {
      id: saved?.id else GatheringId(state.new_id()),
      name: required_name(@name, "gathering"),
      on: @day else fail Problem { message: "Give the gathering a date." },
      guests: households().map(household => household.id).filter(id => @guests.has(id)),
    }

    if gathering.on < state.today and gathering.on != saved?.on {
      fail Problem { message: "That date has passed." }
    }

    if gathering.guests.size < 2 {
      fail Problem { message: "It takes two households to hand something over." }
    }

    state.change(:save_gathering(gathering, @when_opened.record))
    on.close()
    if saved is none { router.push("/gatherings/{Int(gathering.id)}") }
  }

  fn remove(gathering: Gathering) {
    state.change(:remove_gathering(gathering.id))
    toasts.show("Removed {gathering.name}.")
    router.replace("/gatherings")
  }

  <FormDialog
    title={if saved is none { "Add a gathering" } else { "Edit gathering" }}
    problem={@problem.message}
    on.submit={@problem.attempt(save)}
    on.close={on.close()}
  >
    view buttons() {
      if saved is some(gathering) {
        <RemoveButton on.click={@problem.attempt(() => remove(gathering))}/>
      }
    }
    <div class="pair">
      <label>"Name" <input autofocus placeholder="Lunch at Granny’s" value={edit @name}/></label>
      <label>"Date" <input type="date" value={edit @day}/></label>
    </div>
    <fieldset>
      <legend>"Who’s coming"</legend>
      for household in households() {
        <label>
          <input
            type="checkbox"
            checked={@guests.has(household.id)}
            on.change={invite(household.id, checked)}
          />
          {household.name}
        </label>
      }
    </fieldset>
  </FormDialog>
}
