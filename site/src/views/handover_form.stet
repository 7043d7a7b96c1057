import ../rules/clothes { Item, Place }
import ../rules/handovers { Destination }
import ../state
import ./entries { Problem, problem_note }
import ./form_dialog { FormDialog }
import ./parts { announce }
import ./pickers { PlaceField }

type Outcome = passed_on | given_away | worn_out

pub view HandoverForm(item: Item, suggested: Place?, on.close) {
  var outcome = Outcome.passed_on
  var place: Place? = suggested

  live problem = problem_note()

  fn save() {
    to: Destination = match @outcome {
      :passed_on => :place(@place else fail Problem { message: "Choose who has it now." })
      :given_away => :given_away
      :worn_out => :worn_out
    }

    state.change(:hand_over(item.id, to))
    announce(item, to)
    on.close()
  }

  <FormDialog
    title="Record a handover"
    submit_label="Record"
    problem={@problem.message}
    on.submit={@problem.attempt(save)}
    on.close={on.close()}
  >
    <label>
      "What happened"
      <select value={edit @outcome}>
        <option value="passed_on">"It went to someone in the family"</option>
        if not item.is_wanted_back() { <option value="given_away">"It was given away"</option> }
        <option value="worn_out">"It wore out, or was lost"</option>
      </select>
    </label>
    if @outcome is :passed_on {
      <PlaceField label="Who has it now" blank="Choose…" chosen={edit @place}/>
    }
  </FormDialog>
}
