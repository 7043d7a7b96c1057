import router
import time { Date }
import widgets/toasts
import ../rules/clothes { Kind, usual_needs }
import ../rules/family { Child, ChildId, HouseholdId, Needed, most_needed }
import ../rules/growth { Growth }
import ../rules/months { month_of }
import ../state
import ./entries { Problem, problem_note, required_name, whole_number }
import ./form_dialog { FormDialog, RemoveButton, as_first_shown }
import ./garment { Garment }
import ./pickers { HouseholdField }

const months_of_pregnancy = 10

table Interest | label: Str {
  needed       | "Needs"
  welcome      | "Welcome"
  unwanted     | "No thanks"
}

fn interest_in(kind: Kind, saved: Child?) -> Interest {
  child = saved else return if usual_needs.has(kind) { :needed } else { :welcome }
  if child.needs.has(kind) {
    :needed
  } else if child.unwanted.has(kind) {
    :unwanted
  } else {
    :welcome
  }
}

fn needed_from(typed: Str) -> Needed? { Needed.of(try whole_number(typed)) }

fn checked_birth(typed: Date?, today: Date) -> Date {
  born = typed else fail Problem { message: "Give a date of birth, or a due date." }
  if month_of(born) > month_of(today) + months_of_pregnancy {
    fail Problem { message: "That date is too far off to be a due date." }
  }

  born
}

// Edits a child, or adds one to `home` if `saved` is none.
pub view ChildForm(saved: Child?, home: HouseholdId, on.close) {
  var name: Text = saved?.name else ""
  var born: Date? = saved?.born
  var household = home
  var interests = Kind.all.map(kind => interest_in(kind, saved))
  var numbers: List<Text> = Kind.all.map(kind => "{saved?.numbers.get(kind) else 1}")

  live problem = problem_note()
  live when_opened = as_first_shown(saved)

  fn kinds(interest: Interest) -> List<Kind> {
    Kind.all.filter(kind => @interests[Int(kind)] == interest)
  }

  fn numbers_above_one() -> Map<Kind, Needed> {
    var above_one = Map<Kind, Needed>()
    for kind in kinds(:needed) {
      number = needed_from(@numbers[Int(kind)])
        else fail Problem { message: "{kind.label}: give a whole number from 1 to {most_needed}." }
      if number > 1 { above_one[kind] = number }
    }

    above_one
  }

  fn save() {
    child = Child {
      id: saved?.id else ChildId(state.new_id()),
      name: required_name(@name, "child"),
      born: checked_birth(@born, state.today),
      household: @household,
      needs: kinds(:needed),
      numbers: numbers_above_one(),
      unwanted: kinds(:unwanted),
    }

    if saved is none and Growth { born: child.born }.last_month() < state.plan.now {
      fail Problem { message: "The plan is for children under 18. Is the year right?" }
    }

    state.change(:save_child(child, @when_opened.record))
    on.close()
  }

  fn remove(child: Child) {
    state.change(:remove_child(child.id))
    toasts.show("Removed {child.name}.")
    router.replace("/family")
  }

  <FormDialog
    title={if saved is none { "Add a child" } else { "Edit child" }}
    problem={@problem.message}
    on.submit={@problem.attempt(save)}
    on.close={on.close()}
  >
    view buttons() {
      if saved is some(child) {
        <RemoveButton on.click={@problem.attempt(() => remove(child))}/>
      }
    }
    <label>"Name" <input autofocus value={edit @name}/></label>
    <div class="pair">
      <label>"Born or due" <input type="date" value={edit @born}/></label>
      <HouseholdField label="Lives with" chosen={edit @household}/>
    </div>
    <fieldset>
      <legend>"What to pass on"</legend>
      <small class="muted">
        "What they need comes before anyone’s spares, and is listed as lacking while they have too few."
      </small>
      <div class="interests">
        for kind in Kind.all {
          <div class="interest">
            <label>
              <Garment kind={kind} color={:cream}/>
              {kind.label}
              <select value={edit @interests[Int(kind)]}>
                for choice in Interest.all { <option value={choice.name}>{choice.label}</option> }
              </select>
            </label>
            if @interests[Int(kind)] is :needed {
              <input
                inputmode="numeric"
                aria-label="{kind.label}: number needed"
                value={edit @numbers[Int(kind)]}
              />
            }
          </div>
        }
      </div>
    </fieldset>
  </FormDialog>
}
