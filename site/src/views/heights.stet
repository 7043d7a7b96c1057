// A child's recorded heights, and the form that adds one.
import icons { Icon }
import time { Date }
import widgets/dialog
import widgets/toasts
import ../rules/family { Child }
import ../rules/growth { Height, Millimeters, is_surprising }
import ../state
import ../words
import ./entries { Problem, problem_note }
import ./guarded_button { GuardedButton }

table Unit    | label: Str | millimeters: F64 {
  centimeters | "cm"       | 10.0
  inches      | "inches"   | 25.4
}

// It's kept while the page is open, since cousins tend to be measured one after another.
var unit = Unit.centimeters

fn read_height(amount: F64?, in_unit: Unit, on: Date?) -> Height {
  rounded = ((amount else 0.0) * in_unit.millimeters).round().to_int() else 0
  Height {
    millimeters: Millimeters.of(rounded)
      else fail Problem { message: "Give a height from 20 to 220 cm, or 8 to 86 inches." },
    on: on else fail Problem { message: "Give the date of the measurement." },
  }
}

pub view Heights(child: Child) {
  var amount: F64? = none
  var measured_on: Date? = state.today
  var is_date_picked = false

  live problem = problem_note()

  // A second height for a day replaces the first, so the date is today's unless it was picked for
  // this height.
  task follow_the_date {
    run while not @is_date_picked
    restart on state.today

    @measured_on = state.today
  }

  fn record() {
    @problem.clear()
    id = child.id
    state.check_the_date()
    height = read_height(@amount, @unit, if @is_date_picked { @measured_on } else { state.today })
    if child.born <= height.on <= state.today and is_surprising(child.born, height) {
      question = "Is {child.name} really {words.centimeters(height.millimeters)}?"
      if not await dialog.confirm(
        question,
        detail: "That’s far from the usual height at that age.",
        accept: "Yes, record it",
      ) {
        return
      }
    }

    earlier = copy state.plan
    state.change(:measure(id, height))
    @amount = none
    @is_date_picked = false
    toasts.show(
      match state.plan.changes_since(earlier) {
        0 => "Recorded. The plan is unchanged."
        changed => "Recorded. The plan changed for {changed.with_noun("item", "items")}."
      },
      kind: :success,
    )
  }

  fn forget(on: Date) { state.change(:forget_height(child.id, on)) }

  <article class="card stack">
    <h2>"Heights"</h2>
    <form
      on.input={state.check_the_date()}
      on.submit={await record() catch error { @problem.show(error) }}
    >
      <div class="entry">
        <label>"Height" <input inputmode="decimal" value={edit @amount}/></label>
        <select aria-label="Unit" value={edit @unit}>
          for choice in Unit.all { <option value={choice.name}>{choice.label}</option> }
        </select>
        <label class="day">
          "Measured on"

          // A picker reports nothing if the date that it opened with is chosen, so that has to be
          // today's.
          <input
            type="date"
            value={edit @measured_on}
            on.pointerdown={state.check_the_date()}
            on.input={@is_date_picked = true}
          />
        </label>
        <button class="primary">"Record"</button>
      </div>
      if @problem.message is some(message) { <p class="alert danger" role="alert">{message}</p> }
    </form>
    if child.heights.is_empty() {
      <p class="muted">
        "Until there’s a measurement, the plan assumes the usual height for their age."
      </p>
    }
    <ul class="heights list" tabindex="-1">
      for at, height in child.heights.reversed() key height.on {
        <li>
          <div>
            <span>
              <strong>{words.centimeters(height.millimeters)}</strong>" on {words.date(height.on)}"
            </span>
          </div>
          <GuardedButton
            position={at}
            class="ghost icon small"
            aria-label="Remove the height from {words.date(height.on)}"
            on.press={@problem.attempt(() => forget(height.on))}
          >
            <Icon name={icons.x}/>
          </GuardedButton>
        </li>
      }
    </ul>
  </article>
}
