// Shows why the plan is as it is, by laying each child's size over their seasons, and lets the
// family overrule it.
import icons { Icon }
import ../rules/changes { Change }
import ../rules/clothes { Item }
import ../rules/months { Span, runs_where }
import ../rules/register { Answer }
import ../rules/route { Route, Wearer }
import ../state
import ../words
import ./parts { KidName, explain, kid_color }
import ./track { Bar, Ruler, Track }

const least_months_shown = 24

data Fit { wearer: Wearer, months: Span }

fn span_of_all(fits: [Fit]) -> Span? {
  first = try fits.map(fit => fit.months.first).min()
  last = try fits.map(fit => fit.months.last).max()
  Span { first, last: max(last, first + least_months_shown - 1) }
}

pub view FitChart(route: Route) {
  live fits = state.plan.wearers.filter_map(wearer => {
    some(Fit { wearer, months: try wearer.months_in_size(route.item.size, state.plan.now) })
  })

  <section>
    <h2>"Who fits it, and when"</h2>
    if span_of_all(@fits) is some(shown) {
      <div class="card chart">
        <div class="fit heading"><span></span><Ruler shown={shown}/></div>
        for fit in @fits key fit.wearer.id { <FitRow route={route} fit={fit} shown={shown}/> }
        <p class="legend muted">
          <span><i class="sized"></i>"Right size"</span>
          <span><i class="seasonal"></i>"Right size and season"</span>
          <span><i class="granted"></i>"Their turn"</span>
        </p>
      </div>
    } else {
      <p class="empty">"No child in the family will fit it."</p>
    }
  </section>
}

view FitRow(route: Route, fit: Fit, shown: Span) {
  (item, wearer) = (route.item, fit.wearer)
  in_season =
    runs_where(fit.months.first, fit.months.last, month => item.is_in_season(wearer.climate, month))
  turns = route.turns.filter(turn => turn.wearer.id == wearer.id)
  can_wear = not wearer.months_to_wear(item, fit.months).is_empty()

  <div class="fit" data-kid="{kid_color(wearer.id)}">
    <div class="who">
      <span><KidName wearer={wearer}/></span>
      <small class="muted">
        "Fits {words.span(fit.months)}"
        if in_season.is_empty() {
          ", never in season"
        } else if not can_wear {
          ", but it’s due back"
        } else if not state.register.would_take(wearer.id, item) {
          ", but doesn’t want it"
        }
      </small>
    </div>
    <Track shown={shown}>
      <Bar class="sized" months={fit.months} shown={shown}/>
      for months in in_season key months.first {
        <Bar class="seasonal" months={months} shown={shown}/>
      }
      for turn in turns key turn.months.first {
        <Bar class="granted" months={turn.months} shown={shown} data-tip={words.span(turn.months)}/>
      }
    </Track>
    <Answers item={item} wearer={wearer} can_wear={can_wear}/>
  </div>
}

view Answers(item: Item, wearer: Wearer, can_wear: Bool) {
  live given = state.register.answer(item.id, wearer.id)

  // Pressing a button a second time takes the answer back.
  fn toggle(answer: Answer) {
    change: Change = if @given == answer {
      :withdraw(item.id, wearer.id)
    } else if answer is :promised {
      :promise(item.id, wearer.id)
    } else {
      :decline(item.id, wearer.id)
    }

    state.change(change) catch refusal { explain(refusal) }
  }

  <div class="answers row">
    <button
      class="small"
      aria-label="Promise it to {wearer.name}"
      aria-pressed={@given is some(:promised)}
      disabled={not can_wear and @given is not some(:promised)}
      on.click={toggle(:promised)}
    >
      <Icon name={icons.pin}/>
      if @given is some(:promised) { "Promised" } else { "Promise" }
    </button>
    <button
      class="small"
      aria-label="Skip {wearer.name}"
      aria-pressed={@given is some(:declined)}
      on.click={toggle(:declined)}
    >
      <Icon name={icons.ban}/>"Skip"
    </button>
  </div>
}
