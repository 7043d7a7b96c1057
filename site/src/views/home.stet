// The first screen: the plan at a glance.
import ../app { Layout }
import ../rules/months { Span }
import ../state
import ./errands { Errands }
import ./gatherings { GatheringCard }
import ./portrait { Portrait }
import ./timeline { Timeline }

const months_shown = 36

view Home() at "/" in Layout {
  var months_ahead = 0

  live shown = Span { first: state.plan.now, last: state.plan.now + months_shown - 1 }

  <title>"Hand-Me-Downs"</title>
  <header>
    <hgroup>
      <h1>"Who has the snowsuit?"</h1>
      <p>"And who will fit it next winter, even if their winter is in July."</p>
    </hgroup>
  </header>
  if state.register.children.is_empty() or state.register.items.is_empty() { <FirstSteps/> }
  if not state.register.children.is_empty() {
    <Portrait shown={@shown} months_ahead={edit @months_ahead}/>
  }
  if not state.register.items.is_empty() {
    <ComingUp/>
    <Timeline shown={@shown} marked={@shown.first + @months_ahead}/>
  }
}

view FirstSteps() {
  <ol class="first-steps card">
    <li class.done={not state.register.households.is_empty()}>
      <a href="/family">"Add the households"</a>", and say when each has its winter."
    </li>
    <li class.done={not state.register.children.is_empty()}>
      <a href="/family">"Add the children"</a>
      ". A date of birth is enough, and a height makes it better."
    </li>
    <li class.done={not state.register.items.is_empty()}>
      <a href="/clothes">"Add the clothes"</a>
      " that are worth passing on, and the page lines up their wearers."
    </li>
  </ol>
}

view ComingUp() {
  <div class="halves">
    <Errands/>
    if gatherings.upcoming.first() is some(next) {
      <GatheringCard gathering={next}/>
    } else {
      <article class="card stack">
        <h3>"No gathering is coming up"</h3>
        <p><a href="/gatherings">"Add one"</a>" to see what each household should bring."</p>
      </article>
    }
  </div>
}
