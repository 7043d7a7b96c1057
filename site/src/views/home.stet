// The first screen: the plan at a glance.
import ../app { Layout }
import ../rules/months { Span }
import ../state
import ./errands { Errands }
import ./gatherings { GatheringCard }
import ./portrait { Portrait }
import ./timeline { Timeline }

const months_shown = 36

view Home() at "/" in Layout {
  var months_ahead = 0

  live shown = Span { first: state.plan.now, last: state.plan.now + months_shown - 1 }

  <title>"Hand-Me-Downs"</title>
  <header>
    <hgroup>
      <h1>"Who has the snowsuit?"</h1>
      <p>"And who will fit it next winter, even if their winter is in July."</p>
    </hgroup>
  </header>
  <Portrait shown={@shown} months_ahead={edit @months_ahead}/>
  <div class="halves">
    <Errands/>
    if gatherings.upcoming.first() is some(next) {
      <GatheringCard gathering={next}/>
    } else {
      <article class="card stack">
        <h3>"No gathering is coming up"</h3>
        <p><a href="/gatherings">"Add one"</a>" to see what each household should bring."</p>
      </article>
    }
  </div>
  <Timeline shown={@shown} marked={@shown.first + @months_ahead}/>
}
