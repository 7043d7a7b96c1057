// The first screen: the plan at a glance.
import ../app { Layout }
import ../rules/months { Span }
import ../state
import ./timeline { Timeline }

const months_shown = 36

view Home() at "/" in Layout {
  live shown = Span { first: state.plan.now, last: state.plan.now + months_shown - 1 }

  <title>"Hand-Me-Downs"</title>
  <header>
    <hgroup>
      <h1>"Who has the snowsuit?"</h1>
      <p>"And who will fit it next winter, even if their winter is in July."</p>
    </hgroup>
  </header>
  <Timeline shown={@shown}/>
}
