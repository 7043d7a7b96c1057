// Every item's line of wearers, on one calendar.
import icons { Icon }
import text_search
import ../rules/months { Month, Span }
import ../rules/plan { Journey }
import ../state
import ../words
import ./parts { ItemLabel, kid_color }
import ./track { Bar, Ruler, Track }

pub view Timeline(shown: Span, marked: Month) {
  var search = ""

  live journeys = state.plan.journeys
    .filter(
      it => text_search.contains("{it.route.item.name} {it.route.item.kind.label}", @search.trim())
    )
    .sorted_by(it => (Int(it.route.item.kind), it.route.item.size))

  <section>
    <header>
      <hgroup>
        <h2>"Who gets it next"</h2>
        <p>"Each bar is a turn, when the size and the season are both right."</p>
      </hgroup>
      <input
        type="search"
        aria-label="Who has the…"
        placeholder="Who has the…"
        value={edit @search}
      />
    </header>
    if state.plan.journeys.is_empty() {
      <p class="empty">"There are no clothes to pass on yet."</p>
    } else if @journeys.is_empty() {
      <p class="empty">"Nobody has anything called “{@search.trim()}”."</p>
    } else {
      <div class="timeline card">
        <div class="line heading"><span></span><Ruler shown={shown}/></div>
        for journey in @journeys key journey.route.item.id {
          <Line journey={journey} shown={shown} marked={marked}/>
        }
      </div>
    }
  </section>
}

view Line(journey: Journey, shown: Span, marked: Month) {
  item = journey.route.item

  <div class="line">
    <ItemLabel item={item}>
      "{item.size} · with {state.register.describe(:place(journey.place))}"
    </ItemLabel>
    <Track shown={shown}>
      <Bar class="marked" months={Span { first: marked, last: marked }} shown={shown}/>
      for turn in journey.route.turns key turn.months.first {
        tip = "{turn.wearer.name}, {words.span(turn.months)}"
        <Bar
          class="turn"
          months={turn.months}
          shown={shown}
          data-kid="{kid_color(turn.wearer.id)}"
          role="img"
          aria-label={tip}
          data-tip={tip}
        >
          if state.register.answer(item.id, turn.wearer.id) is some(:promised) {
            <Icon name={icons.pin}/>
          }
          <span class="name">{turn.wearer.name}</span>
        </Bar>
      }
    </Track>
    <small class="after muted">{afterward(journey, shown.last)}</small>
  </div>
}

// What becomes of an item beyond the end of the calendar.
fn afterward(journey: Journey, last_shown: Month) -> Text {
  if journey.route.turns.first_where(turn => turn.months.first > last_shown) is some(next) {
    return "{next.wearer.name} in {months.year_of(next.months.first)}"
  }

  words.fate(journey)
}
