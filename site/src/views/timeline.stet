// Every item's line of wearers, on one calendar.
import icons { Icon }
import text_search
import ../rules/months { Month, Span }
import ../rules/plan { Journey }
import ../rules/route { Turn }
import ../state
import ../words
import ./parts { ItemLabel, kid_color }
import ./track { Bar, Ruler, Track }

pub view Timeline(shown: Span, marked: Month) {
  var search = ""

  live journeys = state.plan.journeys
    .filter(
      it => text_search.contains("{it.route.item.name} {it.route.item.kind.label}", @search.trim())
    )
    .sorted_by(it => (Int(it.route.item.kind), it.route.item.size))

  <section>
    <header>
      <hgroup>
        <h2>"Who gets it next"</h2>
        <p>"Each bar is a turn, when the size and the season are both right."</p>
      </hgroup>
      <input
        type="search"
        aria-label="Who has the…"
        placeholder="Who has the…"
        value={edit @search}
      />
    </header>
    if state.plan.journeys.is_empty() {
      <p class="empty">"There are no clothes to pass on yet."</p>
    } else if @journeys.is_empty() {
      <p class="empty">"Nobody has anything called “{@search.trim()}”."</p>
    } else {
      <div class="timeline card">
        <div class="line heading"><span></span><Ruler shown={shown}/></div>
        for journey in @journeys key journey.route.item.id {
          <Line journey={journey} shown={shown} marked={marked}/>
        }
      </div>
    }
  </section>
}

// On which screens a bar has room for its child's name.
type Room = always | if_wide | nowhere

// A turn with the part of it that's on the calendar, and the room that its name takes.
data Drawn { turn: Turn, months: Span, is_promised: Bool, letters: Int }

fn drawn(turn: Turn, journey: Journey, shown: Span) -> Drawn? {
  (first, last) = (max(turn.months.first, shown.first), min(turn.months.last, shown.last))
  if first > last { return none }
  is_promised = state.register.answer(journey.route.item.id, turn.wearer.id) is some(:promised)
  letters = turn.wearer.name.size + if is_promised { 2 } else { 0 }
  Drawn { turn, months: Span { first, last }, is_promised, letters }
}

// A month has room for about one letter on a phone, and two on a wide screen.
fn Drawn.room(self) -> Room {
  if @letters <= @months.length() { return :always }
  if @letters <= @months.length() * 2 { :if_wide } else { :nowhere }
}

view Line(journey: Journey, shown: Span, marked: Month) {
  live turns = journey.route.turns.filter_map(turn => drawn(turn, journey, shown))

  item = journey.route.item

  <div class="line">
    <ItemLabel item={item}>
      "{item.size} · with {state.register.describe(:place(journey.place))}"
    </ItemLabel>
    <Track shown={shown}>
      <Bar class="marked" months={Span { first: marked, last: marked }} shown={shown}/>
      for it in @turns key it.months.first {
        tip = "{it.turn.wearer.name}, {words.span(it.turn.months)}"
        <Bar
          class="turn"
          months={it.months}
          shown={shown}
          data-kid="{kid_color(it.turn.wearer.id)}"
          data-room={it.room().name}
          role="img"
          aria-label={tip}
          data-tip={tip}
        >
          <Name drawn={it}/>
        </Bar>
      }
      <div
        class="tags"
        style.grid-template-columns="repeat({shown.length()}, minmax(0, 1fr))"
        aria-hidden="true"
      >
        for it in @turns.filter(it => it.room() is not :always) key it.months.first {
          <Tag drawn={it} shown={shown}/>
        }
      </div>
    </Track>
    <small class="after muted">{afterward(journey, shown.last)}</small>
  </div>
}

view Name(drawn: Drawn) {
  if drawn.is_promised { <Icon name={icons.pin}/> }
  <span class="name">{drawn.turn.wearer.name}</span>
}

// The name of a turn that's too short to hold it, which hangs from the start of the bar. Near the
// end of the calendar it hangs from the bar's end. Tags that would overlap take another row.
view Tag(drawn: Drawn, shown: Span) {
  (start, end) = (drawn.months.first - shown.first, drawn.months.last + 1 - shown.first)
  columns = drawn.letters + 1
  hangs_left = start + columns > shown.length() and end > shown.length() - start
  (from, to) = if hangs_left {
    (max(0, end - columns), end)
  } else {
    (start, min(shown.length(), start + columns))
  }

  <span
    class="name-tag"
    class.hangs-left={hangs_left}
    style.grid-column="{from + 1} / {to + 1}"
    data-kid="{kid_color(drawn.turn.wearer.id)}"
    data-room={drawn.room().name}
  >
    <Name drawn={drawn}/>
  </span>
}

// What becomes of an item beyond the end of the calendar.
fn afterward(journey: Journey, last_shown: Month) -> Text {
  if journey.route.turns.first_where(turn => turn.months.first > last_shown) is some(next) {
    return "{next.wearer.name} in {months.year_of(next.months.first)}"
  }

  words.fate(journey)
}
