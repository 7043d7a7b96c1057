// One item: where it is, where it's going, and where it has been.
import icons { Icon }
import locale
import ../app { Layout }
import ../rules/clothes { Item, ItemId }
import ../rules/plan { Journey }
import ../rules/promises { lost_months }
import ../rules/register { Wish }
import ../state
import ../words
import ./fit_chart { FitChart }
import ./garment { Garment }
import ./handover_form { HandoverForm }
import ./item_form { ItemForm }
import ./parts { KidName, Missing, kid_color }

view ItemScreen(id: Int) at "/clothes/{id}" in Layout {
  if state.register.items.get(ItemId(id)) is some(item) {
    <Heading item={item}/>
    <div class="halves">
      <article class="card stack">
        <h2>"Its way through the family"</h2>
        if state.plan.journey(item.id) is some(journey) {
          <Stops journey={journey}/>
        } else {
          <p class="muted">"It has left the family. If it turns up again, record a handover."</p>
        }
        for wish in state.register.wishes.filter(it => it.item == item.id) key wish.child {
          <LostMonths wish={wish}/>
        }
      </article>
      <History item={item}/>
    </div>
    if state.plan.journey(item.id) is some(journey) { <FitChart route={journey.route}/> }
  } else {
    <Missing what="item" back_to="/clothes"/>
  }
}

view Heading(item: Item) {
  var is_editing = false
  var is_handing_over = false

  owner = state.register.household(item.owner).name

  <title>"{item.name} · Hand-Me-Downs"</title>
  <header>
    <div class="title">
      <Garment kind={item.kind} color={item.color}/>
      <hgroup>
        <h1>{item.name}</h1>
        <p>
          "Size {words.size(item.size)} · {item.season.label} · From {owner} · {words.terms(item)}"
        </p>
      </hgroup>
    </div>
    <div class="row">
      <button on.click={@is_editing = true}><Icon name={icons.pencil}/>"Edit"</button>
      <button class="primary" on.click={@is_handing_over = true}>"Record a handover"</button>
    </div>
    if @is_editing {
      <ItemForm key={item.id} saved={item} first_owner={item.owner} on.close={@is_editing = false}/>
    }
    if @is_handing_over {
      <HandoverForm
        key={item.id}
        item={item}
        suggested={state.plan.journey(item.id)?.next_place()}
        on.close={@is_handing_over = false}
      />
    }
  </header>
}

view Stops(journey: Journey) {
  item = journey.route.item

  <ol class="stops">
    <li class="here">
      <strong>"Now with {state.register.describe(:place(journey.place))}"</strong>
    </li>
    for i, stop in journey.stops() key i {
      match stop {
        :trip(trip) => <li class="trip muted">
          {words.stop(trip, state.register, state.plan.now)}
        </li>
        :turn(turn) => <li class="stay" data-kid="{kid_color(turn.wearer.id)}">
          <KidName wearer={turn.wearer}/>
          " {words.span(turn.months)} "
          if state.register.answer(item.id, turn.wearer.id) is some(:promised) {
            <span class="badge"><Icon name={icons.pin}/>"Promised"</span>
          }
        </li>
      }
    }
  </ol>
  if journey.route.turns.is_empty() { <p class="muted">"Nobody is lined up for it."</p> }
}

// It stands apart from the stops, since the child may have no turn left among them.
view LostMonths(wish: Wish) {
  live lost = lost_months(state.plan, wish).map(months => words.span(months))

  if not @lost.is_empty() and state.plan.wearer(wish.child) is some(wearer) {
    <p class="lost warning">
      <KidName wearer={wearer}/>" has lost {locale.list(@lost)}, which was promised."
    </p>
  }
}

view History(item: Item) {
  live handovers = state.register.history(item.id)

  <article class="card stack">
    <h2>"Where it has been"</h2>
    if @handovers.is_empty() {
      <p class="muted">"No handovers have been recorded."</p>
    } else {
      <ul class="history list">
        for i, handover in @handovers key i {
          <li>
            <div>
              "{handover.from_name} → {handover.to_name}"<small>{words.date(handover.on)}</small>
            </div>
          </li>
        }
      </ul>
    }
  </article>
}
