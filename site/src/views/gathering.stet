// One gathering: what each household should bring, and how each child stands afterward.
import icons { Icon }
import widgets/toasts
import ../app { Layout }
import ../chat
import ../rules/family { Gathering, GatheringId }
import ../rules/packing { Bag, Outlook, Packing, packing_for }
import ../state
import ../words
import ./gathering_form { GatheringForm }
import ./gatherings { when_and_who }
import ./move_row { MoveRow }
import ./parts { ItemLabel, KidName, Lacks, Missing }

view GatheringScreen(id: Int) at "/gatherings/{id}" in Layout {
  if state.register.gatherings.get(GatheringId(id)) is some(gathering) {
    <Lists gathering={gathering}/>
  } else {
    <Missing what="gathering" back_to="/gatherings"/>
  }
}

view Lists(gathering: Gathering) {
  var is_editing = false

  live packing = packing_for(gathering, state.plan, state.register)
  live is_over = not gathering.is_open(state.today)

  fn copy_for_chat() {
    if await Clipboard.write(chat.message(gathering, @packing, state.register)) {
      toasts.show("Copied. Paste it into the family chat.", kind: :success)
    } else {
      toasts.show("This browser wouldn’t copy it.", kind: :error)
    }
  }

  <title>"{gathering.name} · Hand-Me-Downs"</title>
  <header>
    <hgroup>
      <h1>{gathering.name}</h1>
      <p>{when_and_who(gathering)}</p>
    </hgroup>
    <div class="row screen-only">
      <button on.click={@is_editing = true}><Icon name={icons.pencil}/>"Edit"</button>
      if not @is_over {
        <button class="wide-only" on.click={Window.print()}>
          <Icon name={icons.printer}/>"Print"
        </button>
        <button class="primary" on.click={await copy_for_chat()}>
          <Icon name={icons.message_circle}/>"Copy for the chat"
        </button>
      }
    </div>
    if @is_editing {
      <GatheringForm key={gathering.id} saved={copy gathering} on.close={@is_editing = false}/>
    }
  </header>
  if @is_over {
    <p class="muted">"This gathering is over."</p>
  } else {
    <section>
      <h2>"What to bring"</h2>
      <div class="wall">
        for at, bag in @packing.bags key bag.household.id {
          lines_before = @packing.bags[..at].sum(it => it.moves.size)
          <BagCard bag={bag} gathering={gathering.id} lines_before={lines_before}/>
        }
      </div>
    </section>
  }
  <HandedOver gathering={gathering.id}/>
  if not @is_over { <Outlooks packing={@packing}/> }
}

view BagCard(bag: Bag, gathering: GatheringId, lines_before: Int) {
  <article class="bag card">
    <h3>{bag.household.name}</h3>
    if bag.moves.is_empty() { <p class="muted">"Nothing to bring."</p> }
    <ul class="list" tabindex="-1">
      for at, move in bag.moves key move.item.id {
        <MoveRow move={move} gathering={gathering} position={lines_before + at}>
          {words.errand(move, state.register)}
        </MoveRow>
      }
    </ul>
  </article>
}

view HandedOver(gathering: GatheringId) {
  live handovers = state.register.handovers.filter(handover => handover.gathering == gathering)

  if not @handovers.is_empty() {
    <section>
      <h2>"Handed over"</h2>
      <ul class="handed list">
        for i, handover in @handovers key i {
          <li>
            <div>
              {handover.item_name}<small>"{handover.from_name} → {handover.to_name}"</small>
            </div>
          </li>
        }
      </ul>
    </section>
  }
}

view Outlooks(packing: Packing) {
  <section>
    <hgroup>
      <h2>"What each child will still lack"</h2>
      <p>"For {words.span(packing.period)}, if everything reaches them as planned."</p>
    </hgroup>
    if packing.outlooks.is_empty() { <p class="empty">"No children are coming."</p> }
    <div class="wall">
      for outlook in packing.outlooks key outlook.wearer.id { <OutlookCard outlook={outlook}/> }
    </div>
  </section>
}

view OutlookCard(outlook: Outlook) {
  <article class="outlook card stack">
    <h3><KidName wearer={outlook.wearer}/></h3>
    if outlook.lacks.is_empty() {
      <p class="success">"Lacks nothing."</p>
    } else {
      <Lacks lacks={outlook.lacks}/>
    }
    if not outlook.receives.is_empty() {
      <h4>"Goes home with"</h4>
      for item in outlook.receives { <ItemLabel item={item}>"Size {item.size}"</ItemLabel> }
    }
    if not outlook.counts_on.is_empty() {
      <h4>"Still has to get"</h4>
      for i, trip in outlook.counts_on key i {
        <ItemLabel item={trip.move.item}>{words.delivery(trip, state.register)}</ItemLabel>
      }
    }
  </article>
}
