// The gatherings to come, and those that are over.
import icons { Icon }
import locale
import ../app { Layout }
import ../rules/family { Gathering }
import ../rules/packing { carried_at }
import ../state
import ../words
import ./garment { Garment }
import ./gathering_form { GatheringForm }

pub live upcoming = by_date().filter(gathering => gathering.is_open(state.today))

fn by_date() -> List<Gathering> {
  state.register.gatherings.values().sorted_by(it => (it.on.day_number(), Int(it.id)))
}

pub fn when_and_who(gathering: Gathering) -> Text {
  guests = gathering.guests.filter_map(id => state.register.households.get(id)?.name)
  "{words.date(gathering.on)} · {locale.list(guests)}"
}

view Gatherings() at "/gatherings" in Layout {
  var is_adding = false

  live past = by_date().filter(gathering => not gathering.is_open(state.today)).reversed()

  <title>"Gatherings · Hand-Me-Downs"</title>
  <header>
    <hgroup>
      <h1>"Gatherings"</h1>
      <p>"Whenever households meet, clothes can change hands without a trip to the post office."</p>
    </hgroup>
    <button class="primary" on.click={@is_adding = true}>
      <Icon name={icons.plus}/>"Add a gathering"
    </button>
  </header>
  if @upcoming.is_empty() {
    <p class="empty">"No gathering is coming up. Add one to get its packing lists."</p>
  }
  <div class="halves">
    for gathering in @upcoming { <GatheringCard gathering={gathering}/> }
  </div>
  if not @past.is_empty() {
    <section>
      <h2>"Over"</h2>
      <ul class="list">
        for gathering in @past {
          <li>
            <div>
              <a href="/gatherings/{Int(gathering.id)}">{gathering.name}</a>
              <small>{when_and_who(gathering)}</small>
            </div>
          </li>
        }
      </ul>
    </section>
  }
  if @is_adding {
    <GatheringForm key="new" saved={none} on.close={@is_adding = false}/>
  }
}

pub view GatheringCard(gathering: Gathering) {
  live moves = carried_at(gathering, state.plan)

  <article class="gathering card stack">
    <hgroup>
      <h3>{gathering.name}</h3>
      <p>{when_and_who(gathering)}</p>
    </hgroup>
    <div class="clothesline">
      for move in @moves key move.item.id {
        <span data-tip={move.item.name}>
          <Garment kind={move.item.kind} color={move.item.color}/>
        </span>
      }
    </div>
    <div class="spread">
      <span class="count">"{@moves.size.with_noun("thing", "things")} to bring"</span>
      <a
        class="button"
        href="/gatherings/{Int(gathering.id)}"
        aria-label="Lists for {gathering.name}"
      >
        "See the lists"
      </a>
    </div>
  </article>
}
