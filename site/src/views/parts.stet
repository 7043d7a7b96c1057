// Small pieces that several screens share.
import icons { Icon }
import locale
import widgets/toasts
import ../rules/clothes { Item }
import ../rules/family { ChildId, Household }
import ../rules/handovers { Destination }
import ../rules/lacks { Lack }
import ../rules/register { Refusal }
import ../rules/route { Wearer }
import ../state
import ../words
import ./garment { Garment }

const kid_colors = 10

// Colors go by order of birth, so that a new baby doesn't change anyone else's.
pub fn kid_color(child: ChildId) -> Int {
  (state.plan.wearers.find_where(wearer => wearer.id == child) else 0) % kid_colors
}

// The households in the order of their names.
pub fn households() -> List<Household> {
  var sorted = state.register.households.values()
  locale.sort_by(edit sorted, household => household.name)
  sorted
}

// Says why an edit was refused, for a button that has no form to say so in.
pub fn explain(refusal: Refusal) { toasts.show("{refusal}", kind: :warning) }

// Says that a handover has been recorded.
pub fn announce(item: Item, to: Destination) {
  toasts.show("{item.name} → {state.register.describe(to)}", kind: :success)
}

pub view KidName(wearer: Wearer) {
  <a class="kid-name" data-kid="{kid_color(wearer.id)}" href="/family/{Int(wearer.id)}">
    {wearer.name}
  </a>
}

// Stands in for a screen whose record isn't in the register.
pub view Missing(what: Str, back_to: Href) {
  <title>"Not found"</title>
  <h1>"No such {what}"</h1>
  <p>"It may have been removed. " <a href={back_to}>"See the others"</a></p>
}

pub view Lacks(lacks: [Lack]) {
  <ul class="lacks">
    for i, lack in lacks key i {
      <li><Garment class="wanted" kind={lack.kind} color={:gray}/>{words.lack(lack)}</li>
    }
  </ul>
}

// An item's drawing and name, with a line of detail under the name.
pub view ItemLabel(item: Item, children: view()) {
  <div class="item-label">
    <Garment kind={item.kind} color={item.color}/>
    <div>
      <span class="item-name">
        <a href="/clothes/{Int(item.id)}">{item.name}</a>
        if item.is_wanted_back() {
          <span class="loan" role="img" aria-label={words.terms(item)} data-tip={words.terms(item)}>
            <Icon name={icons.house_heart}/>
          </span>
        }
      </span>
      <small class="muted">children()</small>
    </div>
  </div>
}
