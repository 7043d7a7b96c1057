// One child: how they're growing, what's coming their way, and what isn't.
import icons { Icon }
import ../app { Layout }
import ../rules/family { Child, ChildId }
import ../rules/lacks { lacks_of, size_in, wardrobe_of, year_from }
import ../rules/route { Wearer }
import ../state
import ../words
import ./child_form { ChildForm }
import ./growth_chart { GrowthChart }
import ./heights { Heights }
import ./parts { ItemLabel, Lacks, Missing, kid_color }

view ChildScreen(id: Int) at "/family/{id}" in Layout {
  if state.register.children.get(ChildId(id)) is some(child)
      and state.plan.wearer(child.id) is some(wearer) {
    <Heading child={child} wearer={wearer}/>
    <div class="halves" data-kid="{kid_color(child.id)}">
      <div class="stack">
        <article class="card stack">
          <h2>"Growing"</h2>
          <GrowthChart child={child} now={state.plan.now}/>
        </article>
        <Heights key={child.id} child={child}/>
      </div>
      <div class="stack">
        <Missed child={child} wearer={wearer}/>
        <LinedUp child={child}/>
      </div>
    </div>
  } else {
    <Missing what="child" back_to="/family"/>
  }
}

view Heading(child: Child, wearer: Wearer) {
  var is_editing = false

  now = state.plan.now

  <title>"{child.name} · Hand-Me-Downs"</title>
  <header>
    <hgroup>
      <h1>{child.name}</h1>
      <p>
        "{state.register.household(child.household).name} · {words.age(wearer.growth.first_month(), now)}"
        if wearer.growth.height_in(now) is some(height) {
          " · about {words.about_centimeters(height)}"
        }
        if size_in(wearer, now) is some(size) { " · size {size}" }
      </p>
    </hgroup>
    <button on.click={@is_editing = true}><Icon name={icons.pencil}/>"Edit"</button>
    if @is_editing {
      <ChildForm
        key={child.id}
        saved={copy child}
        home={child.household}
        on.close={@is_editing = false}
      />
    }
  </header>
}

view Missed(child: Child, wearer: Wearer) {
  live lacks = lacks_of(state.plan, wearer, child, year_from(state.plan.now))

  <article class="card stack">
    <h2>"Lacking in the next year"</h2>
    if @lacks.is_empty() {
      <p class="muted">"Nothing that {child.name} needs is missing from the plan."</p>
    } else {
      <Lacks lacks={@lacks}/>
    }
  </article>
}

view LinedUp(child: Child) {
  live garments = wardrobe_of(state.plan, child.id)

  <article class="card stack">
    <h2>"Lined up"</h2>
    if @garments.is_empty() { <p class="muted">"Nothing is lined up for {child.name}."</p> }
    <div class="lined-up">
      for i, garment in @garments key i {
        <ItemLabel item={garment.item}>
          {words.span(garment.months)}
          if garment.arrival > garment.months.first {
            ", but it comes in {words.month(garment.arrival)}"
          }
        </ItemLabel>
      }
    </div>
  </article>
}
