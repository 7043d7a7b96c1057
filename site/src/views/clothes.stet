// A table of every item, including those that have left the family.
import fields
import icons { Icon }
import extra/data_table { DataTable }
import ../app { Layout }
import ../rules/clothes { Item, ItemId }
import ../state
import ../words
import ./item_form { ItemForm }
import ./parts { ItemLabel, households }

data Row {
  id: Int,
  name: Text,
  kind: Text,
  size: Int,
  season: Text,
  owner: Text,
  holder: Text,
  next: Text,
}

pub Row is fields.Fields

fn row_for(item: Item) -> Row {
  next = state.plan.journey(item.id)?.route.turns.first()
  Row {
    id: Int(item.id),
    name: item.name,
    kind: item.kind.label,
    size: item.size,
    season: item.season.label,
    owner: state.register.household(item.owner).name,
    holder: state.register.describe(state.register.whereabouts(item)),
    next: if next is some(turn) { "{turn.wearer.name}, {words.span(turn.months)}" } else { "" },
  }
}

view Clothes() at "/clothes" in Layout {
  var is_adding = false

  live columns = [
    data_table.column("name", "Item", cell_class: "wrap", also_shows: ["kind"]),
    data_table.column("size", "Size", filter: true),
    data_table.column("season", "Season", filter: true),
    data_table.column("owner", "Owner", filter: true),
    data_table.column("holder", "Who has it"),
    data_table.column("next", "First in line"),
  ]
  live rows = state.register.items.values().map(item => row_for(item))
  live table = data_table.table(@rows, row => "{row.id}", @columns, default_sort: "size")

  first_household = households().first()?.id

  <title>"Clothes · Hand-Me-Downs"</title>
  <header>
    <hgroup>
      <h1>"Clothes"</h1>
      <p>"Choose an item to see who fits it, make a promise or record a handover."</p>
    </hgroup>
    <div class="row">
      <a class="button" href="/clothes/clear-out"><Icon name={icons.package_open}/>"Clear out"</a>
      <button class="primary" disabled={first_household is none} on.click={@is_adding = true}>
        <Icon name={icons.plus}/>"Add an item"
      </button>
    </div>
  </header>
  if first_household is some(owner) {
    <DataTable table={@table} label="Clothes" empty="Nothing is in the register yet.">
      view cell(row, field) {
        if field == "name" and state.register.items.get(ItemId(row.id)) is some(item) {
          <ItemLabel item={item}>{row.kind}</ItemLabel>
        } else {
          "{@table.cell_text(row, field)}"
        }
      }
    </DataTable>
    if @is_adding {
      <ItemForm key="new" saved={none} first_owner={owner} on.close={@is_adding = false}/>
    }
  } else {
    <p class="empty">
      <span>"Every item has an owner, so " <a href="/family">"add a household"</a> " first."</span>
    </p>
  }
}
