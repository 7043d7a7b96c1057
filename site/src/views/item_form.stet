import router
import time { Date }
import widgets/toasts
import ../rules/clothes { Color, Item, ItemId, Kind, Place, Terms }
import ../rules/family { HouseholdId }
import ../rules/seasons { Season }
import ../rules/sizes { ClothesSize, all_sizes }
import ../state
import ../words
import ./entries { Problem, problem_note, required_name, whole_number }
import ./form_dialog { FormDialog, RemoveButton, as_first_shown }
import ./garment { Garment }
import ./pickers { HouseholdField, PlaceField }

const most_alike = 20

type HowMany = Int where 1 <= it <= most_alike

fn how_many_from(typed: Str) -> HowMany? { HowMany.of(try whole_number(typed)) }

// Edits an item, or adds some if `saved` is none.
pub view ItemForm(saved: Item?, first_owner: HouseholdId, on.close) {
  var name: Text = saved?.name else ""
  var how_many = "1"
  var kind = saved?.kind else Kind.snowsuit
  var color = saved?.color else Color.red
  var size: ClothesSize? = saved?.size
  var season = saved?.season else Kind.snowsuit.usual_season
  var owner = first_owner
  var place: Place? = saved?.first_place
  var is_wanted_back = saved?.is_wanted_back() else false
  var back_by: Date? = saved?.back_by()

  live problem = problem_note()
  live when_opened = as_first_shown(saved)

  // After a handover, only another one can move the item.
  live has_moved = saved is some(item) and not state.register.history(item.id).is_empty()

  fn save(adds_another: Bool) {
    // The browser checks the fields only for the Save button, and half a date reads as none.
    if not Window.find("#back-by:invalid", "id").is_empty() {
      fail Problem { message: "Finish the date that it’s wanted back by, or clear it." }
    }

    item = Item {
      id: saved?.id else ItemId(state.new_id()),
      name: required_name(@name, "item"),
      kind: @kind,
      color: @color,
      size: @size else fail Problem { message: "Choose the size on its label." },
      season: @season,
      owner: @owner,
      terms: if @is_wanted_back { Terms.loan(@back_by) } else { Terms.gift },
      first_place: @place else Place { household: @owner },
    }

    if @when_opened.record is some(was) { state.change(:save_item(item, was)) } else { add(item) }
    if not adds_another { return on.close() }
    (@name, @how_many) = ("", "1")
    @problem.clear()
    Window.focus("item-name")
  }

  fn add(item: Item) {
    count = how_many_from(@how_many)
      else fail Problem { message: "How many? Give a whole number from 1 to {most_alike}." }
    items = item.copies(List.filled_by(count, _ => ItemId(state.new_id())))
    state.change(:add_items(items))
    added: Text = if count == 1 { item.name } else { "{items[0].name} to {items[count - 1].name}" }
    toasts.show("Added {added}.", kind: :success)
  }

  fn remove(item: Item) {
    state.change(:remove_item(item.id))
    toasts.show("Removed {item.name}.")
    router.replace("/clothes")
  }

  <FormDialog
    title={if saved is none { "Add an item" } else { "Edit item" }}
    problem={@problem.message}
    on.submit={@problem.attempt(() => save(false))}
    on.close={on.close()}
  >
    view buttons() {
      if saved is some(item) {
        <RemoveButton on.click={@problem.attempt(() => remove(item))}/>
      } else {
        <button type="button" class="ghost another" on.click={@problem.attempt(() => save(true))}>
          "Save and add another"
        </button>
      }
    }
    <div class="naming">
      <label>
        "Name" <input id="item-name" autofocus placeholder="Red snowsuit" value={edit @name}/>
      </label>
      if saved is none {
        <label class="how-many">
          "How many" <input inputmode="numeric" value={edit @how_many}/>
        </label>
      }
    </div>
    <KindPicker kind={edit @kind} color={edit @color} on.change={@season = @kind.usual_season}/>
    <div class="pair">
      <label>
        "Size"
        <select value={edit @size}>
          <option value="">"Choose…"</option>
          for choice in all_sizes { <option value="{choice}">{words.size(choice)}</option> }
        </select>
      </label>
      <label>
        "Season"
        <select value={edit @season}>
          for choice in Season.all { <option value={choice.name}>{choice.label}</option> }
        </select>
      </label>
      <HouseholdField label="Owner" chosen={edit @owner}/>
      if not @has_moved {
        <PlaceField label="Who has it now" blank="Its owner" chosen={edit @place}/>
      }
    </div>
    <label><input type="checkbox" checked={edit @is_wanted_back}/>"The owner wants it back"</label>
    if @is_wanted_back {
      <label>
        "Back by"
        <input id="back-by" type="date" aria-label="Back by" value={edit @back_by}/>
        <small>"Leave this blank if it can wait until everyone has outgrown it."</small>
      </label>
    }
  </FormDialog>
}

view KindPicker(edit kind: Kind, edit color: Color, on.change) {
  <div class="kinds" role="radiogroup" aria-label="Kind">
    for choice in Kind.all {
      <label>
        <input
          type="radio"
          name="kind"
          checked={@kind == choice}
          on.change={
            @kind = choice
            on.change()
          }
        />
        <Garment kind={choice} color={if @kind == choice { @color } else { :cream }}/>
        {choice.label}
      </label>
    }
  </div>
  <div class="colors" role="radiogroup" aria-label="Color">
    for choice in Color.all {
      <input
        type="radio"
        name="color"
        aria-label={choice.name}
        data-cloth={choice.name}
        checked={@color == choice}
        on.change={@color = choice}
      />
    }
  </div>
}
