// Adds a building, or changes one.
import unicode
import widgets/toasts
import ./attention
import ./checks
import ./editing
import ./facade { Portrait }
import ./form_dialog { FormDialog }
import ./impact
import ./notebook
import ./town { Building, Kind }

pub view BuildingForm(existing: Building? = none) {
  var name: Text = existing?.name else ""
  var kind: Kind = existing?.kind else :house
  var is_lost = existing?.is_lost else false
  var has_picked_kind = existing is not none

  live problem: Text? = if checks.is_blank(@name) {
    "Give the building a name."
  } else if checks.is_taken(notebook.town, @name, existing?.id) {
    "Another building has that name, so their clues would get mixed up."
  } else {
    none
  }

  // Someone who types "Old Bank" gets a bank, unless they've picked something else.
  fn guess_kind() {
    if @has_picked_kind { return }
    for word in unicode.lower(@name).words() { @kind = Kind.from_name(word) else continue }
  }

  fn save() {
    id = existing?.id else notebook.town.new_building_id()
    building = Building { id, name: unicode.trim(@name), kind: @kind, is_lost: @is_lost }
    editing.close()
    _ = notebook.change(town => town.put_building(building))
    attention.select(id)
  }

  <FormDialog
    title={if existing is none { "Add a building" } else { "Edit this building" }}
    stored={existing}
    problem={@problem}
    can_delete={existing is not none}
    on.save={save()}
    on.delete={if existing is some(building) { delete(building) }}
  >
    <label>
      "Name"
      <input
        value={edit @name}
        on.input={guess_kind()}
        placeholder="Corn Exchange"
        autocomplete="off"
        autofocus
      />
    </label>
    <label><input type="checkbox" checked={edit @is_lost}/>"No longer standing"</label>
    <fieldset>
      <legend>"Looks most like"</legend>
      <div class="kinds">
        for choice in Kind.all {
          <label>
            <input
              type="radio"
              name="kind"
              checked={@kind == choice}
              on.change={(@kind, @has_picked_kind) = (choice, true)}
            />
            <Portrait kind={choice} place={:form}/>
            {choice.name}
          </label>
        }
      </div>
    </fieldset>
  </FormDialog>
}

fn delete(building: Building) {
  lost = notebook.town.clues.count(clue => clue.mentions(building.id))
  also = if lost == 0 { "" } else { " and its {lost.with_noun("clue", "clues")}" }
  toasts.show("Deleted {building.name}{also}. You can undo that.")
  editing.close()
  attention.select(none)
  moved = notebook.change(town => town.remove_building(building.id))
  if not moved.is_empty() { toasts.show(impact.summary(moved)) }
}
