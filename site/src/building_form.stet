// Adds a building, or changes one.
import unicode
import ./building_actions
import ./checks
import ./editing
import ./facade { Portrait }
import ./form_dialog { FormDialog }
import ./notebook
import ./town { Building, Kind }

pub view BuildingForm(existing: Building? = none) {
  var name: Text = existing?.name else ""
  var kind: Kind = existing?.kind else :house
  var is_lost = existing?.is_lost else false
  var has_picked_kind = existing is not none

  live problem: Text? = if checks.is_blank(@name) {
    "Give the building a name."
  } else if checks.is_taken(notebook.town, @name, existing?.id) {
    "Another building has that name, so their clues would get mixed up."
  } else {
    none
  }

  live is_unticked = existing?.is_lost == true and not @is_lost
  live clues_at_stake = existing.map(it => building_actions.clues_about_fall(it.id)) else 0

  // Ticking moves no year of building, so these can't come to mean that it may have gone instead.
  live absences = match existing {
    some(building) if @is_lost and not building.is_lost =>
      notebook.town.clues.count(it => it.subject == building.id and it.fact is :not_standing_in(_))
    else => 0
  }

  // Someone who types "Old Bank" gets a bank, unless they've picked something else.
  fn guess_kind() {
    if @has_picked_kind { return }
    for word in unicode.lower(@name).words() { @kind = Kind.from_name(word) else continue }
  }

  fn save() {
    id = existing?.id else notebook.town.new_building_id()
    building = Building { id, name: unicode.trim(@name), kind: @kind, is_lost: @is_lost }
    editing.close()
    building_actions.save(building)
  }

  fn delete() {
    editing.close()
    building_actions.delete(existing else return)
  }

  <FormDialog
    title={if existing is none { "Add a building" } else { "Edit this building" }}
    stored={existing}
    problem={@problem}
    can_delete={existing is not none}
    on.save={save()}
    on.delete={delete()}
  >
    <label>
      "Name"
      <input
        value={edit @name}
        on.input={guess_kind()}
        placeholder="Corn Exchange"
        autocomplete="off"
        autofocus
      />
    </label>
    <label><input type="checkbox" checked={edit @is_lost}/>"No longer standing"</label>
    if @is_unticked and @clues_at_stake > 0 {
      <p class="alert warning">
        "Saving will delete {@clues_at_stake.with_noun("clue", "clues")} about its coming down or its site."
      </p>
    }
    if @absences > 0 {
      <p class="alert warning">
        "Its {@absences.with_noun("clue", "clues")} saying “was not standing in” will still mean “not yet built”. "
        "If it had already gone by then, edit the clue after you save this."
      </p>
    }
    <fieldset>
      <legend>"Looks most like"</legend>
      <div class="kinds">
        for choice in Kind.all {
          <label>
            <input
              type="radio"
              name="kind"
              checked={@kind == choice}
              on.change={(@kind, @has_picked_kind) = (choice, true)}
            />
            <Portrait kind={choice} place={:form}/>
            {choice.name}
          </label>
        }
      </div>
    </fieldset>
  </FormDialog>
}
