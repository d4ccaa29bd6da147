// Puts the buildings in the order that they have along the real street.
import extra/sortable { Sortable }
import widgets/dialog
import ./building_actions
import ./editing
import ./facade { Portrait }
import ./notebook

pub view StreetForm() {
  <dialog.Dialog class="form-dialog" aria-label="Rearrange the street" on.close={editing.close()}>
    <div class="stack">
      <div class="fields">
        <h2>"Rearrange the street"</h2>
        <p class="hint">
          "Drag the buildings into their order from left to right. It changes no dates."
        </p>
        <Sortable
          items={notebook.buildings}
          id={it => it.id}
          name={it => it.name}
          label="The street"
          on.move={building_actions.move(value.from.index, value.to.index)}
        >
          view row(building) {
            <span class="lot"><Portrait kind={building.kind} place={:form}/>{building.name}</span>
          }
        </Sortable>
      </div>
      <footer class="row">
        <button type="button" class="primary" on.click={editing.close()}>"Done"</button>
      </footer>
    </div>
  </dialog.Dialog>
}
