// Puts the buildings in the order that they have along the real street.
import extra/sortable { Sortable }
import ./building_actions
import ./facade { Portrait }
import ./form_dialog { InstantDialog }
import ./notebook

pub view StreetForm() {
  <InstantDialog title="Rearrange the street" button="Done" is_primary={true}>
    <p class="hint">
      "Drag the buildings into their order from left to right. It changes no dates."
    </p>
    <Sortable
      items={notebook.buildings}
      id={it => it.id}
      name={it => it.name}
      label="The street"
      on.move={building_actions.move(value.from.index, value.to.index)}
    >
      view row(building) {
        <span class="lot"><Portrait kind={building.kind} place={:form}/>{building.name}</span>
      }
    </Sortable>
  </InstantDialog>
}
