// The table of buildings and their dates.
import fields
import icons { Icon }
import extra/data_table { column }
import ./attention
import ./clues { Id }
import ./dated { Dated }
import ./editing
import ./notebook
import ./presence { years_to_green }
import ./ranges { Range }
import ./wording

// The table sorts by fields, so there's one for each column.
pub data Entry { id: Id, name: Text, built: Range, green: Range, is_disputed: Bool }
pub Entry is fields.Fields

fn entry_for(building: Dated) -> Entry {
  built = building.range
  green = Range { earliest: built.earliest + years_to_green, latest: built.latest + years_to_green }
  Entry { id: building.id, name: building.name, built, green, is_disputed: building.is_disputed }
}

pub view Gazetteer() {
  live columns = [
    column("name", "Building", cell_class: "wrap"),
    column("built.earliest", "Built"),
    column("green.latest", "Roof green"),
  ]
  live table = data_table.table(
    notebook.buildings.map(entry_for),
    entry => "{entry.id}",
    @columns,
    is_paged: false,
  )

  <section class="panel" aria-label="Buildings">
    <header>
      <h2>"Buildings"</h2>
      <button on.click={editing.open(:new_building)}>
        <Icon name={icons.plus}/>"Add a building"
      </button>
    </header>
    <data_table.Table
      table={@table}
      label="Dates of the buildings"
      empty="There are no buildings yet."
      cards={false}
      style.max-height="36rem"
    >
      view cell(entry, field) {
        match field {
          "name" => <button
            class="plain row-link"
            aria-current={attention.is_selected(entry.id)}
            on.click={attention.select(entry.id)}
          >
            {entry.name}
          </button>
          "built.earliest" => {
            <b>{wording.span(entry.built)}</b>
            if entry.is_disputed { " " <span class="badge danger">"Disputed"</span> }
          }
          else => <span class="green">{wording.span(entry.green)}</span>
        }
      }
    </data_table.Table>
    <p class="hint">"Copper is taken to turn green in {years_to_green} years."</p>
  </section>
}
