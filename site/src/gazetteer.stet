// The table of buildings and their dates.
import fields
import icons { Icon }
import extra/data_table { column }
import ./attention
import ./clues { Id }
import ./dated { Dated }
import ./editing
import ./notebook
import ./presence { green_years, years_to_green }
import ./ranges { Range }
import ./wording

// The table sorts by fields, so there's one for each column.
pub data Entry {
  id: Id,
  name: Text,
  built: Range,
  fall: Range?,
  green: Range?,
  green_by: Int?,
  is_disputed: Bool,
}

pub Entry is fields.Fields

fn entry_for(building: Dated) -> Entry {
  green = green_years(building)
  Entry {
    id: building.id,
    name: building.name,
    built: building.built,
    fall: building.fall,
    green,
    green_by: green?.latest,
    is_disputed: building.is_disputed,
  }
}

pub view Gazetteer() {
  live columns = [
    column("name", "Building", cell_class: "wrap"),
    column("built.earliest", "Built"),
    column("green_by", "Roof green"),
  ]
  live table = data_table.table(
    notebook.buildings.map(entry_for),
    entry => "{entry.id}",
    @columns,
    is_paged: false,
  )

  <section class="panel" aria-label="Buildings">
    <header>
      <h2>"Buildings"</h2>
      <button on.click={editing.open(:new_building)}>
        <Icon name={icons.plus}/>"Add a building"
      </button>
    </header>
    <data_table.Table
      table={@table}
      label="Dates of the buildings"
      empty="There are no buildings yet."
      cards={false}
      style.max-height="36rem"
    >
      view cell(entry, field) {
        match field {
          "name" => <button
            class="plain row-link"
            aria-current={attention.is_selected(entry.id)}
            on.click={attention.select(entry.id)}
          >
            {entry.name}
          </button>
          "built.earliest" => {
            <b>{wording.span(entry.built)}</b>
            if entry.fall is some(fall) {
              " " <span class="fall">"came down " <span>{wording.span(fall)}</span></span>
            }
            if entry.is_disputed { " " <span class="badge danger">"Disputed"</span> }
          }
          else => if entry.green is some(green) {
            <span class="green">{wording.span(green)}</span>
          } else {
            "—"
          }
        }
      }
    </data_table.Table>
    <p class="hint">
      "Copper is taken to turn green in {years_to_green} years."
      if notebook.town.has_losses() {
        " A lost building’s years are given only if it certainly stood that long."
      }
    </p>
  </section>
}
