// What the person has picked out, which is lit up wherever it appears.
import ./clues { Id }
import ./links { Link }
import ./notebook

var selected_id: Id? = none

pub live selected = notebook.buildings.first_where(it => it.id == @selected_id)

// The links that fix the two ends of the selected building's range.
live lit_links: List<Link> = match @selected {
  some(building) => notebook.findings.ranges.why_earliest(building.id).links
    + notebook.findings.ranges.why_latest(building.id).links
  none => []
}

pub fn select(id: Id?) { @selected_id = id }

pub fn toggle(id: Id) {
  @selected_id = if @selected_id == id { none } else { id }
}

pub fn is_selected(building: Id) -> Bool { @selected_id == building }

pub fn is_lit(clue: Id) -> Bool { @lit_links.any(link => link.reason == :clue(clue)) }
