// What the person has picked out, which is lit up wherever it appears.
import ./clues { Id }
import ./dated
import ./links { Link, Reason }
import ./notebook

var selected_id: Id? = none
var disputed_id: Id? = none
var inspected: Reason? = none
var hovered_bead: Id? = none
var focused_bead: Id? = none

pub live selected = notebook.buildings.first_where(it => it.id == @selected_id)

// As long as there are contradictions, one of them is on show.
pub live dispute =
  notebook.findings.dispute_over(@disputed_id else 0) else notebook.findings.disputes.first()

// The links that fix the ends of the selected building's ranges.
live lit_links: List<Link> = match @selected {
  some(building) => building.supporting_links(notebook.findings)
  none => []
}

live cited = dated.cited_clues(notebook.buildings, notebook.findings)

pub fn select(id: Id?) { @selected_id = id }

pub fn toggle(id: Id) {
  @selected_id = if @selected_id == id { none } else { id }
}

pub fn is_selected(building: Id) -> Bool { @selected_id == building }

pub fn open_dispute(clue: Id) {
  @disputed_id = clue
  @inspected = none
  Window.focus("contradiction")

  // Show all of the chain if it fits in the window, and otherwise its beginning.
  Window.scroll_into_view("contradiction")
  Window.scroll_into_view("contradiction-title")
}

pub fn inspect(link: Reason?) { @inspected = link }
pub fn hover_over_bead(clue: Id?) { @hovered_bead = clue }
pub fn focus_on_bead(clue: Id?) { @focused_bead = clue }

// A tangled clue is part of the contradiction on show, and a lit one dates the selected building.
pub type Emphasis = ordinary | lit | tangled | inspected

pub fn emphasis(clue: Id) -> Emphasis {
  if is_tangled(clue) {
    return if @inspected == :clue(clue) { :inspected } else { :tangled }
  }

  if cites(@lit_links, clue) { :lit } else { :ordinary }
}

// A clue that dates nothing keeps to the background, unless it's being looked into.
pub fn is_faded(clue: Id) -> Bool {
  not (is_tangled(clue) or @hovered_bead == clue or @focused_bead == clue or @cited.has(clue))
}

pub fn is_tangled(clue: Id) -> Bool { @dispute is some(shown) and cites(shown.chain.links, clue) }

fn cites(path: [Link], clue: Id) -> Bool { path.any(link => link.reason == :clue(clue)) }
