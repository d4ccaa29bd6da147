// The town that's open, and what follows from its clues. It's kept in the browser.
import storage
import extra/undo { History }
import ./dated
import ./findings { review }
import ./impact { Shift }
import ./sample
import ./town { Town }

var history = History<Town>.new(max_steps: 200)

// Only the area `:unsent` outlasts a browser that's killed. Undo would erase what another tab has
// just saved, so that ends the history here.
live saved = storage.slot(
  "town",
  sample.copperwick(),
  area: :unsent,
  shows_notice: false,
  on.outside_change: @history.clear(),
)

// An earlier version of the page kept the town here. It's read until something has been saved.
live legacy = storage.slot("town", sample.copperwick())
live has_saved = @saved.found is not none or @saved.is_unreadable

pub live town = if @has_saved { @saved.value } else { @legacy.value }
pub live findings = review(@town)
pub live buildings = dated.along_street(@town, @findings)
pub live is_unsaved = @saved.has_failed
pub live is_saved_unreadable = @saved.is_unreadable
pub live is_legacy_unreadable = @legacy.is_unreadable
pub live can_undo = @history.can_undo()
pub live can_redo = @history.can_redo()

// Gives the ranges that moved, so that no caller can leave them unmentioned by accident.
pub fn change(make_change: fn(edit Town)) -> List<Shift> {
  var changed = copy @town
  make_change(edit changed)
  if changed == @town { return [] }
  before = copy @buildings
  @history.record(@town)
  @saved.set(changed)
  impact.shifts(before, @buildings)
}

pub fn retry_saving() {
  if @is_unsaved { @saved.set(@town) }
}

pub fn go_back() {
  var changed = copy @town
  if @history.undo(edit changed) { @saved.set(changed) }
}

pub fn go_forward() {
  var changed = copy @town
  if @history.redo(edit changed) { @saved.set(changed) }
}
