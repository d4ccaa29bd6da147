// The town that's open, and what follows from its clues. It's kept in the browser.
import storage
import extra/undo { History }
import ./dated
import ./findings { review }
import ./sample
import ./town { Town }

var history = History<Town>.new(max_steps: 200)

// Undo would erase what another tab has just saved, so that ends the history here.
live saved = storage.slot("town", sample.copperwick(), on.outside_change: @history.clear())

pub live town = @saved.value
pub live findings = review(@town)
pub live buildings = dated.along_street(@town, @findings.ranges)
pub live is_damaged = @saved.is_unreadable
pub live can_undo = @history.can_undo()
pub live can_redo = @history.can_redo()

pub fn change(make_change: fn(edit Town)) {
  var changed = copy @town
  make_change(edit changed)
  if changed == @town { return }
  @history.record(@town)
  @saved.set(changed)
}

pub fn go_back() {
  var changed = copy @town
  if @history.undo(edit changed) { @saved.set(changed) }
}

pub fn go_forward() {
  var changed = copy @town
  if @history.redo(edit changed) { @saved.set(changed) }
}
