// The town that's open, what follows from its clues, and the changes that can be undone.
import extra/undo { History }
import widgets/toasts
import ./dated
import ./findings { review }
import ./impact { Shift }
import ./saving
import ./town { Town }

var history = History<Town>.new(max_steps: 200)

pub live town = saving.town
pub live findings = review(@town)
pub live buildings = dated.along_street(@town, @findings)
pub live can_undo = @history.can_undo()
pub live can_redo = @history.can_redo()

// Gives the ranges that moved, so that no caller can leave them unmentioned by accident.
pub fn change(make_change: fn(edit Town)) -> List<Shift> {
  var changed = copy @town
  make_change(edit changed)
  if changed == @town { return [] }
  before = copy @buildings
  @history.record(@town)
  saving.save(changed)
  impact.shifts(before, @buildings)
}

// Says which dates the change moved, and says nothing if none did.
pub fn change_and_report(make_change: fn(edit Town)) {
  moved = change(make_change)
  if not moved.is_empty() { toasts.show(impact.summary(moved)) }
}

pub fn go_back() {
  var changed = copy @town
  if @history.undo(edit changed) { saving.save(changed) }
}

pub fn go_forward() {
  var changed = copy @town
  if @history.redo(edit changed) { saving.save(changed) }
}

// This is for when another tab has saved the town, since Undo would erase that tab's work.
pub fn forget_history() { @history.clear() }
