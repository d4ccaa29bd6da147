// The changes that can be made to a clue, each of which says what it did to the dates.
import widgets/toasts
import ./attention
import ./clues { Clue, Id }
import ./impact
import ./notebook

pub fn save(clue: Clue) {
  moved = notebook.change(town => town.put_clue(clue))
  if notebook.findings.dispute_over(clue.id) is not none {
    attention.open_dispute(clue.id)
    if moved.is_empty() { return }
  }

  toasts.show(impact.summary(moved))
}

pub fn delete(id: Id) {
  moved = notebook.change(town => town.remove_clue(id))
  toasts.show("Deleted clue {id}. {impact.summary(moved)}")
}

pub fn set_trusted(id: Id, is_trusted: Bool) {
  clue = notebook.town.clue(id) else return
  save(Clue { ..clue, is_set_aside: not is_trusted })
}
