// Which form is open. There's never more than one.
import ./clues { Id }
import ./notebook

pub type Form = new_building | building(Id) | new_clue | clue(Id) | new_town | town | street | file

pub var form: Form? = none

pub fn open(chosen: Form) { @form = chosen }
pub fn close() { @form = none }

live is_orphaned = match @form {
  some(:building(id)) => notebook.town.building(id) is none
  some(:clue(id)) => notebook.town.clue(id) is none
  else => false
}

// Another tab may delete what's being edited. The form mustn't come back if its id is used again.
task close_orphan {
  run while @is_orphaned

  close()
}
