// Which form is open. There's never more than one.
import ./clues { Id }

pub type Form = new_building | building(Id) | new_clue | clue(Id) | new_town | town | street | file

pub var form: Form? = none

pub fn open(chosen: Form) { @form = chosen }
pub fn close() { @form = none }
