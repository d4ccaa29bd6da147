// A town's name and years as they stand in a form, where they may be half finished.
import unicode
import ./checks
import ./clues { Period, Year }
import ./town { Town }
import ./typing { Mistake, read_period, read_year }

// The defaults are what a new town's form starts with.
pub data TownDraft {
  name: Text = "",
  first: Text = "1750",
  last: Text = "1950",
  gone_by: Text = "",
}

// All of a town but its buildings and clues.
pub data Outline { name: Text, period: Period, gone_by: Year? }

pub fn of_town(town: Town) -> TownDraft {
  TownDraft {
    name: town.name,
    first: "{town.period.first}",
    last: "{town.period.last}",
    gone_by: town.gone_by.map(year => "{year}") else "",
  }
}

// It fails with the first mistake, from the top of the form down.
pub fn TownDraft.to_outline(self) -> Outline {
  if checks.is_blank(@name) { fail Mistake { message: "Give the town a name." } }
  period = read_period(@first, @last)
  Outline { name: unicode.trim(@name), period, gone_by: read_gone_by(@gone_by, period) }
}

// A blank stands for the period's last year, whatever that's later changed to.
fn read_gone_by(text: Str, period: Period) -> Year? {
  claim if succeeds { (result else period.last) >= period.last }

  if text.is_blank() { return none }
  year = read_year(text)
  if year < period.last {
    fail Mistake { message: "“Everything lost was gone by” can’t be earlier than {period.last}." }
  }

  year
}
