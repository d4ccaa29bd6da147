// Retells a chain as steps that a person can follow, each with what's known so far.
import ./links { Link, Reason }
import ./town { Town }
import ./wording { name }

pub data Step { link: Link, conclusion: Text }

pub fn statement(town: Town, reason: Reason) -> Text {
  match reason {
    :founding => "Nothing here was built before {town.period.first}."
    :survey => "Everything here was standing by {town.period.last}."
    :clue(id) => town.clue(id).map(clue => wording.sentence(town, clue)) else "A removed clue."
  }
}

// The links lead from the calendar to a building.
pub fn for_earliest(town: Town, path: [Link]) -> List<Step> {
  List.filled_by(path.size, at => {
    year = total_gap(path[..at + 1])
    Step { link: path[at], conclusion: "So {name(town, path[at].to)} dates from {year} or later." }
  })
}

// The links lead from a building to the calendar, so they're told from the last to the first.
pub fn for_latest(town: Town, path: [Link]) -> List<Step> {
  List
    .filled_by(path.size, at => {
      year = -total_gap(path[at..])
      Step { link: path[at], conclusion: "So {name(town, path[at].from)} was standing by {year}." }
    })
    .reversed()
}

fn total_gap(path: [Link]) -> Int { path.sum(link => link.gap) }
