// Retells a chain as steps that a person can follow, each with what's known so far.
import ./clues { calendar }
import ./links { Link, Reason }
import ./town { Town }
import ./wording { name, years }

pub data Step { link: Link, conclusion: Text }

pub fn statement(town: Town, reason: Reason) -> Text {
  match reason {
    :founding => "Nothing here was built before {town.period.first}."
    :survey => "Everything here was standing by {town.period.last}."
    :last_fall => "Everything lost was gone by {town.last_fall()}."
    :lifetime(id) => "{name(town, id)} can’t come down before it’s built."
    :clue(id) => town.clue(id).map(clue => wording.sentence(town, clue)) else "A removed clue."
  }
}

// The links lead from the calendar to a building.
pub fn for_earliest(town: Town, path: [Link]) -> List<Step> {
  claim result.map(step => step.link) == path

  List.filled_by(path.size, at => {
    year = total_gap(path[..at + 1])
    Step { link: path[at], conclusion: "So {name(town, path[at].to)} dates from {year} or later." }
  })
}

// The links lead from a building to the calendar, so they're told from the last to the first.
pub fn for_latest(town: Town, path: [Link]) -> List<Step> {
  claim result.map(step => step.link) == path.reversed()

  List
    .filled_by(path.size, at => {
      year = -total_gap(path[at..])
      Step { link: path[at], conclusion: "So {name(town, path[at].from)} was standing by {year}." }
    })
    .reversed()
}

// The links form a loop. If it passes through the calendar, it's told from there, in real years.
pub fn for_contradiction(town: Town, ring: [Link]) -> List<Step> {
  claim any first in 0..=ring.size {
    result.map(step => step.link) == ring[first..] + ring[..first]
  }

  start = ring.find_where(link => link.from == calendar) else return for_circle(town, ring)
  var path = ring[start..] + ring[..start]
  closing = path.pop() else never
  conclusion =
    "But that has it standing by {-closing.gap}, which is {years(total_gap(ring))} too soon."
  for_earliest(town, path) + [Step { link: closing, conclusion }]
}

// With no year to go by, each building is compared with the first.
fn for_circle(town: Town, ring: [Link]) -> List<Step> {
  claim result.map(step => step.link) == ring

  List.filled_by(ring.size, at => {
    (first, reached) = (name(town, ring[0].from), name(town, ring[at].to))
    when = relative(total_gap(ring[..at + 1]))
    conclusion = if at == ring.size - 1 {
      "But then {first} came {when} itself."
    } else {
      "So {reached} came {when} {first}."
    }

    Step { link: ring[at], conclusion }
  })
}

fn relative(gap: Int) -> Text {
  if gap == 0 { return "no earlier than" }
  if gap > 0 { "at least {years(gap)} after" } else { "at most {years(-gap)} before" }
}

fn total_gap(path: [Link]) -> Int { path.sum(link => link.gap) }
