// Retells a chain as steps that a person can follow, each with what's known so far.
import ./clues { Date, calendar, is_fall }
import ./links { Link, Reason }
import ./town { Town, is_lost }
import ./wording { as_seen_from, event, name, years }

pub data Step { link: Link, conclusion: Text }

pub fn statement(town: Town, reason: Reason) -> Text {
  match reason {
    :founding => "Nothing here was built before {town.period.first}."
    :survey if town.has_losses() => "Everything here was built by {town.period.last}."
    :survey => "Everything here was standing by {town.period.last}."
    :gone_by => "Everything lost was gone by {town.effective_gone_by()}."
    :lifetime(id) => "{name(town, id)} can’t come down before it’s built."
    :clue(id) => town.clue(id).map(clue => wording.sentence(town, clue)) else "A removed clue."
  }
}

// The links lead from the calendar to a date.
pub fn for_earliest(town: Town, path: [Link]) -> List<Step> {
  claim result.map(step => step.link) == path

  List.filled_by(path.size, at => {
    (date, year) = (path[at].to, total_gap(path[..at + 1]))
    verb = if is_fall(date) { "came down in" } else { "dates from" }
    Step { link: path[at], conclusion: "So {name(town, date)} {verb} {year} or later." }
  })
}

// The links lead from a date to the calendar, so they're told from the last to the first.
pub fn for_latest(town: Town, path: [Link]) -> List<Step> {
  claim result.map(step => step.link) == path.reversed()

  List
    .filled_by(path.size, at => {
      (date, year) = (path[at].from, -total_gap(path[at..]))
      Step {
        link: path[at],
        conclusion: "So {name(town, date)} was {state_after(town, date)} by {year}.",
      }
    })
    .reversed()
}

// The links form a loop. If it passes through the calendar, it's told from there, in real years.
pub fn for_contradiction(town: Town, ring: [Link]) -> List<Step> {
  claim any first in 0..=ring.size {
    result.map(step => step.link) == ring[first..] + ring[..first]
  }

  start = ring.find_where(link => link.from == calendar) else return for_circle(town, ring)
  var path = ring[start..] + ring[..start]
  closing = path.pop() else never
  state = state_after(town, closing.from)
  conclusion =
    "But that has it {state} by {-closing.gap}, which is {years(total_gap(ring))} too soon."
  for_earliest(town, path) + [Step { link: closing, conclusion }]
}

// What's sure of a building once this date is past. A lost one may not be standing any more.
fn state_after(town: Town, date: Date) -> Text {
  if is_fall(date) { return "down" }
  if is_lost(town.buildings, date) { "built" } else { "standing" }
}

// With no year to go by, each date is compared with the first.
fn for_circle(town: Town, ring: [Link]) -> List<Step> {
  claim result.map(step => step.link) == ring

  List.filled_by(ring.size, at => {
    (first, reached) = (ring[0].from, ring[at].to)
    when = relative(total_gap(ring[..at + 1]))
    is_last = at == ring.size - 1
    finding = if is_fall(first) or is_fall(reached) {
      "{event(town, reached)} {when} {as_seen_from(town, reached, first)}"
    } else {
      "{name(town, reached)} came {when} {if is_last { "itself" } else { name(town, first) }}"
    }

    Step { link: ring[at], conclusion: "{if is_last { "But then" } else { "So" }} {finding}." }
  })
}

fn relative(gap: Int) -> Text {
  if gap == 0 { return "no earlier than" }
  if gap > 0 { "at least {years(gap)} after" } else { "at most {years(-gap)} before" }
}

fn total_gap(path: [Link]) -> Int { path.sum(link => link.gap) }
