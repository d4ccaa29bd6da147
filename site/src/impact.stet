// What a change to the town does to the dates.
import ./clues { Clue, Id }
import ./dated { Dated }
import ./findings { review }
import ./ranges { Range }
import ./town { Town }
import ./wording { span }

pub data Shift { key id: Id, name: Text, was: Range, now: Range }

pub fn shifts(before: [Dated], after: [Dated]) -> List<Shift> {
  claim every shift in result {
    shift.was != shift.now
      and before.any(it => it.id == shift.id and it.range == shift.was)
      and after.any(it => it.id == shift.id and it.name == shift.name and it.range == shift.now)
  }

  claim every now in after {
    if before.first_where(it => it.id == now.id) is some(was) and was.range != now.range {
      result.any(shift => shift.id == now.id)
    }
  }

  after.filter_map(it => {
    was = try before.first_where(earlier => earlier.id == it.id)?.range
    if was == it.range { none } else { Shift { id: it.id, name: it.name, was, now: it.range } }
  })
}

// Dates can shift even if the clue ends up in dispute, since it no longer says what it used to.
pub data Outcome { is_disputed: Bool, shifts: List<Shift> }

// What saving the clue would do to a town whose dates are now `before`.
pub fn forecast(town: Town, before: [Dated], clue: Clue) -> Outcome {
  trial = town.with_clue(clue)
  found = review(trial)
  Outcome {
    is_disputed: found.dispute_over(clue.id) is not none,
    shifts: shifts(before, dated.along_street(trial, found)),
  }
}

pub fn summary(moved: [Shift]) -> Text {
  match moved {
    [] => "No dates changed."
    [only] => "{only.name} went from {span(only.was)} to {span(only.now)}."
    else => "The dates of {moved.size} buildings {verb_for(moved)}."
  }
}

fn verb_for(moved: [Shift]) -> Text {
  if moved.all(it => is_inside(it.now, it.was)) { return "narrowed" }
  if moved.all(it => is_inside(it.was, it.now)) { "widened" } else { "changed" }
}

fn is_inside(inner: Range, outer: Range) -> Bool {
  outer.earliest <= inner.earliest and inner.latest <= outer.latest
}
