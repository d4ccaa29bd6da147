// What a change to the town does to the dates.
import ./clues { Clue, Date, building_of, fall_of }
import ./dated { Dated }
import ./direction { isolated }
import ./findings { review }
import ./ranges { Range }
import ./town { Town }
import ./wording { span, verb }

// `name` and `is_lost` are those of the date's building.
pub data Shift { key date: Date, name: Text, is_lost: Bool, was: Range, now: Range }

// Only a date that's there both before and after can shift.
pub fn shifts(before: [Dated], after: [Dated]) -> List<Shift> {
  claim every shift in result {
    shift.was != shift.now
      and before.any(it => has_range(it, shift.date, shift.was))
      and after.any(it => it.name == shift.name and has_range(it, shift.date, shift.now))
  }

  claim every now in after {
    if before.first_where(it => it.id == now.id) is some(was) {
      (if was.built != now.built { result.any(shift => shift.date == now.id) })
        and if was.fall is not none and now.fall is not none and was.fall != now.fall {
          result.any(shift => shift.date == -now.id)
        }
    }
  }

  var moved = List<Shift>()
  for now in after {
    was = before.first_where(it => it.id == now.id) else continue
    if was.built != now.built {
      moved.push(Shift {
        date: now.id,
        name: now.name,
        is_lost: now.fall is not none,
        was: was.built,
        now: now.built,
      })
    }

    if was.fall is some(from) and now.fall is some(to) and from != to {
      moved.push(Shift { date: fall_of(now.id), name: now.name, is_lost: true, was: from, now: to })
    }
  }

  moved
}

spec fn has_range(building: Dated, date: Int, range: Range) -> Bool {
  (date == building.id and building.built == range)
    or (date == -building.id and building.fall == range)
}

// A name is enough for a building that has only one date.
pub fn Shift.label(self) -> Text {
  if @is_lost { "{isolated(@name)} {verb(@date)}" } else { isolated(@name) }
}

// Dates can shift even if the clue ends up in dispute, since it no longer says what it used to.
pub data Outcome { is_disputed: Bool, shifts: List<Shift> }

// What saving the clue would do to a town whose dates are now `before`.
pub fn forecast(town: Town, before: [Dated], clue: Clue) -> Outcome {
  trial = town.with_clue(clue)
  found = review(trial)
  Outcome {
    is_disputed: found.dispute_over(clue.id) is not none,
    shifts: shifts(before, dated.along_street(trial, found)),
  }
}

pub fn summary(moved: [Shift]) -> Text {
  match Set.of(moved.map(it => building_of(it.date))).size {
    0 => "No dates changed."
    1 => moved.map(retold).join(" ")
    count => "The dates of {count} buildings {verb_for(moved)}."
  }
}

fn retold(shift: Shift) -> Text {
  subject = if shift.is_lost { "The year that {shift.label()}" } else { shift.label() }
  "{subject} went from {span(shift.was)} to {span(shift.now)}."
}

fn verb_for(moved: [Shift]) -> Text {
  if moved.all(it => is_inside(it.now, it.was)) { return "narrowed" }
  if moved.all(it => is_inside(it.was, it.now)) { "widened" } else { "changed" }
}

fn is_inside(inner: Range, outer: Range) -> Bool {
  outer.earliest <= inner.earliest and inner.latest <= outer.latest
}
