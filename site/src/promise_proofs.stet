// The lemmas behind promises.stet. The first is for rule 1, and the rest are for rule 2.
part of promises

// Every history has the date within its range, and some have it at each end or in the given year.
proof fn range_decides(town: Town, clues: [Clue], date: Int, range: Range, year: Int) {
  require range.is_exact(town, clues, date)
  claim every dating: Dating {
    if fits(town, clues, dating) { range.earliest <= year_of(dating, date) <= range.latest }
  }

  claim is_possible(town, clues, date, range.earliest)
    and is_possible(town, clues, date, range.latest)
  claim if range.earliest <= year <= range.latest { is_possible(town, clues, date, year) }

  prove every dating: Dating {
    if fits(town, clues, dating) { is_possible(town, clues, date, year_of(dating, date)) }
  }
}

spec fn have_same_street(one: Town, other: Town) -> Bool {
  one.buildings == other.buildings and one.period == other.period and one.gone_by == other.gone_by
}

proof fn same_street_same_verdicts(one: Town, other: Town, clues: [Clue]) {
  require have_same_street(one, other)
  claim in_force(one, clues) == in_force(other, clues)

  newest = clues.last() else return
  same_street_same_verdicts(one, other, clues[..clues.size - 1])
  tried = in_force(one, clues[..clues.size - 1]) + [newest]
  prove every dating: Dating { fits(one, tried, dating) == fits(other, tried, dating) }
}

spec fn is_drawn_in(before: Town, after: Town) -> Bool {
  before.buildings == after.buildings
    and before.period.first <= after.period.first
    and after.period.last <= before.period.last
    and (after.gone_by else after.period.last) <= (before.gone_by else before.period.last)
}

proof fn shorter_period_same_verdicts(before: Town, after: Town, clues: [Clue]) {
  require is_drawn_in(before, after) and are_consistent(after, in_force(before, clues))
  claim in_force(after, clues) == in_force(before, clues)

  newest = clues.last() else return
  older = in_force(before, clues[..clues.size - 1])
  prove every dating: Dating {
    if fits(after, in_force(before, clues), dating) { fits(after, older, dating) }
  }

  shorter_period_same_verdicts(before, after, clues[..clues.size - 1])
  prove every dating: Dating {
    if fits(after, older + [newest], dating) { fits(before, older + [newest], dating) }
  }
}

proof fn set_aside_has_no_say(town: Town, clues: [Clue], id: Int) {
  require every clue in clues { clue.id != id or clue.is_set_aside }
  claim in_force(town, clues.filter(it => it.id != id)) == in_force(town, clues)

  newest = clues.last() else return
  older = clues[..clues.size - 1]
  set_aside_has_no_say(town, older, id)
  prove clues.filter(it => it.id != id)
    == older.filter(it => it.id != id) + if newest.id != id { [newest] } else { [] }
}

proof fn more_evidence_never_widens(before: Town, after: Town, date: Int) {
  spec older = in_force(before, before.clues)
  spec newer = in_force(after, after.clues)

  require is_drawn_in(before, after) and every clue in older { newer.has(clue) }
  require has_date(before.buildings, date) and review(before) returns _ and review(after) returns _

  spec was = review(before).ranges.of_date(date)
  spec now = review(after).ranges.of_date(date)
  claim was.earliest <= now.earliest <= now.latest <= was.latest

  prove every dating: Dating {
    if fits(after, newer, dating) { fits(before, older, dating) }
  }

  prove is_possible(after, newer, date, now.earliest)
    and is_possible(after, newer, date, now.latest)
  prove is_possible(before, older, date, now.earliest)
    and is_possible(before, older, date, now.latest)
}
