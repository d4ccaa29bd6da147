// Why losing a building changes no year in which any was built. A history of the town as it was is
// still one afterward, if the building comes down as late as it can.
import ./clues { Clue, Dating, Id, year_of }
import ./meaning { are_about, are_consistent, fits, in_force, is_possible }
import ./town { Building, Town, has_all_of, has_date, is_lost }

pub spec fn is_after_losing(before: Town, ticked: Building, after: Town) -> Bool {
  ticked.is_lost
    and not has_date(before.buildings, -ticked.id)
    and after.buildings == before.buildings.map(it => if it.id == ticked.id { ticked } else { it })
    and after.period == before.period
    and after.gone_by == before.gone_by
}

spec fn with_late_fall(dating: Dating, town: Town, id: Id) -> Dating {
  dating.with_entry(-id, town.effective_gone_by())
}

// Such a clue said nothing before, and can't be true afterward.
spec fn is_too_late(clue: Clue, town: Town, id: Id) -> Bool {
  clue.subject == id and clue.fact is :standing_in(year) and year > town.effective_gone_by()
}

// The two sets of clues allow the same years for the buildings to have gone up.
spec fn agree(before: Town, older: [Clue], after: Town, newer: [Clue], id: Id) -> Bool {
  every dating: Dating {
    (if fits(after, newer, dating) { fits(before, older, dating) })
      and if fits(before, older, dating) { fits(after, newer, with_late_fall(dating, before, id)) }
  }
}

proof fn clue_carries_over(
  before: Town,
  ticked: Building,
  after: Town,
  clue: Clue,
  dating: Dating,
) {
  require is_after_losing(before, ticked, after) and has_all_of(before.buildings, clue)
  claim if clue.allows(after.buildings, dating) { clue.allows(before.buildings, dating) }
  claim if clue.allows(before.buildings, dating) and not is_too_late(clue, before, ticked.id) {
    clue.allows(after.buildings, with_late_fall(dating, before, ticked.id))
  }

  claim if is_too_late(clue, before, ticked.id) {
    (if fits(before, [], dating) { clue.allows(before.buildings, dating) })
      and if fits(after, [], dating) { not clue.allows(after.buildings, dating) }
  }
}

proof fn clues_in_force_agree(before: Town, ticked: Building, after: Town, clues: [Clue]) {
  require is_after_losing(before, ticked, after) and are_about(before, clues)
  claim agree(before, in_force(before, clues), after, in_force(after, clues), ticked.id)

  newest = clues.last() else return
  earlier = clues[..clues.size - 1]
  clues_in_force_agree(before, ticked, after, earlier)
  (older, newer) = (in_force(before, earlier), in_force(after, earlier))
  if is_too_late(newest, before, ticked.id) {
    // It goes into dispute, but it ruled out no history while it was in force.
    prove every dating: Dating {
      fits(before, older + [newest], dating) == fits(before, older, dating)
        and not fits(after, newer + [newest], dating)
    } by {
      clue_carries_over(before, ticked, after, newest, dating)
    }
  } else {
    prove every dating: Dating {
      (if fits(after, newer + [newest], dating) { fits(before, older + [newest], dating) })
        and if fits(before, older + [newest], dating) {
          fits(after, newer + [newest], with_late_fall(dating, before, ticked.id))
        }
    } by {
      clue_carries_over(before, ticked, after, newest, dating)
    }

    prove are_consistent(before, older + [newest]) == are_consistent(after, newer + [newest])
  }
}

pub proof fn same_years_are_possible(before: Town, ticked: Building, after: Town, building: Id) {
  require is_after_losing(before, ticked, after)
  claim every year: Int {
    is_possible(before, in_force(before, before.clues), building, year)
      == is_possible(after, in_force(after, before.clues), building, year)
  }

  clues_in_force_agree(before, ticked, after, before.clues)
}
