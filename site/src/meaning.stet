// What a town's clues allow, said plainly. None of this runs. It's what the code is proved against.
import ./clues { Clue, Dating, year_of }
import ./town { Building, Town, has_all_of }

// Whether history could have gone this way.
pub spec fn fits(town: Town, clues: [Clue], dating: Dating) -> Bool {
  is_in_period(town, dating)
    and are_falls_in_order(town, dating)
    and every clue in clues { clue.allows(town.buildings, dating) }
}

spec fn is_in_period(town: Town, dating: Dating) -> Bool {
  every building in town.buildings {
    town.period.first <= year_of(dating, building.id) <= town.period.last
  }
}

// A lost building comes down in the year that it's built or later, and by the year when all had.
spec fn are_falls_in_order(town: Town, dating: Dating) -> Bool {
  every building in town.buildings {
    if building.is_lost {
      year_of(dating, building.id)
        <= year_of(dating, -building.id)
        <= (town.gone_by else town.period.last)
    }
  }
}

// A building stands from the year that it's built through the year that it comes down.
pub spec fn is_standing(building: Building, dating: Dating, year: Int) -> Bool {
  year_of(dating, building.id) <= year and not is_down(building, dating, year)
}

pub spec fn is_down(building: Building, dating: Dating, year: Int) -> Bool {
  building.is_lost and year_of(dating, -building.id) < year
}

pub spec fn are_consistent(town: Town, clues: [Clue]) -> Bool {
  any dating: Dating { fits(town, clues, dating) }
}

// Whether the clues allow the date to be that year.
pub spec fn is_possible(town: Town, clues: [Clue], date: Int, year: Int) -> Bool {
  any dating: Dating { fits(town, clues, dating) and year_of(dating, date) == year }
}

pub spec fn are_about(town: Town, clues: [Clue]) -> Bool {
  every clue in clues { has_all_of(town.buildings, clue) }
}

// A clue is in force unless it's set aside, or contradicts the older clues that are in force.
pub spec fn in_force(town: Town, clues: [Clue]) -> [Clue] {
  claim every clue in result { clues.has(clue) and not clue.is_set_aside }

  newest = clues.last() else return []
  older = in_force(town, clues[..clues.size - 1])
  if not newest.is_set_aside and are_consistent(town, older + [newest]) {
    older + [newest]
  } else {
    older
  }
}
