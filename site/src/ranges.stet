// Narrows each of a town's dates to the years that some clues allow, or shows that they allow none.
import ./chain { Chain }
import ./clues { Clue, Dating, Id, calendar, year_of }
import ./links { Link, all_hold }
import ./meaning { are_about, are_consistent, fits, is_possible }
import ./range_proofs
import ./search { Chains, strongest_chains }
import ./town { Town, has_date }

// The years that a date may be.
pub data Range { earliest: Int, latest: Int }

pub fn Range.size(self) -> Int { @latest - @earliest + 1 }

// A chain from the calendar to a date gives its earliest year, and one back gives its latest.
pub type Ranges { from_calendar: Chains, to_calendar: Chains }

pub fn Ranges.why_earliest(self, date: Int) -> read Chain {
  @from_calendar.get(date) else panic("no such date")
}

pub fn Ranges.why_latest(self, date: Int) -> read Chain {
  @to_calendar.get(date) else panic("no such date")
}

pub fn Ranges.of_date(self, date: Int) -> Range {
  Range { earliest: @why_earliest(date).gap, latest: -@why_latest(date).gap }
}

// Each date's range holds every year that's possible for it, and no other.
pub spec fn Ranges.are_exact(self, town: Town, clues: [Clue]) -> Bool {
  every date: Int {
    if has_date(town.buildings, date) { @is_exact_for(town, clues, date) }
  }
}

spec fn Ranges.is_exact_for(self, town: Town, clues: [Clue], date: Int) -> Bool {
  @from_calendar.has(date) and @to_calendar.has(date) and @of_date(date).is_exact(town, clues, date)
}

pub spec fn Range.is_exact(self, town: Town, clues: [Clue], date: Int) -> Bool {
  town.period.first <= @earliest <= @latest <= town.last_year_for(date) and every year: Int {
    (@earliest <= year <= @latest) == is_possible(town, clues, date, year)
  }
}

// Each end of a range is explained by a chain to or from its date, made of these clues.
pub spec fn Ranges.are_explained(self, town: Town, clues: [Clue]) -> Bool {
  every date: Int {
    if has_date(town.buildings, date) {
      @from_calendar.has(date)
        and @to_calendar.has(date)
        and leads(@why_earliest(date), calendar, date, town, clues)
        and leads(@why_latest(date), date, calendar, town, clues)
    }
  }
}

spec fn leads(chain: Chain, from: Int, to: Int, town: Town, clues: [Clue]) -> Bool {
  chain.start == from
    and chain.end == to
    and every link in chain.links { link.is_backed_by(town, clues) }
}

pub fn links_of(town: Town, clues: [Clue]) -> List<Link> {
  proved require are_about(town, clues)
  claim range_proofs.stand_for(result, town, clues)
  claim every link in result { link.is_backed_by(town, clues) }

  clues.flat_map(it => links.of_clue(town.buildings, it))
    + town.buildings.flat_map(it => links.of_building(town, it))
}

pub fn narrow(town: Town, clues: [Clue]) -> Ranges {
  proved require are_about(town, clues) and are_consistent(town, clues)
  claim terminates
  claim never panics
  claim result.are_exact(town, clues)
  claim result.are_explained(town, clues)

  all = links_of(town, clues)
  ranges = Ranges {
    from_calendar: strongest_chains(all, calendar, :forward) catch _ { never },
    to_calendar: strongest_chains(all, calendar, :backward) catch _ { never },
  }

  prove every date: Int {
    if has_date(town.buildings, date) { ranges.is_exact_for(town, clues, date) }
  } by {
    if has_date(town.buildings, date) {
      range_proofs.ends_are_exact(town, clues, all, ranges.from_calendar, ranges.to_calendar, date)
    }
  }

  ranges
}

// Looks for the shortest contradiction between a clue and those that have been accepted.
pub fn contradiction(town: Town, accepted: [Clue], clue: Clue) -> Chain? {
  proved require are_about(town, accepted + [clue]) and are_consistent(town, accepted)
  claim terminates
  claim never panics
  claim (result is none) == are_consistent(town, accepted + [clue])
  claim if result is some(chain) {
    chain.is_absurd() and every link in chain.links { link.is_backed_by(town, accepted + [clue]) }
  }

  claim if result is some(chain) { chain.cites(clue) and chain.visits_no_date_twice() }

  clues = accepted + [clue]
  all = links_of(town, clues)

  // Any contradiction has to pass through the new clue's pivot, so the search starts there.
  proof range_proofs.only_new_links_can_break(town, accepted, clue, all)
  chains = strongest_chains(all, links.pivot(clue), :forward) catch found {
    proof range_proofs.new_clue_is_to_blame(town, accepted, clue, found.chain)
    return found.chain
  }

  proof range_proofs.settling_shows_consistency(town, clues, all, chains, links.pivot(clue))
  none
}
