// Why a search that has settled gives exact answers. Each lemma builds a history that fits the
// clues.
import ./chain { Chain }
import ./clues { Clue, Dating, calendar, year_of }
import ./links { Link, all_hold, pivot }
import ./meaning { are_consistent, fits, is_possible }
import ./search {
  Chains, Direction, are_drawn_from, can_hold_away_from, hold_away_from, is_settled,
}
import ./town { Building, Town, has_date }

// The links say just what the clues do, and tie each date to the calendar in both directions.
pub spec fn stand_for(all: [Link], town: Town, clues: [Clue]) -> Bool {
  (every dating: Dating { all_hold(all, dating) == fits(town, clues, dating) })
    and (every link in all { is_in(town, link.from) and is_in(town, link.to) })
    and every building in town.buildings {
      joins(all, calendar, building.id, town.period.first)
        and joins(all, building.id, calendar, -town.period.last)
        and if building.is_lost {
          joins(all, building.id, -building.id, 0)
            and joins(all, -building.id, calendar, -town.effective_gone_by())
        }
    }
}

spec fn is_in(town: Town, id: Int) -> Bool { id == calendar or has_date(town.buildings, id) }

spec fn joins(all: [Link], from: Int, to: Int, years: Int) -> Bool {
  any link in all { link.from == from and link.to == to and link.gap == years }
}

spec fn gap(chains: Chains, id: Int) -> Int { chains.get(id)?.gap else 0 }

spec fn dating_by(buildings: [Building], year: fn(Int) -> Int) -> Dating {
  claim every it in buildings {
    if 1 <= year(it.id) <= 9999 { year_of(result, it.id) == year(it.id) }
  }

  claim every it in buildings {
    if 1 <= year(-it.id) <= 9999 { year_of(result, -it.id) == year(-it.id) }
  }

  first = buildings.first() else return SpecMap<Int, Int>()
  dating_by(buildings[1..], year)
    .with_entry(first.id, max(1, min(year(first.id), 9999)))
    .with_entry(-first.id, max(1, min(year(-first.id), 9999)))
}

spec fn is_finished(chains: Chains, all: [Link], direction: Direction) -> Bool {
  are_drawn_from(chains, all, calendar, direction)
    and is_settled(chains, all, direction)
    and chains.get(calendar)?.gap == 0
}

proof fn reaches_all(
  town: Town,
  clues: [Clue],
  all: [Link],
  chains: Chains,
  origin: Int,
  direction: Direction,
) {
  require stand_for(all, town, clues) and is_settled(chains, all, direction)
  require is_in(town, origin) and chains.has(origin)
  claim every id: Int {
    if is_in(town, id) { chains.has(id) }
  }

  // The search gets from its origin to the calendar, and from there to every date.
  prove chains.has(calendar)
}

// A history that fits the accepted clues keeps every link but the new clue's.
pub proof fn only_new_links_can_break(town: Town, accepted: [Clue], clue: Clue, all: [Link]) {
  require are_consistent(town, accepted)
  require every link in all { link.is_backed_by(town, accepted + [clue]) }
  claim can_hold_away_from(all, pivot(clue))
}

// A chain that left the new clue out would be true of any history that fits the accepted ones.
pub proof fn new_clue_is_to_blame(town: Town, accepted: [Clue], clue: Clue, chain: Chain) {
  require are_consistent(town, accepted) and chain.is_absurd()
  require every link in chain.links { link.is_backed_by(town, accepted + [clue]) }
  claim chain.cites(clue)
}

// The gaps from any one date become a history, once they're shifted to put the calendar at 0.
pub proof fn settling_shows_consistency(
  town: Town,
  clues: [Clue],
  all: [Link],
  chains: Chains,
  origin: Int,
) {
  require stand_for(all, town, clues) and is_settled(chains, all, :forward)
  require is_in(town, origin) and chains.has(origin)
  claim are_consistent(town, clues)

  reaches_all(town, clues, all, chains, origin, :forward)

  dating = dating_by(town.buildings, id => gap(chains, id) - gap(chains, calendar))
  prove every id: Int {
    if is_in(town, id) {
      year_of(dating, id) == gap(chains, id) - gap(chains, calendar)
    }
  }

  // A link that didn't hold would have strengthened a chain, and the search would have gone on.
  prove all_hold(all, dating)
}

// Put off every date by the same number of years from its earliest, but none past its latest.
proof fn year_between_is_possible(
  town: Town,
  clues: [Clue],
  all: [Link],
  forward: Chains,
  backward: Chains,
  date: Int,
  year: Int,
) {
  require stand_for(all, town, clues) and has_date(town.buildings, date)
  require is_finished(forward, all, :forward) and is_finished(backward, all, :backward)
  require gap(forward, date) <= year <= -gap(backward, date)
  claim is_possible(town, clues, date, year)

  reaches_all(town, clues, all, forward, calendar, :forward)
  reaches_all(town, clues, all, backward, calendar, :backward)

  delay = year - gap(forward, date)
  dating = dating_by(town.buildings, id => min(gap(forward, id) + delay, -gap(backward, id)))
  prove every id: Int {
    if is_in(town, id) {
      year_of(dating, id) == min(gap(forward, id) + delay, -gap(backward, id))
    }
  }

  prove all_hold(all, dating)
}

pub proof fn ends_are_exact(
  town: Town,
  clues: [Clue],
  all: [Link],
  forward: Chains,
  backward: Chains,
  date: Int,
) {
  require stand_for(all, town, clues)
    and has_date(town.buildings, date)
    and are_consistent(town, clues)
  require is_finished(forward, all, :forward) and is_finished(backward, all, :backward)

  spec earliest = gap(forward, date)
  spec latest = -gap(backward, date)
  claim forward.has(date) and backward.has(date)
  claim town.period.first <= earliest <= latest <= town.last_year_for(date)
  claim every year: Int {
    (earliest <= year <= latest) == is_possible(town, clues, date, year)
  }

  reaches_all(town, clues, all, forward, calendar, :forward)
  reaches_all(town, clues, all, backward, calendar, :backward)
  prove every dating: Dating {
    if fits(town, clues, dating) { earliest <= year_of(dating, date) <= latest }
  }

  prove every year in earliest..=latest { is_possible(town, clues, date, year) } by {
    year_between_is_possible(town, clues, all, forward, backward, date, year)
  }
}
