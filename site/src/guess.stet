// Quickly finds one history that fits the clues in force, which saves a search for each of them.
// Nothing proves that it's a good guess. `review` checks it, so a bad one could only cost time.
import ./clues { Clue, Dating, calendar, fall_of, is_fall, year_of }
import ./links { Link }
import ./meaning { fits }
import ./town { Town }

// A year for each date.
pub type Guess { years: Map<Int, Int> }
  claim every _, year in @years { 1 <= year <= 9999 }

// The links in force that start at each date.
type Onward = Map<Int, List<Link>>

// Every date starts in the town's first year, and is put off just as far as the clues require.
pub fn Guess.new(town: Town) -> Guess {
  claim fits(town, [], result.dating())

  var guess = Guess { years: Map.of(town.buildings, it => (Int(it.id), Int(town.period.first))) }
  for at, building in town.buildings {
    invariant every it in town.buildings { guess.years.get(it.id) == Int(town.period.first) }
    invariant every it in town.buildings[..at] {
      if it.is_lost { guess.years.get(-it.id) == Int(town.period.first) }
    }

    if building.is_lost { guess.years[fall_of(building.id)] = town.period.first }
  }

  var onward: Onward = Map()
  for clue in town.clues {
    if clue.is_set_aside { continue }
    added = links.of_clue(town.buildings, clue)
    for link in added { onward.get_or_insert(link.from, []).push(link) }
    match guess.put_off(town, added, onward) {
      some(later) => guess = later
      none => for link in added { _ = onward.get_or_insert(link.from, []).pop() }
    }
  }

  guess
}

// Moves dates to later years until the added links hold too, or gives none if they never will.
fn Guess.put_off(self, town: Town, added: [Link], onward: Onward) -> Guess? {
  proved require fits(town, [], @dating())
  claim if result is some(later) { fits(town, [], later.dating()) }

  var later = copy self, pending: List<Link> = copy added

  // A delay that's passed on more times than there are dates is going round in a circle.
  for _ in 0..=@years.size {
    var moved = Set<Int>()
    for link in pending {
      if later.keeps(link) { continue }
      year = later.year(link.from) + link.gap
      if link.to == calendar or year > town.last_year_for(link.to) { return none }
      later.years[link.to] = year
      moved.add(link.to)

      // A lost building can't come down before it's built.
      if is_fall(link.to) { continue }
      fall = fall_of(link.to)
      if later.years.get(fall) is some(fall_year) and fall_year < year {
        later.years[fall] = year
        moved.add(fall)
      }
    }

    if moved.is_empty() { return later }
    pending.clear()
    for date in moved { pending.extend(onward.get(date) else continue) }
  }

  none
}

pub fn Guess.agrees_with(self, town: Town, clue: Clue) -> Bool {
  claim result == clue.allows(town.buildings, @dating())

  links.of_clue(town.buildings, clue).all(link => @keeps(link))
}

fn Guess.keeps(self, link: Link) -> Bool { @year(link.to) >= @year(link.from) + link.gap }

fn Guess.year(self, date: Int) -> Int {
  claim result == year_of(@dating(), date)

  if date == calendar { 0 } else { @years.get(date) else 0 }
}

pub spec fn Guess.dating(self) -> Dating { SpecMap.of(@years) }
