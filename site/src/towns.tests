// Towns for the tests to start from.
import ./clues { Clue, Date, Fact, Id, Period, Year }
import ./sample
import ./town { Building, Town }

pub const chapel: Id = 1
pub const bank: Id = 2
pub const inn: Id = 3

// A town of three buildings, whose clues are numbered from 1.
pub fn town_with(
  facts: [(Date, Fact)],
  period: Period = Period { first: 1800, last: 1900 },
  lost: [Id] = [],
  gone_by: Year? = none,
) -> Town {
  var town = Town("Testbury", period)
  town.put_building(Building { id: chapel, name: "Chapel", kind: :chapel })
  town.put_building(Building { id: bank, name: "Bank", kind: :bank })
  town.put_building(Building { id: inn, name: "Inn", kind: :inn })
  town.set_period(period, gone_by)
  for id in lost { lose(edit town, id) }
  for (subject, fact) in facts {
    town.put_clue(Clue { id: town.new_clue_id(), subject, fact })
  }

  town
}

pub fn lose(edit town: Town, id: Id) {
  town.put_building(Building { ..town.building(id) else panic("no such building"), is_lost: true })
}

// Only a file that was written by hand would have these ids.
pub fn town_with_largest_ids() -> Town {
  var town = town_with([])
  town.put_building(Building { id: Int.max_value(), name: "Mill", kind: :windmill })
  town.put_clue(Clue { id: Int.max_value(), subject: Int.max_value(), fact: :after_year(1850) })
  town
}

// Copperwick's ranges as it first opens, along the street.
pub const copperwick_spans = [
  (1798, 1812), (1790, 1800), (1866, 1890), (1803, 1827), (1822, 1847), (1823, 1857), (1858, 1874),
  (1826, 1873), (1866, 1866), (1876, 1900),
]

// The same as the nameplates give them, apart from the buildings with these ids.
pub fn copperwick_ranges(except: [(Id, Str)] = []) -> List<Text> {
  var ranges = List<Text>()
  for (earliest, latest) in copperwick_spans {
    ranges.push(if earliest == latest { "{earliest}" } else { "{earliest}–{latest}" })
  }

  for (id, range) in except { ranges[id - 1] = range }
  ranges
}

// Copperwick with Heron Inn lost. It was standing in 1850, and Savings Bank is on its site.
pub fn copperwick_without_inn() -> Town {
  var town = sample.copperwick()
  lose(edit town, 4)
  town.put_clue(Clue { id: 16, subject: 4, fact: :standing_in(1850) })
  town.put_clue(Clue { id: 17, subject: 6, fact: :on_site_of(4) })
  town
}
