// Small towns for the tests of the rules.
import ./clues { Clue, Fact, Id, Period }
import ./town { Building, Town }

pub const chapel: Id = 1
pub const bank: Id = 2
pub const inn: Id = 3

// A town of three buildings, whose clues are numbered from 1.
pub fn town_with(facts: [(Id, Fact)], period: Period = Period { first: 1800, last: 1900 }) -> Town {
  var town = Town("Testbury", period)
  town.put_building(Building { id: chapel, name: "Chapel", kind: :chapel })
  town.put_building(Building { id: bank, name: "Bank", kind: :bank })
  town.put_building(Building { id: inn, name: "Inn", kind: :inn })
  for (subject, fact) in facts {
    town.put_clue(Clue { id: town.new_clue_id(), subject, fact })
  }

  town
}
