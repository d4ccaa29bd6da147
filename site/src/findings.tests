import ./clues { Delay, Period, fall_of }
import ./sketches { Sketch }
import ./town { Building }
import ./towns { bank, chapel, inn, lose, town_with, town_with_largest_ids }
import ./wording { span }

test "a clue that contradicts older ones is disputed, and newer ones still count" {
  found = review(town_with([
    (chapel, :after_year(1850)),
    (inn, :after_year(1810)),
    (bank, :after(chapel, Delay {})),
    (bank, :before_year(1852)),
    (bank, :before_year(1860)),
  ]))
  expect found.in_force.map(it => it.id) == [1, 2, 3, 5]
  expect found.disputes.map(it => it.clue.id) == [4]
  expect found.disputes[0].chain.links.map(it => it.reason) == [:clue(4), :clue(1), :clue(3)]
  expect found.ranges.of_date(bank) == ranges.Range { earliest: 1852, latest: 1859 }
}

test "setting an older clue aside ends the dispute" {
  var town = town_with([(bank, :after_year(1850)), (bank, :before_year(1840))])
  town.put_clue(Clue { ..town.clues[0], is_set_aside: true })
  found = review(town)
  expect found.disputes.is_empty()
  expect found.ranges.of_date(bank) == ranges.Range { earliest: 1800, latest: 1839 }
}

test "the first and last years there are can be weighed" {
  found = review(
    town_with(
      [
        (chapel, :after_year(9999)),
        (chapel, :before_year(1)),
        (bank, :after(inn, Delay { least: 9999 })),
        (bank, :after(inn, Delay { least: 9998, most: 9999 })),
        (chapel, :within(bank, 9999)),
      ],
      period: Period { first: 1, last: 9999 },
    )
  )
  expect found.disputes.map(it => (it.clue.id, it.chain.gap)) == [(1, 1), (2, 1), (3, 1)]
  expect [chapel, bank, inn].map(id => span(found.ranges.of_date(id))) == ["1–9999", "9999", "1"]
}

test "a building can be missing in the first and last years there are" {
  found = review(
    town_with(
      [
        (chapel, :not_standing_in(9999)),
        (fall_of(inn), :not_standing_in(1)),
        (inn, :not_standing_in(1)),
        (fall_of(inn), :not_standing_in(9999)),
      ],
      period: Period { first: 1, last: 9999 },
      lost: [inn],
    )
  )
  expect found.disputes.map(it => (it.clue.id, it.chain.gap)) == [(1, 1), (2, 1)]
  expect span(found.ranges.of_date(inn)) == "2–9998"
}

test "a chain can pass through both of a building's dates" {
  town = town_with([(inn, :after_year(1865)), (fall_of(inn), :before_year(1860))], lost: [inn])
  chain = review(town).disputes[0].chain
  expect chain.links.map(it => it.reason) == [:clue(2), :clue(1), :lifetime(inn)] and chain.gap == 7
}

test "the building with the largest id can be lost, in the last year there is" {
  var town = town_with_largest_ids()
  lose(edit town, Int.max_value())
  town.set_period(town.period, 9999)
  expect review(town).ranges.of_date(-Int.max_value())
    == ranges.Range { earliest: 1851, latest: 9999 }
}

// With more buildings, a clue's effect has further to travel.
type Address = Int where 1 <= it <= 8

test "in a longer street, the clues in force are those that a search for each would accept" (
  drawn: List<(Address, Address, Sketch)>,
) {
  var town = town_with([], period: Period { first: 1801, last: 1812 })
  for id in 4..=8 {
    town.put_building(Building { id, name: "Number {id}", kind: :house })
  }

  for (subject, other, sketch) in drawn {
    (_, fact) = sketch.saying(subject, other)
    town.put_clue(Clue { id: town.new_clue_id(), subject, fact, is_set_aside: sketch.low == 7 })
  }

  var accepted = List<Clue>()
  for clue in town.clues.filter(it => not it.is_set_aside) {
    if ranges.contradiction(town, accepted, clue) is none { accepted.push(clue) }
  }

  expect review(town).in_force == accepted

  // So none of them needed that search. Towns this large are too costly for `review`'s tested
  // claim.
  guess = Guess(town)
  expect accepted.all(clue => guess.agrees_with(town, clue))
}

test "a delay travels the whole street, though its clues were entered from the far end" {
  var town = town_with([])
  for id in 4..=30 {
    town.put_building(Building { id, name: "Number {id}", kind: :house })
  }

  for id in reverse 2..=30 {
    town.put_clue(Clue { id, subject: id, fact: :after(id - 1, Delay {}) })
  }

  town.put_clue(Clue { id: 1, subject: 1, fact: :after_year(1870) })
  found = review(town)
  expect found.disputes.is_empty() and span(found.ranges.of_date(30)) == "1900"
}
