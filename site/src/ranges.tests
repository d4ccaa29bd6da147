import ./clues { Date, Delay, Fact, Period }
import ./towns { bank, chapel, inn, town_with }

fn ranges_with(facts: [(Date, Fact)]) -> List<(Int, Int)> {
  town = town_with(facts)
  found = narrow(town, town.clues)
  town.buildings.map(it => (found.of_date(it.id).earliest, found.of_date(it.id).latest))
}

test "with no clues, any year of the town's period will do" {
  expect ranges_with([]) == [(1800, 1900), (1800, 1900), (1800, 1900)]
}

test "the bank came after the chapel and before 1850" {
  found = ranges_with([(bank, :after(chapel, Delay {})), (bank, :before_year(1850))])
  expect found == [(1800, 1848), (1801, 1849), (1800, 1900)]
}

test "one firm date spreads along the clues in both directions" {
  found = ranges_with([
    (chapel, :before(bank, Delay { least: 5, most: 12 })),
    (inn, :within(bank, 3)),
    (bank, :during(Period { first: 1840, last: 1841 })),
  ])
  expect found == [(1828, 1836), (1840, 1841), (1837, 1844)]
}

test "three buildings can't each follow the next" {
  town = town_with([
    (bank, :after(chapel, Delay {})),
    (inn, :after(bank, Delay {})),
    (chapel, :after(inn, Delay {})),
  ])
  chain = contradiction(town, town.clues[..2], town.clues[2]) else panic("it wasn't found")
  expect chain.links.map(link => link.reason) == [:clue(1), :clue(2), :clue(3)]
  expect chain.gap == 3
}
