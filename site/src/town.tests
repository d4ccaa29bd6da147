import ./clues { Delay, fall_of }
import ./towns { bank, chapel, inn, town_with }

test "a building that's removed takes just its own clues with it" {
  var town = town_with([
    (bank, :after(chapel, Delay {})),
    (chapel, :after_year(1820)),
    (inn, :within(bank, 5)),
  ])
  town.remove_building(chapel)
  expect town.buildings.map(it => it.name) == ["Bank", "Inn"]
  expect town.clues.map(it => it.id) == [3]
}

test "a building that's no longer lost loses just the clues about its fall" {
  var town = town_with(
    [
      (bank, :after(fall_of(inn), Delay {})),
      (inn, :after_year(1820)),
      (fall_of(inn), :before_year(1890)),
      (fall_of(bank), :after(inn, Delay {})),
    ],
    lost: [bank, inn],
  )
  town.put_building(Building { id: inn, name: "Swan", kind: :inn, is_lost: true })
  expect town.clues.size == 4
  town.put_building(Building { id: inn, name: "Swan", kind: :inn })
  expect town.clues.map(it => it.id) == [2, 4]
  town.remove_building(bank)
  expect town.clues.map(it => it.id) == [2]
}

test "a clue whose source is corrected keeps its place, and one that says more goes last" {
  var town = town_with([(chapel, :after_year(1820)), (inn, :before_year(1850))])
  town.put_clue(Clue { ..town.clues[0], source: "The parish register" })
  expect town.clues.map(it => it.source) == ["The parish register", ""]
  town.put_clue(Clue { id: 1, subject: bank, fact: :after_year(1830) })
  expect town.clues.map(it => it.subject) == [inn, bank]
}

test "a town reads back from JSON, unless it has been damaged" {
  town = town_with([(bank, :after(chapel, Delay { least: 2, most: 9 }))])
  text = json.encode(town)
  expect json.try_decode<Town>(text) == town
  expect json.try_decode<Town>(text.replace(`"subject":2`, `"subject":7`)) is none
  expect json.try_decode<Town>(text.replace(`"id":3`, `"id":2`)) is none
  expect json.try_decode<Town>(text.replace(`"most":9`, `"most":1`)) is none
  expect json.try_decode<Town>(text.replace("1900", "1700")) is none
}

test unused_id {
  []                         => 1
  [8, 15, 7]                 => 16
  [Int.max_value() - 1]      => Int.max_value()
  [2, Int.max_value(), 1, 4] => 3
}
