import ./clues { Date, Delay, Fact, Period, fall_of }
import ./dated
import ./links { Reason }
import ./town { Building }
import ./towns { bank, chapel, inn, town_with }
import ./wording { span }

test "a clue that contradicts older ones is disputed, and newer ones still count" {
  found = review(town_with([
    (chapel, :after_year(1850)),
    (inn, :after_year(1810)),
    (bank, :after(chapel, Delay {})),
    (bank, :before_year(1852)),
    (bank, :before_year(1860)),
  ]))
  expect found.in_force.map(it => it.id) == [1, 2, 3, 5]
  expect found.disputes.map(it => it.clue.id) == [4]
  expect found.disputes[0].chain.links.map(it => it.reason) == [:clue(4), :clue(1), :clue(3)]
  expect found.ranges.of_date(bank) == ranges.Range { earliest: 1852, latest: 1859 }
}

test "setting an older clue aside ends the dispute" {
  var town = town_with([(bank, :after_year(1850)), (bank, :before_year(1840))])
  town.put_clue(Clue { ..town.clues[0], is_set_aside: true })
  found = review(town)
  expect found.disputes.is_empty()
  expect found.ranges.of_date(bank) == ranges.Range { earliest: 1800, latest: 1839 }
}

test "the first and last years there are can be weighed" {
  found = review(
    town_with(
      [
        (chapel, :after_year(9999)),
        (chapel, :before_year(1)),
        (bank, :after(inn, Delay { least: 9999 })),
        (bank, :after(inn, Delay { least: 9998, most: 9999 })),
        (chapel, :within(bank, 9999)),
      ],
      period: Period { first: 1, last: 9999 },
    )
  )
  expect found.disputes.map(it => (it.clue.id, it.chain.gap)) == [(1, 1), (2, 1), (3, 1)]
  expect [chapel, bank, inn].map(id => span(found.ranges.of_date(id))) == ["1–9999", "9999", "1"]
}

test "a building can be missing in the first and last years there are" {
  found = review(
    town_with(
      [
        (chapel, :not_standing_in(9999)),
        (fall_of(inn), :not_standing_in(1)),
        (inn, :not_standing_in(1)),
        (fall_of(inn), :not_standing_in(9999)),
      ],
      period: Period { first: 1, last: 9999 },
      lost: [inn],
    )
  )
  expect found.disputes.map(it => (it.clue.id, it.chain.gap)) == [(1, 1), (2, 1)]
  expect span(found.ranges.of_date(inn)) == "2–9998"
}

// What follows compares `review` with trying every history of a town that lasts six years.
type Lot = Int where 1 <= it <= 3
type Few = Int where 0 <= it <= 7
type Form = after | before | within | after_year | before_year | during
data Sketch { subject: Lot, form: Form, other: Lot, low: Few, extra: Few? }

fn Sketch.fact(self) -> Fact {
  delay = Delay { least: @low % 4, most: @extra.map(extra => @low % 4 + extra) }
  match @form {
    :after => :after(@other, delay)
    :before => :before(@other, delay)
    :within => :within(@other, @low)
    :after_year => :after_year(1800 + @low)
    :before_year => :before_year(1807 - @low)
    :during => :during(Period { first: 1800 + @low, last: 1800 + @low + (@extra else 0) })
  }
}

fn is_true(clue: Clue, years: [Int]) -> Bool {
  year = years[clue.subject]
  match clue.fact {
    :after(other, delay) => delay.least <= year - years[other] <= (delay.most else 99)
    :before(other, delay) => delay.least <= years[other] - year <= (delay.most else 99)
    :within(other, limit) => (year - years[other]).abs() <= limit
    :after_year(limit) => limit < year
    :before_year(limit) => year < limit
    :during(period) => period.first <= year <= period.last
    :standing_in(_) | :not_standing_in(_) | :on_site_of(_) => panic("histories.tests draws these")
  }
}

fn every_history() -> List<List<Int>> {
  List.filled_by(216, n => [0, 1801 + n % 6, 1801 + n / 6 % 6, 1801 + n / 36])
}

test "the findings are those of trying every history" (sketches: List<Sketch>) {
  town = town_with(sketches.map(it => (Date(it.subject), it.fact())), period: Period {
    first: 1801,
    last: 1806,
  })

  var histories = every_history(), disputed = List<Clue>()
  for clue in town.clues {
    left = histories.filter(years => is_true(clue, years))
    if left.is_empty() { disputed.push(clue) } else { histories = left }
  }

  found = review(town)
  expect found.disputes.map(it => it.clue) == disputed
  for id in 1..=3 {
    expect histories.map(years => years[id]).min() == found.ranges.of_date(id).earliest
    expect histories.map(years => years[id]).max() == found.ranges.of_date(id).latest
  }

  for building in dated.along_street(town, found) {
    is_named = disputed.any(clue => clue.subject == building.id or clue.other() == building.id)
    expect building.is_disputed == is_named
  }

  // Each chain includes the clue that it disputes, and visits no building twice.
  for dispute in found.disputes {
    expect dispute.chain.links.any(link => link.reason == Reason.clue(dispute.clue.id))
    expect Set.of(dispute.chain.links.map(link => link.to)).size == dispute.chain.links.size
  }
}

// With more buildings, a clue's effect has further to travel.
type Address = Int where 1 <= it <= 8

test "in a longer street, the clues in force are those that a search for each would accept" (
  sketches: List<(Address, Address, Sketch)>,
) {
  var town = town_with([], period: Period { first: 1801, last: 1812 })
  for id in 4..=8 {
    town.put_building(Building { id, name: "Number {id}", kind: :house })
  }

  for (subject, other, sketch) in sketches {
    fact: Fact = match sketch.fact() {
      :after(_, delay) => :after(other, delay)
      :before(_, delay) => :before(other, delay)
      :within(_, years) => :within(other, years)
      about_a_year => about_a_year
    }

    town.put_clue(Clue { id: town.new_clue_id(), subject, fact, is_set_aside: sketch.low == 7 })
  }

  var accepted = List<Clue>()
  for clue in town.clues.filter(it => not it.is_set_aside) {
    if ranges.contradiction(town, accepted, clue) is none { accepted.push(clue) }
  }

  expect review(town).in_force == accepted

  // So none of them needed that search. Towns this large are too costly for `review`'s tested
  // claim.
  guess = Guess(town)
  expect accepted.all(clue => guess.agrees_with(town, clue))
}

test "a delay travels the whole street, though its clues were entered from the far end" {
  var town = town_with([])
  for id in 4..=30 {
    town.put_building(Building { id, name: "Number {id}", kind: :house })
  }

  for id in reverse 2..=30 {
    town.put_clue(Clue { id, subject: id, fact: :after(id - 1, Delay {}) })
  }

  town.put_clue(Clue { id: 1, subject: 1, fact: :after_year(1870) })
  found = review(town)
  expect found.disputes.is_empty() and span(found.ranges.of_date(30)) == "1900"
}
