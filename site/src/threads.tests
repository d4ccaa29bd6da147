import ./clues { Date, Delay, Fact, Period, Year, fall_of }
import ./dated { Dated }
import ./findings { review }
import ./ranges { Range }
import ./town { Kind }
import ./towns { inn, town_with }

test "on the street, two clues about one building's year don't hide each other's beads" {
  built = Range { earliest: 1790, latest: 1800 }
  building = Dated { id: 1, name: "Any", kind: each(Kind.all), built, is_disputed: false }
  plan = layout.street([building], each(100.0, 1200.0))
  strung = string_up(
    [
      Clue { id: 1, subject: 1, fact: :before_year(1801) },
      Clue { id: 2, subject: 1, fact: :after_year(1804) },
    ],
    plan,
  )
  expect (strung[0].bead.y - strung[1].bead.y).abs() >= 18.0  // A bead is 18 pixels across.
}

type Lot = Int where 1 <= it <= 3
type Sources = Int where 1 <= it <= 4
type Width = Int where 280 <= it <= 2000

// Something that's said about one of three buildings, by one source or several.
data Saying { subject: Lot, about: Topic, sources: Sources }

type Topic =
  | after(Lot)
  | before_year(Year)
  | in_year(Year)
  | in_period(Lot)
  | on_site
  | lasted
  | fell_in(Year)

// The smallest picture only has room for so many beads.
type Sayings = List<Saying> where it.size <= 15

// The inn is lost.
fn Saying.clue(self) -> (Date, Fact) {
  fact: Fact = match @about {
    :after(other) => :after(other, Delay {})
    :before_year(year) => :before_year(year)
    :in_year(year) => :during(Period { first: year, last: year })
    :in_period(third) => :during(Period { first: 1750 + 50 * third, last: 1750 + 50 * third })
    :on_site => :on_site_of(inn)
    :lasted => :before(fall_of(inn), Delay {})
    :fell_in(year) => return (fall_of(inn), :during(Period { first: year, last: year }))
  }

  (@subject, fact)
}

test "every clue has a bead, which is in the picture and clear of the others" (
  sayings: Sayings,
  width: Width,
  is_sorted: Bool,
) {
  town = town_with(sayings.flat_map(it => List.filled(it.sources, it.clue())), lost: [inn])
  buildings = dated.along_street(town, review(town))
  plan = if is_sorted {
    layout.timeline(buildings, Axis(town, F64(width)))
  } else {
    layout.street(buildings, F64(width))
  }

  strung = string_up(town.clues, plan)
  expect strung.map(it => it.clue) == town.clues
  for at, it in strung {
    expect 9.0 <= it.bead.x <= plan.width - 9.0 and 9.0 <= it.bead.y <= plan.height - 9.0
    expect strung[..at].all(
      other => (other.bead.x - it.bead.x).hypot(other.bead.y - it.bead.y) >= 18.0
    )
  }
}
