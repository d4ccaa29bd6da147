import ./dated { Dated }
import ./ranges { Range }
import ./town { Kind }

test "on the street, two clues about one building's year don't hide each other's beads" {
  range = Range { earliest: 1790, latest: 1800 }
  plan =
    layout.street([Dated { id: 1, name: "Any", kind: each(Kind.all), range }], each(100.0, 1200.0))
  strung = string_up(
    [
      Clue { id: 1, subject: 1, fact: :before_year(1801) },
      Clue { id: 2, subject: 1, fact: :after_year(1804) },
    ],
    plan,
  )
  expect (strung[0].bead.y - strung[1].bead.y).abs() >= 18.0  // A bead is 18 pixels across.
}
