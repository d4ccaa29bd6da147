import ./clues { Fact, Period, fall_of }
import ./towns { bank, inn, town_with }

fn said(subject: Date, fact: Fact) -> Text {
  sentence(town_with([], lost: [bank, inn]), Clue { id: 1, subject, fact })
}

test "a clue about a fall says which date each side is" {
  fall = fall_of(inn)
  expect said(fall, :during(Period { first: 1962, last: 1962 })) == "Inn came down in 1962."
  expect said(fall, :before_year(1860)) == "Inn came down before 1860."
  expect said(fall, :after(bank, Delay {})) == "Inn came down after Bank was built."
  expect said(bank, :after(fall, Delay {})) == "Bank was built after Inn came down."
  expect said(fall, :within(fall_of(bank), 0))
    == "Inn came down in the same year as Bank came down."
  expect said(bank, :within(fall, 3)) == "Bank was built within 3 years of when Inn came down."
  expect said(fall, :after(inn, Delay { least: 80, most: 90 }))
    == "Inn came down 80 to 90 years after it was built."
  expect said(inn, :before(fall, Delay { least: 5 }))
    == "Inn was built at least 5 years before it came down."
  expect said(bank, :after(inn, Delay {})) == "Bank was built after Inn."
}
