import ./clues { Delay, Fact }
import ./towns { bank, inn, town_with }

fn report(subject: Date, fact: Fact) -> Text {
  town = town_with([], lost: [inn])
  before = dated.along_street(town, review(town))
  summary(forecast(town, before, Clue { id: 1, subject, fact }).shifts)
}

test "a report says which of a lost building's dates moved, and counts each building once" {
  expect report(fall_of(inn), :after_year(1849))
    == "The year that Inn came down went from 1800–1900 to 1850–1900."
  expect report(inn, :before_year(1851))
    == "The year that Inn was built went from 1800–1900 to 1800–1850."
  expect report(inn, :standing_in(1850))
    == "The year that Inn was built went from 1800–1900 to 1800–1850. The year that Inn came down went from 1800–1900 to 1850–1900."
  expect report(bank, :after(fall_of(inn), Delay {})) == "The dates of 2 buildings narrowed."
}
