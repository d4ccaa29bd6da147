// Reads what's been typed into a form, or says what's wrong with it.
import ./clues { Period, Year, Years }

pub data Mistake { message: Text }

// What a form would save, or else why it can't.
pub type Reading<T> = finished(T) | unfinished(Text)

pub fn Reading.problem(self) -> Text? {
  if self is :unfinished(why) { why } else { none }
}

pub fn read_year(text: Str) -> Year {
  if text.trim().to_int() is some(number) and Year.of(number) is some(year) { return year }
  fail Mistake { message: "Enter a year from 1 to 9999, such as 1850." }
}

pub fn read_years(text: Str) -> Years {
  if text.trim().to_int() is some(number) and Years.of(number) is some(years) { return years }
  fail Mistake { message: "Enter a whole number of years up to 9999, such as 5." }
}

pub fn read_period(first_text: Str, last_text: Str) -> Period {
  (first, last) = (read_year(first_text), read_year(last_text))
  if last < first { fail Mistake { message: "Put the earlier year first." } }
  Period { first, last }
}
