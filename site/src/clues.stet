// What a historian can say about a building's date, and what each statement means.
import json { Json }

pub type Id = Int where it >= 1
pub type Year = Int where 1 <= it <= 9999, "Enter a year from 1 to 9999."
pub type Years = Int where 0 <= it <= 9999, "Enter a number of years from 0 to 9999."

// A run of years, which includes both of its ends.
pub data Period { first: Year, last: Year } where first <= last

// How long after one building another came. A `least` of 0 allows the same year.
pub data Delay { least: Years = 1, most: Years? = none } where least <= (most else least)

pub type Fact =
  | after(Id, Delay)
  | before(Id, Delay)
  | within(Id, Years)
  | after_year(Year)
  | before_year(Year)
  | during(Period)

// A clue that's set aside stays in the notebook, but has no say in the dates.
pub data Clue { key id: Id, subject: Id, fact: Fact, source: Text = "", is_set_aside: Bool = false }

pub Period is Json
pub Clue is Json

// The building that the subject is compared with, if there is one.
pub fn Clue.other(self) -> Id? {
  match @fact {
    :after(other, _) | :before(other, _) | :within(other, _) => other
    :after_year(_) | :before_year(_) | :during(_) => none
  }
}

pub fn Clue.mentions(self, building: Int) -> Bool {
  claim result == match @fact {
    :after(other, _) | :before(other, _) | :within(other, _) =>
      building == @subject or building == other
    else => building == @subject
  }

  @subject == building or (@other() is some(other) and other == building)
}

// One way that history might have gone: a year for each building's id.
pub type Dating = SpecMap<Int, Int>

// The calendar counts as a building that went up in the year 0. A clue about a year is then just
// another clue about the time between two buildings.
pub const calendar = 0

pub spec fn year_of(dating: Dating, building: Int) -> Int {
  if building == calendar { 0 } else { dating.get(building) else 0 }
}

// This is the meaning of a clue, by which all the claims about dates are judged.
pub spec fn Clue.allows(self, dating: Dating) -> Bool {
  year = year_of(dating, @subject)
  match @fact {
    :after(other, delay) => delay.includes(year - year_of(dating, other))
    :before(other, delay) => delay.includes(year_of(dating, other) - year)
    :within(other, years) => -years <= year - year_of(dating, other) <= years
    :after_year(limit) => year > limit
    :before_year(limit) => year < limit
    :during(period) => period.first <= year <= period.last
  }
}

spec fn Delay.includes(self, years: Int) -> Bool {
  years >= @least and (if @most is some(most) { years <= most })
}
