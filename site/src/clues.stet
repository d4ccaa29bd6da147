// What a historian can say about a building's dates, and what each statement means.
import json { Json }
import ./town { Building, is_lost }

pub type Id = Int where it >= 1
pub type Year = Int where 1 <= it <= 9999, "Enter a year from 1 to 9999."
pub type Years = Int where 0 <= it <= 9999, "Enter a number of years from 0 to 9999."

// Names one of a town's uncertain dates. A building's id names the year that it was built, and
// minus that id names its fall, which is the year that it came down. Only a lost building has a
// fall.
pub type Date = Int where it != 0 and it >= -Int.max_value()

pub fn fall_of(building: Id) -> Date { -building }
pub fn is_fall(date: Int) -> Bool { date < 0 }
pub fn building_of(date: Date) -> Id { date.abs() }

// A run of years, which includes both of its ends.
pub data Period { first: Year, last: Year } where first <= last

// How long after one date another came. A `least` of 0 allows the same year.
pub data Delay { least: Years = 1, most: Years? = none } where least <= (most else least)

// A lost building can be missing in a year for two reasons, so the subject of `not_standing_in`
// says which. It's the building if that wasn't yet built, and its fall if it was already gone.
pub type Fact =
  | after(Date, Delay)
  | before(Date, Delay)
  | within(Date, Years)
  | after_year(Year)
  | before_year(Year)
  | during(Period)
  | standing_in(Year)
  | on_site_of(Id)
  | not_standing_in(Year)

// A clue that's set aside stays in the notebook, but has no say in the dates.
//
// A new field here or in Period or Delay, or a new kind of Fact, also goes in `held_by` in
// refusal.stet, and in `full_file` in town_file.tests.
pub data Clue {
  key id: Id,
  subject: Date,
  fact: Fact,
  source: Text = "",
  is_set_aside: Bool = false,
} where not (is_fall(subject) and fact is :standing_in(_) | :on_site_of(_))

pub Period is Json
pub Clue is Json

// The date that the subject is compared with, if there is one.
pub fn Clue.other(self) -> Date? {
  match @fact {
    :after(other, _) | :before(other, _) | :within(other, _) => other
    :on_site_of(building) => fall_of(building)
    :after_year(_) | :before_year(_) | :during(_) | :standing_in(_) | :not_standing_in(_) => none
  }
}

// "Was standing in" isn't about a fall, since it can be said of a building that has none.
pub fn Clue.is_about(self, date: Int) -> Bool {
  claim result == match @fact {
    :after(other, _) | :before(other, _) | :within(other, _) => date == @subject or date == other
    :on_site_of(building) => date == @subject or date == -building
    else => date == @subject
  }

  @subject == date or (@other() is some(other) and other == date)
}

pub fn Clue.mentions(self, building: Id) -> Bool {
  claim result == (@is_about(building) or @is_about(-building))

  @is_about(building) or @is_about(fall_of(building))
}

pub fn Clue.is_on_own_site(self) -> Bool { @fact is :on_site_of(building) and building == @subject }

// One way that history might have gone: a year for each date.
pub type Dating = SpecMap<Int, Int>

// The calendar counts as a date that's always the year 0. A clue about a year is then just another
// clue about the time between two dates.
pub const calendar = 0

pub spec fn year_of(dating: Dating, date: Int) -> Int {
  if date == calendar { 0 } else { dating.get(date) else 0 }
}

// This is the meaning of a clue, by which all the claims about dates are judged.
pub spec fn Clue.allows(self, buildings: [Building], dating: Dating) -> Bool {
  year = year_of(dating, @subject)
  match @fact {
    :after(other, delay) => delay.includes(year - year_of(dating, other))
    :before(other, delay) => delay.includes(year_of(dating, other) - year)
    :within(other, years) => -years <= year - year_of(dating, other) <= years
    :after_year(limit) => year > limit
    :before_year(limit) => year < limit
    :during(period) => period.first <= year <= period.last
    :standing_in(seen) =>
      year <= seen and (if is_lost(buildings, @subject) { seen <= year_of(dating, -@subject) })
    :on_site_of(building) => year >= year_of(dating, -building)
    :not_standing_in(missed) => if is_fall(@subject) { year < missed } else { year > missed }
  }
}

spec fn Delay.includes(self, years: Int) -> Bool {
  years >= @least and (if @most is some(most) { years <= most })
}
