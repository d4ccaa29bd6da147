// Every clue comes down to one or two statements of the same form, which are called links.
import ./clues { Clue, Dating, Delay, Id, Year, calendar, fall_of, is_fall, year_of }
import ./town { Building, Town, has_date, has_id, is_lost }

// Where a link comes from: one end of the town's period, the year by which everything lost was
// gone, the rule that a building can't come down before it's built, or a clue.
pub type Reason = founding | survey | gone_by | lifetime(building: Id) | clue(Id)

// The largest gap is that of a building that went up after 9999.
pub type Gap = Int where -10_000 <= it <= 10_000

// The date `to` is at least `gap` years after `from`. A gap of -5 thus means "at most 5 years
// before".
pub data Link { from: Int, to: Int, gap: Gap, reason: Reason }

pub spec fn Link.holds(self, dating: Dating) -> Bool {
  year_of(dating, @to) >= year_of(dating, @from) + @gap
}

pub spec fn Link.touches(self, date: Int) -> Bool { @from == date or @to == date }

pub spec fn all_hold(links: [Link], dating: Dating) -> Bool {
  every link in links { link.holds(dating) }
}

// The link follows from the reason that it gives, which is the town's own or one of these clues.
pub spec fn Link.is_backed_by(self, town: Town, clues: [Clue]) -> Bool {
  match @reason {
    :founding => @from == calendar and has_id(town.buildings, @to) and @gap == town.period.first
    :survey => @to == calendar and has_id(town.buildings, @from) and @gap == -town.period.last
    :gone_by => @to == calendar
      and is_fall(@from)
      and has_date(town.buildings, @from)
      and @gap == -(town.gone_by else town.period.last)
    :lifetime(id) => @from == id and @to == -id and has_date(town.buildings, @to) and @gap == 0
    :clue(id) => any clue in clues { clue.id == id and @follows_from(town.buildings, clue) }
  }
}

pub spec fn Link.follows_from(self, buildings: [Building], clue: Clue) -> Bool {
  @touches(pivot(clue)) and every dating: Dating {
    if clue.allows(buildings, dating) { @holds(dating) }
  }
}

// A date that each of the clue's links starts or ends at.
pub fn pivot(clue: Clue) -> Int {
  if clue.fact is :standing_in(_) { calendar } else { clue.subject }
}

pub fn of_clue(buildings: [Building], clue: Clue) -> List<Link> {
  claim every dating: Dating { all_hold(result, dating) == clue.allows(buildings, dating) }
  claim every link in result {
    link.reason == :clue(clue.id) and link.follows_from(buildings, clue)
  }

  (subject, reason) = (clue.subject, Reason.clue(clue.id))
  match clue.fact {
    :after(other, delay) => delayed(other, subject, delay, reason)
    :before(other, delay) => delayed(subject, other, delay, reason)
    :within(other, years) => apart(other, subject, -years, years, reason)
    :after_year(year) => [later_than(year, subject, reason)]
    :before_year(year) => [earlier_than(year, subject, reason)]
    :during(period) => apart(calendar, subject, period.first, period.last, reason)
    :standing_in(year) => {
      built = Link { from: subject, to: calendar, gap: -year, reason }
      if not is_lost(buildings, subject) { return [built] }
      [built, Link { from: calendar, to: fall_of(subject), gap: year, reason }]
    }
    :on_site_of(building) => [Link { from: fall_of(building), to: subject, gap: 0, reason }]
    :not_standing_in(year) if is_fall(subject) => [earlier_than(year, subject, reason)]
    :not_standing_in(year) => [later_than(year, subject, reason)]
  }
}

// The links that hold for a building before any clue is counted.
pub fn of_building(town: Town, building: Building) -> List<Link> {
  (id, fall) = (building.id, fall_of(building.id))
  founding = Link { from: calendar, to: id, gap: town.period.first, reason: :founding }
  survey = Link { from: id, to: calendar, gap: -town.period.last, reason: :survey }
  if not building.is_lost { return [founding, survey] }
  [
    founding,
    survey,
    Link { from: id, to: fall, gap: 0, reason: :lifetime(id) },
    Link { from: fall, to: calendar, gap: -town.effective_gone_by(), reason: :gone_by },
  ]
}

fn later_than(year: Year, date: Int, reason: Reason) -> Link {
  Link { from: calendar, to: date, gap: year + 1, reason }
}

fn earlier_than(year: Year, date: Int, reason: Reason) -> Link {
  Link { from: date, to: calendar, gap: 1 - year, reason }
}

fn delayed(from: Int, to: Int, delay: Delay, reason: Reason) -> List<Link> {
  most = delay.most else return [Link { from, to, gap: delay.least, reason }]
  apart(from, to, delay.least, most, reason)
}

fn apart(from: Int, to: Int, least: Int, most: Int, reason: Reason) -> List<Link> {
  [Link { from, to, gap: least, reason }, Link { from: to, to: from, gap: -most, reason }]
}
