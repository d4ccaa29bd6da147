// Puts dates and clues into words.
import ./clues { Clue, Date, Delay, building_of, is_fall }
import ./dated { Dated }
import ./direction { isolated }
import ./ranges { Range }
import ./town { Town, is_lost }

pub fn sentence(town: Town, clue: Clue) -> Text {
  other = clue.other().map(date => as_seen_from(town, clue.subject, date)) else ""
  when = match clue.fact {
    :after(_, delay) => compared(delay, "after", other, "later")
    :before(_, delay) => compared(delay, "before", other, "earlier")
    :within(_, 0) => "in the same year as {other}"
    :within(date, limit) if is_fall(date) or is_fall(clue.subject) =>
      "within {years(limit)} of when {other}"
    :within(_, limit) => "within {years(limit)} of {other}"
    :after_year(year) => "after {year}"
    :before_year(year) => "before {year}"
    :during(period) if period.first == period.last => "in {period.first}"
    :during(period) => "between {period.first} and {period.last}"
    :standing_in(year) => return "{name(town, clue.subject)} was standing in {year}."
    :not_standing_in(year) => return absence(town, clue.subject, year)
    :on_site_of(building) => "on the site of {name(town, building)}"
  }

  "{event(town, clue.subject)} {when}."
}

// Only a lost building has more than one way to be missing.
fn absence(town: Town, date: Date, year: Int) -> Text {
  seen = "{name(town, date)} was not standing in {year}."
  if is_fall(date) { return "{seen} It had already come down." }
  if is_lost(town.buildings, date) { "{seen} It had not yet been built." } else { seen }
}

pub fn verb(date: Date) -> Text {
  if is_fall(date) { "came down" } else { "was built" }
}

// Such as "Heron Inn came down".
pub fn event(town: Town, date: Date) -> Text { "{name(town, date)} {verb(date)}" }

// Names the date that the subject is compared with. A name is enough if neither is a fall.
pub fn as_seen_from(town: Town, subject: Date, other: Date) -> Text {
  if not is_fall(subject) and not is_fall(other) { return name(town, other) }
  if building_of(subject) == building_of(other) { "it {verb(other)}" } else { event(town, other) }
}

// `side` is "after" or "before", and `further` is "later" or "earlier" to match.
fn compared(delay: Delay, side: Str, other: Str, further: Str) -> Text {
  match (delay.least, delay.most) {
    (0, none) => "in the same year as {other}, or {further}"
    (0, some(0)) => "in the same year as {other}"
    (1, none) => "{side} {other}"
    (least, none) => "at least {years(least)} {side} {other}"
    (least, some(most)) if most == least => "exactly {years(most)} {side} {other}"
    (least, some(most)) => "{least} to {years(most)} {side} {other}"
  }
}

// The name of the building whose date this is, ready to go in a sentence.
pub fn name(town: Town, date: Date) -> Text {
  isolated(town.building(building_of(date))?.name else "A removed building")
}

pub fn years(count: Int) -> Text { count.with_noun("year", "years") }

pub fn span(range: Range) -> Text {
  if range.earliest == range.latest { "{range.latest}" } else { "{range.earliest}–{range.latest}" }
}

// A building's range, or if it's lost, its two ranges with what each of them is.
pub fn dates(building: Dated) -> List<Text> {
  fall = building.fall else return [span(building.built)]
  ["built {span(building.built)}", "came down {span(fall)}"]
}
