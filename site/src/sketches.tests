// Clues and small towns for the generated tests, in years around 1801 to 1806.
import ./clues { Date, Delay, Fact, Id, Period, building_of, fall_of }
import ./town { Town }
import ./towns { bank, chapel, inn, town_with }

type Few = Int where 0 <= it <= 7

pub type Form =
  | after
  | before
  | within
  | after_year
  | before_year
  | during
  | standing_in
  | not_standing_in
  | on_site_of

// What a clue says, apart from which dates it's about.
pub data Sketch { form: Form, low: Few, extra: Few? }

// `site` is a lost building. A town with none gets a comparison in place of a clue about a site.
pub fn Sketch.saying(self, subject: Date, other: Date, site: Id? = none) -> (Date, Fact) {
  delay = Delay { least: @low % 4, most: @extra.map(extra => @low % 4 + extra) }
  fact: Fact = match @form {
    :after => :after(other, delay)
    :before => :before(other, delay)
    :within => :within(other, @low)
    :after_year => :after_year(1800 + @low)
    :before_year => :before_year(1807 - @low)
    :during => :during(Period { first: 1800 + @low, last: 1800 + @low + (@extra else 0) })
    :standing_in => return (building_of(subject), :standing_in(1800 + @low))
    :not_standing_in => :not_standing_in(1800 + @low)
    :on_site_of if site is some(lost) => return (building_of(subject), :on_site_of(lost))
    :on_site_of => :after(other, delay)
  }

  (subject, fact)
}

pub type Which = chapel | bank | inn | bank_fall | inn_fall

// A building that isn't lost stands in for its own fall.
fn Which.date(self, lost: [Id]) -> Date {
  match self {
    :chapel => chapel
    :bank => bank
    :inn => inn
    :bank_fall => if lost.has(bank) { fall_of(bank) } else { bank }
    :inn_fall => if lost.has(inn) { fall_of(inn) } else { inn }
  }
}

pub data Setting { is_bank_lost: Bool, has_later_falls: Bool, clues: List<(Which, Which, Sketch)> }

// One town has nothing lost, and lasts six years. The other has lost its inn and perhaps its bank,
// and lasts just four, since each fall multiplies its histories.
pub fn Setting.towns(self) -> List<Town> {
  lost: List<Id> = if @is_bank_lost { [bank, inn] } else { [inn] }
  [
    town_with(@sayings([]), period: Period { first: 1801, last: 1806 }),
    town_with(
      @sayings(lost),
      period: Period { first: 1801, last: 1804 },
      lost: lost,
      gone_by: if @has_later_falls { 1805 } else { none },
    ),
  ]
}

fn Setting.sayings(self, lost: [Id]) -> List<(Date, Fact)> {
  @clues.map(
    ((subject, other, sketch)) => sketch.saying(
      subject.date(lost),
      other.date(lost),
      site: lost.last(),
    )
  )
}
