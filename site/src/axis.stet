// The run of years that the slider and the timeline share.
import ./clues { Period }
import ./presence { years_to_green }
import ./ranges { Range }
import ./town { Town }

// The room at each side, in pixels. scrubber.css leaves the same.
const margin = 36.0

pub data Axis { first: Int, last: Int, width: F64 }

// It starts before anything can have been built, and ends when every roof has to be green and
// everything lost has to be gone.
pub fn Axis.new(town: Town, width: F64) -> Axis {
  last = max(town.period.last + years_to_green, town.effective_gone_by() + 1)
  Axis { first: town.period.first - 1, last, width }
}

pub fn Axis.pixels_per_year(self) -> F64 { (@width - 2.0 * margin) / F64(@last - @first) }

pub fn Axis.x_of(self, year: Int) -> F64 { margin + F64(year - @first) * @pixels_per_year() }

pub fn Axis.middle_of(self, range: Range) -> F64 {
  (@x_of(range.earliest) + @x_of(range.latest)) / 2.0
}

// Round years, which are far enough apart for their labels.
pub fn Axis.ticks(self) -> List<Int> {
  steps = [1, 2, 5, 10, 20, 25, 50, 100, 200, 500, 1000]
  step = steps.first_where(years => F64(years) * @pixels_per_year() >= 52.0) else 2000
  var ticks = List<Int>()
  for count in @first.ceil_div(step)..=@last / step { ticks.push(count * step) }
  ticks
}

expect Axis(Town("Any", Period { first: 1790, last: 1870 }), 400.0).ticks()
  == [1800, 1820, 1840, 1860, 1880, 1900]
