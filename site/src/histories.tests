// Compares `review` with trying every history of a small town that has lost buildings. The model
// here is written from the ticket's words, and shares nothing with meaning.stet.
import ./clues { Clue, Date, Delay, Fact, Id, Period, building_of, fall_of }
import ./dated
import ./findings { review }
import ./guess { Guess }
import ./presence { Presence, presence }
import ./ranges { Range }
import ./town { Town }
import ./towns { bank, chapel, inn, lose, town_with }

type Few = Int where 0 <= it <= 5
type Which = chapel | bank | inn | bank_fall | inn_fall

type Form =
  | after
  | before
  | within
  | after_year
  | before_year
  | during
  | standing_in
  | not_standing_in
  | on_site_of

data Sketch { subject: Which, form: Form, other: Which, low: Few, extra: Few? }

// The inn is lost, the chapel isn't, and the bank may be.
data Setting { is_bank_lost: Bool, has_later_falls: Bool, sketches: List<Sketch> }

fn Setting.date(self, which: Which) -> Date {
  match which {
    :chapel => chapel
    :bank => bank
    :inn => inn
    :bank_fall => if @is_bank_lost { fall_of(bank) } else { bank }
    :inn_fall => fall_of(inn)
  }
}

fn Setting.saying(self, sketch: Sketch) -> (Date, Fact) {
  (low, other) = (sketch.low, @date(sketch.other))
  delay = Delay { least: low % 3, most: sketch.extra.map(extra => low % 3 + extra) }
  fact: Fact = match sketch.form {
    :after => :after(other, delay)
    :before => :before(other, delay)
    :within => :within(other, low)
    :after_year => :after_year(1800 + low)
    :before_year => :before_year(1806 - low)
    :during => :during(Period { first: 1800 + low, last: 1800 + low + (sketch.extra else 0) })
    :standing_in => return (building_of(@date(sketch.subject)), :standing_in(1801 + low))
    :not_standing_in => :not_standing_in(1800 + low)
    :on_site_of => return (if low < 3 { chapel } else { bank }, :on_site_of(inn))
  }

  (@date(sketch.subject), fact)
}

fn Setting.town(self) -> Town {
  town_with(
    @sketches.map(it => @saying(it)),
    period: Period { first: 1801, last: 1804 },
    lost: if @is_bank_lost { [bank, inn] } else { [inn] },
    gone_by: if @has_later_falls { 1805 } else { none },
  )
}

// A building that isn't lost outlasts every year.
const forever = 99_999

data Life { built: Int, down: Int }
type History = List<Life>

fn every_history(town: Town) -> List<History> {
  var histories: List<History> = [[]]
  for building in town.buildings {
    var lives = List<Life>()
    for built in 1801..=1804 {
      if not building.is_lost {
        lives.push(Life { built, down: forever })
        continue
      }

      for down in built..=(town.gone_by else 1804) { lives.push(Life { built, down }) }
    }

    histories = histories.flat_map(others => lives.map(life => others + [life]))
  }

  histories
}

fn year_in(history: [Life], date: Int) -> Int {
  if date > 0 { history[date - 1].built } else { history[-date - 1].down }
}

fn is_true(clue: Clue, history: [Life]) -> Bool {
  year = year_in(history, clue.subject)
  match clue.fact {
    :after(other, delay) => delay.least <= year - year_in(history, other) <= (delay.most else 99)
    :before(other, delay) => delay.least <= year_in(history, other) - year <= (delay.most else 99)
    :within(other, limit) => (year - year_in(history, other)).abs() <= limit
    :after_year(limit) => limit < year
    :before_year(limit) => year < limit
    :during(period) => period.first <= year <= period.last
    :standing_in(seen) => year <= seen <= history[clue.subject - 1].down
    :not_standing_in(missed) => {
      life = history[clue.subject.abs() - 1]
      is_said_to_be_gone = clue.subject < 0
      not (life.built <= missed <= life.down) and is_said_to_be_gone == (life.built <= missed)
    }
    :on_site_of(building) => year >= history[building - 1].down
  }
}

// The histories that are allowed, and the clues that would have left none.
fn weigh(town: Town) -> (List<History>, List<Clue>) {
  var histories = every_history(town), disputed = List<Clue>()
  for clue in town.clues {
    left = histories.filter(history => is_true(clue, history))
    if left.is_empty() { disputed.push(clue) } else { histories = left }
  }

  (histories, disputed)
}

test "both dates of each building are those of trying every history" (setting: Setting) {
  town = setting.town()
  (histories, disputed) = weigh(town)
  found = review(town)
  expect found.disputes.map(it => it.clue) == disputed
  for date in Which.all.map(which => setting.date(which)) {
    range = found.ranges.of_date(date)
    years = Set.of(histories.map(history => year_in(history, date)))
    expect years.size == range.size() and years.all(year => range.earliest <= year <= range.latest)
  }

  // No clue in force needed a search.
  guess = Guess(town)
  expect found.in_force.all(clue => guess.agrees_with(town, clue))
}

test "a building is solid or gone just when every history has it so" (setting: Setting) {
  town = setting.town()
  (histories, _) = weigh(town)
  for at, building in dated.along_street(town, review(town)) {
    lives = histories.map(history => history[at])
    for year in 1800..=1806 {
      standing = lives.count(life => life.built <= year <= life.down)
      expect match presence(building, year) {
        :solid => standing == lives.size
        :ghost => 0 < standing < lives.size
        :gone => lives.all(life => life.down < year)
        :unbuilt => lives.all(life => life.built > year)
      }
    }
  }
}

test "losing a building moves no year in which any was built" (setting: Setting) {
  before = setting.town()
  var after = copy before
  lose(edit after, each(chapel, bank))
  (was, now) = (review(before).ranges, review(after).ranges)
  for id in [chapel, bank, inn] { expect was.of_date(id) == now.of_date(id) }
}

test "a chain can pass through both of a building's dates" {
  town = town_with([(inn, :after_year(1865)), (fall_of(inn), :before_year(1860))], lost: [inn])
  chain = review(town).disputes[0].chain
  expect chain.links.map(it => it.reason) == [:clue(2), :clue(1), :lifetime(inn)] and chain.gap == 7
}

test "the building with the largest id can be lost, in the last year there is" {
  var town = towns.town_with_largest_ids()
  lose(edit town, Int.max_value())
  town.set_period(town.period, 9999)
  expect review(town).ranges.of_date(-Int.max_value()) == Range { earliest: 1851, latest: 9999 }
}
