// Compares `review` with trying every history of a small town. The model here follows the rules in
// README.md. It's a check on meaning.stet too, so it mustn't call that, or the code that it checks.
import ./clues { Clue }
import ./dated
import ./findings { review }
import ./guess { Guess }
import ./presence { presence }
import ./sketches { Setting }
import ./town { Town }
import ./towns { bank, chapel, inn, lose }

// A building that isn't lost outlasts every year.
const forever = 99_999

data Life { built: Int, down: Int }
type History = List<Life>

fn every_history(town: Town) -> List<History> {
  var histories: List<History> = [[]]
  for building in town.buildings {
    var lives = List<Life>()
    for built in town.period.first..=town.period.last {
      if not building.is_lost {
        lives.push(Life { built, down: forever })
        continue
      }

      for down in built..=(town.gone_by else town.period.last) { lives.push(Life { built, down }) }
    }

    histories = histories.flat_map(others => lives.map(life => others + [life]))
  }

  histories
}

fn year_in(history: [Life], date: Int) -> Int {
  if date > 0 { history[date - 1].built } else { history[-date - 1].down }
}

fn is_true(clue: Clue, history: [Life]) -> Bool {
  year = year_in(history, clue.subject)
  match clue.fact {
    :after(other, delay) => delay.least <= year - year_in(history, other) <= (delay.most else 99)
    :before(other, delay) => delay.least <= year_in(history, other) - year <= (delay.most else 99)
    :within(other, limit) => (year - year_in(history, other)).abs() <= limit
    :after_year(limit) => limit < year
    :before_year(limit) => year < limit
    :during(period) => period.first <= year <= period.last
    :standing_in(seen) => year <= seen <= history[clue.subject - 1].down
    :not_standing_in(missed) => {
      life = history[clue.subject.abs() - 1]
      is_said_to_be_gone = clue.subject < 0
      not (life.built <= missed <= life.down) and is_said_to_be_gone == (life.built <= missed)
    }
    :on_site_of(building) => year >= history[building - 1].down
  }
}

fn is_named(building: Int, clue: Clue) -> Bool {
  clue.subject.abs() == building or match clue.fact {
    :after(other, _) | :before(other, _) | :within(other, _) => other.abs() == building
    :on_site_of(site) => site == building
    else => false
  }
}

// The histories that are allowed, and the clues that would have left none.
fn weigh(town: Town) -> (List<History>, List<Clue>) {
  var histories = every_history(town), disputed = List<Clue>()
  for clue in town.clues {
    left = histories.filter(history => is_true(clue, history))
    if left.is_empty() { disputed.push(clue) } else { histories = left }
  }

  (histories, disputed)
}

test "the findings are those of trying every history" (setting: Setting) {
  town = each(setting.towns())
  (histories, disputed) = weigh(town)
  found = review(town)
  expect found.disputes.map(it => it.clue) == disputed
  for building in town.buildings {
    dates: List<Int> = if building.is_lost { [building.id, -building.id] } else { [building.id] }
    for date in dates {
      range = found.ranges.of_date(date)
      years = histories.map(history => year_in(history, date))
      expect years.min() == range.earliest and years.max() == range.latest
      expect Set.of(years).size == range.latest - range.earliest + 1
    }
  }

  for building in dated.along_street(town, found) {
    expect building.is_disputed == disputed.any(clue => is_named(building.id, clue))
  }

  // Each chain includes the clue that it disputes, and visits no date twice.
  for dispute in found.disputes {
    expect dispute.chain.links.any(link => link.reason == :clue(dispute.clue.id))
    expect Set.of(dispute.chain.links.map(link => link.to)).size == dispute.chain.links.size
  }

  // No clue in force needed a search.
  guess = Guess(town)
  expect found.in_force.all(clue => guess.agrees_with(town, clue))
}

test "a building is solid or gone just when every history has it so" (setting: Setting) {
  town = each(setting.towns())
  (histories, _) = weigh(town)
  for at, building in dated.along_street(town, review(town)) {
    lives = histories.map(history => history[at])
    for year in 1800..=1806 {
      standing = lives.count(life => life.built <= year <= life.down)
      expect match presence(building, year) {
        :solid => standing == lives.size
        :ghost => 0 < standing < lives.size
        :gone => lives.all(life => life.down < year)
        :unbuilt => lives.all(life => life.built > year)
      }
    }
  }
}

test "losing a building moves no year in which any was built" (setting: Setting) {
  before = each(setting.towns())
  var after = copy before
  lose(edit after, each(chapel, bank))
  (was, now) = (review(before).ranges, review(after).ranges)
  for id in [chapel, bank, inn] { expect was.of_date(id) == now.of_date(id) }
}
