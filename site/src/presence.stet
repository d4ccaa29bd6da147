// How a building looks in a given year.
import ./dated { Dated }
import ./ranges { Range }

// A ghost is standing in some of the histories that the clues allow, and not in others.
pub table Presence | label: Str {
  gone             | "gone"
  unbuilt          | "not yet built"
  ghost            | "perhaps standing"
  solid            | "certainly standing"
}

// A building still stands in the year that it comes down.
pub fn presence(building: Dated, year: Int) -> Presence {
  if building.fall is some(fall) and year > fall.latest { return :gone }
  if year < building.built.earliest { return :unbuilt }
  may_be_down = building.fall is some(fall) and year > fall.earliest
  if year < building.built.latest or may_be_down { :ghost } else { :solid }
}

// Real copper takes anything from 10 to 50 years. This is for the picture, and dates nothing.
pub const years_to_green = 30

// The years in which the roof may have turned. A building that might be down by the last of them
// has none.
pub fn green_years(building: Dated) -> Range? {
  claim if result is some(green) {
    green.earliest == building.built.earliest + 30 and green.latest == building.built.latest + 30
  }

  built = building.built
  green = Range { earliest: built.earliest + years_to_green, latest: built.latest + years_to_green }
  if building.fall is none or presence(building, green.latest) == :solid { green } else { none }
}

// The least and the most that a roof can have weathered, from 0 for new copper to 100 for green.
pub data Patina { least: Int, most: Int }

pub fn patina(range: Range, year: Int) -> Patina {
  claim (result.least == 100) == (year >= range.latest + years_to_green)
  claim (result.most == 0) == (year <= range.earliest)
  claim every built in range.earliest..=range.latest {
    result.least <= weathered(built, year) <= result.most
  }

  // Some year of the range really gives each of them.
  claim result.least == weathered(range.latest, year)
    and result.most == weathered(range.earliest, year)

  Patina { least: weathering(year - range.latest), most: weathering(year - range.earliest) }
}

spec fn weathered(built: Int, year: Int) -> Int { (year - built).clamp(0, 30) * 100 / 30 }

fn weathering(age: Int) -> Int { age.clamp(0, years_to_green) * 100 / years_to_green }

test "a building is a ghost from its earliest year, and solid from its latest" {
  built = Range { earliest: 1820, latest: 1835 }
  building = Dated { id: 1, name: "Inn", kind: :inn, built, is_disputed: false }
  seen = [1819, 1820, 1834, 1835].map(year => presence(building, year))
  expect seen == [:unbuilt, :ghost, :ghost, :solid]
  expect patina(built, 1838) == Patina { least: 10, most: 60 }
}
