// How a building looks in a given year.
import ./ranges { Range }

// A ghost is standing in some of the histories that the clues allow, and not yet in others.
pub table Presence | label: Str {
  unbuilt          | "not yet built"
  ghost            | "perhaps standing"
  solid            | "certainly standing"
}

pub fn presence(range: Range, year: Int) -> Presence {
  if year >= range.latest { :solid } else if year >= range.earliest { :ghost } else { :unbuilt }
}

// Real copper takes anything from 10 to 50 years. This is for the picture, and dates nothing.
pub const years_to_green = 30

// The least and the most that a roof can have weathered, from 0 for new copper to 100 for green.
pub data Patina { least: Int, most: Int }

pub fn patina(range: Range, year: Int) -> Patina {
  claim (result.least == 100) == (year >= range.latest + years_to_green)
  claim (result.most == 0) == (year <= range.earliest)
  claim every built in range.earliest..=range.latest {
    result.least <= weathered(built, year) <= result.most
  }

  // Some year of the range really gives each of them.
  claim result.least == weathered(range.latest, year)
    and result.most == weathered(range.earliest, year)

  Patina { least: weathering(year - range.latest), most: weathering(year - range.earliest) }
}

spec fn weathered(built: Int, year: Int) -> Int { (year - built).clamp(0, 30) * 100 / 30 }

fn weathering(age: Int) -> Int { age.clamp(0, years_to_green) * 100 / years_to_green }

test "a building is a ghost from its earliest year, and solid from its latest" {
  range = Range { earliest: 1820, latest: 1835 }
  seen = [1819, 1820, 1834, 1835].map(year => presence(range, year))
  expect seen == [:unbuilt, :ghost, :ghost, :solid]
  expect patina(range, 1838) == Patina { least: 10, most: 60 }
}
