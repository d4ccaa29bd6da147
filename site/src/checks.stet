// The checks that a town has to pass, whether it comes through the forms or from a file. They
// aren't claims on Town, since a browser may have saved a town that fails them, and mustn't lose
// it.
import json { Json }
import unicode
import ./clues { Clue, Id, Period, Year, building_of, fall_of, is_fall }
import ./file_fields
import ./town { Building, Town }

pub fn is_blank(name: Str) -> Bool { unicode.trim(name).is_empty() }

fn are_alike(one: Str, other: Str) -> Bool { unicode.name_key(one) == unicode.name_key(other) }

// Whether a building other than `owner` has this name.
pub fn is_taken(town: Town, name: Str, owner: Id?) -> Bool {
  town.buildings.any(it => owner != it.id and are_alike(it.name, name))
}

pub spec fn is_sound(town: Town) -> Bool {
  not is_blank(town.name)
    and (every building in town.buildings { not is_blank(building.name) })
    and (every one in town.buildings {
      every other in town.buildings { one.id == other.id or not are_alike(other.name, one.name) }
    })
    and every clue in town.clues {
      clue.other() != clue.subject and clue.fact != :on_site_of(building_of(clue.subject))
    }
}

pub type Flaw =
  | not_a_town
  | unknown_field(Text)
  | nameless_town
  | nameless_building
  | repeated_name(Text)
  | self_comparison(clue: Id)
  | same_fall_twice(clue: Id)
  | own_site(clue: Id)
  | not_lost(clue: Id, building: Text)
  | gone_too_soon

pub fn read_town(text: Str) -> Town {
  claim succeeds == (decode_whole(text) is some(town) and is_sound(town))
  claim if succeeds { decode_whole(text) == result }

  town = decode_whole(text) else fail why_not_a_town(text)
  check(town)
  town
}

// This skips no field. Unlike `json.decode_strict`, it still takes 1850.0, or null for a source.
fn decode_whole(text: Str) -> Town? {
  json.decode_known<Town>(
    text,
    :known,
    accepts_quoted_numbers: false,
    accepts_null_as_empty: true,
  ) catch _ {
    return none
  }
}

// What a file says, before it's held to the claims on Town.
data Contents {
  period: Period,
  gone_by: Year? = none,
  buildings: List<Building>,
  clues: List<Clue>,
}

Contents is Json

// No Town can break these rules, so a file that does is read again to find the reason.
fn why_not_a_town(text: Str) -> Flaw {
  if file_fields.first_unknown(text) is some(name) { return :unknown_field(name) }
  file = json.try_decode<Contents>(text) else return :not_a_town
  if file.gone_by is some(year) and year < file.period.last { return :gone_too_soon }
  for clue in file.clues {
    if file.buildings.first_where(it => not it.is_lost and clue.is_about(fall_of(it.id)))
        is some(standing) {
      return :not_lost(clue.id, standing.name)
    }
  }

  :not_a_town
}

// A file is only made if it will open again, as the same town.
pub fn write_town(town: Town) -> Text {
  claim succeeds == is_sound(town)
  claim if succeeds { read_town(result) returns again and again == town }

  check(town)
  json.encode(town)
}

fn check(town: Town) {
  claim succeeds == is_sound(town)

  if is_blank(town.name) { fail Flaw.nameless_town }
  for building in town.buildings {
    if is_blank(building.name) { fail Flaw.nameless_building }
    if is_taken(town, building.name, building.id) { fail Flaw.repeated_name(building.name) }
  }

  for clue in town.clues {
    if clue.is_on_own_site() { fail Flaw.own_site(clue.id) }
    if clue.other() != clue.subject { continue }
    fail if is_fall(clue.subject) {
      Flaw.same_fall_twice(clue.id)
    } else {
      Flaw.self_comparison(clue.id)
    }
  }
}
