// The checks that a town has to pass, whether it comes through the forms or from a file. They
// aren't claims on Town, since a browser may have saved a town that fails them, and mustn't lose
// it.
import unicode
import ./clues { Id, building_of, is_fall }
import ./town { Town }

pub fn is_blank(name: Str) -> Bool { unicode.trim(name).is_empty() }

fn are_alike(one: Str, other: Str) -> Bool { unicode.name_key(one) == unicode.name_key(other) }

// Whether a building other than `owner` has this name.
pub fn is_taken(town: Town, name: Str, owner: Id?) -> Bool {
  town.buildings.any(it => owner != it.id and are_alike(it.name, name))
}

pub spec fn is_sound(town: Town) -> Bool {
  not is_blank(town.name)
    and (every building in town.buildings { not is_blank(building.name) })
    and (every one in town.buildings {
      every other in town.buildings { one.id == other.id or not are_alike(other.name, one.name) }
    })
    and every clue in town.clues {
      clue.other() != clue.subject and clue.fact != :on_site_of(building_of(clue.subject))
    }
}

pub type Flaw =
  | nameless_town
  | nameless_building
  | repeated_name(Text)
  | self_comparison(clue: Id)
  | same_fall_twice(clue: Id)
  | own_site(clue: Id)

// Fails with the first flaw that it finds.
pub fn check(town: Town) {
  claim succeeds == is_sound(town)

  if is_blank(town.name) { fail Flaw.nameless_town }
  for building in town.buildings {
    if is_blank(building.name) { fail Flaw.nameless_building }
    if is_taken(town, building.name, building.id) { fail Flaw.repeated_name(building.name) }
  }

  for clue in town.clues {
    if clue.is_on_own_site() { fail Flaw.own_site(clue.id) }
    if clue.other() != clue.subject { continue }
    fail if is_fall(clue.subject) {
      Flaw.same_fall_twice(clue.id)
    } else {
      Flaw.self_comparison(clue.id)
    }
  }
}
