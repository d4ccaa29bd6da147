// Everything that the historian has written down about one town.
import json { Json }
import ./clues { Clue, Id, Period, Year, fall_of, is_fall }

pub type Kind =
  | cottage
  | house
  | inn
  | windmill
  | warehouse
  | chapel
  | school
  | bank
  | hall
  | theater
  | station
  | observatory

// A new field also goes in `held_by` in refusal.stet, and in `full_file` in town_file.tests.
pub data Building { key id: Id, name: Text, kind: Kind, is_lost: Bool = false }

// Every building went up within `period`, and the lost ones came down by `gone_by`, which is none
// if it was left blank. The buildings are in their order along the street, and the clues from the
// oldest to the newest.
//
// The fields' names are those in a file, and in the browser's storage. A new one also goes in
// `held_by` in refusal.stet, in `Contents` there if a claim is about it, and in `full_file` in
// town_file.tests.
pub type Town {
  pub name: Text,
  pub readonly period: Period,
  pub readonly gone_by: Year? = none,
  pub readonly buildings: List<Building>,
  pub readonly clues: List<Clue>,
}
  claim (@gone_by else @period.last) >= @period.last
  claim every clue in @clues { has_all_of(@buildings, clue) }
  // allow(slow-guard): A town is typed in by hand, so it stays small.
  claim every j in 0..@buildings.size {
    every i in 0..j { @buildings[i].id != @buildings[j].id }
  }
  // allow(slow-guard): The same goes for its clues.
  claim every j in 0..@clues.size {
    every i in 0..j { @clues[i].id != @clues[j].id }
  }

pub Town is Json

pub fn has_id(buildings: [Building], id: Int) -> Bool {
  buildings.any(building => building.id == id)
}

pub fn is_lost(buildings: [Building], id: Int) -> Bool {
  buildings.any(it => it.id == id and it.is_lost)
}

pub fn has_date(buildings: [Building], date: Int) -> Bool {
  buildings.any(it => it.id == date or (it.is_lost and fall_of(it.id) == date))
}

// Whether each date that the clue names belongs to one of these buildings.
pub fn has_all_of(buildings: [Building], clue: Clue) -> Bool {
  has_date(buildings, clue.subject) and has_date(buildings, clue.other() else clue.subject)
}

pub fn Town.new(name: Str, period: Period) -> Town {
  Town { name, period, buildings: [], clues: [] }
}

pub fn Town.has_losses(self) -> Bool { @buildings.any(it => it.is_lost) }

// The year that `gone_by` stands for, even if it was left blank.
pub fn Town.effective_gone_by(self) -> Year { @gone_by else @period.last }

// The last year that the town allows for a date, before any clue is counted.
pub fn Town.last_year_for(self, date: Int) -> Year {
  if is_fall(date) { @effective_gone_by() } else { @period.last }
}

pub fn Town.set_period(edit self, period: Period, gone_by: Year? = none) {
  require (gone_by else period.last) >= period.last
  claim identical(self, Town { ..old self, period, gone_by })

  (@period, @gone_by) = (period, gone_by)
}

pub fn Town.building(self, id: Int) -> Building? { @buildings.first_where(it => it.id == id) }
pub fn Town.clue(self, id: Int) -> Clue? { @clues.first_where(it => it.id == id) }

pub fn Town.new_building_id(self) -> Id {
  claim every building in @buildings { building.id != result }

  unused_id(@buildings.map(it => it.id))
}

pub fn Town.new_clue_id(self) -> Id {
  claim every clue in @clues { clue.id != result }

  unused_id(@clues.map(it => it.id))
}

// The id after the highest. A file can have the largest id there is, and then a gap is filled.
fn unused_id(taken: [Id]) -> Id {
  claim not taken.has(result)
  claim terminates
  claim never panics

  highest: Int = taken.max() else return 1
  if highest < Int.max_value() { return highest + 1 }
  for id in 1..=taken.size {
    if not taken.has(id) { return id }
  }

  // The largest id and all of those would be more ids than are taken.
  proof pigeonhole(range_list(1, taken.size + 1), id => id, taken.map(id => Int(id)))
  never
}

// Replaces the building that has this one's id, or else adds it at the end of the street. If it
// isn't lost, any clues about its fall go.
pub fn Town.put_building(edit self, building: Building) {
  claim @buildings.has(building) and @period == old @period and @gone_by == old @gone_by
  claim @clues
    == if has_date(old @buildings, -building.id) and not building.is_lost {
      (old @clues).filter(clue => not clue.is_about(-building.id))
    } else {
      old @clues
    }

  claim @buildings
    == if has_id(old @buildings, building.id) {
      (old @buildings).map(it => if it.id == building.id { building } else { it })
    } else {
      old @buildings + [building]
    }

  if @buildings.find_where(it => it.id == building.id) is some(at) {
    if @buildings[at].is_lost and not building.is_lost {
      @clues.retain(clue => not clue.is_about(fall_of(building.id)))
    }

    @buildings[at] = building
  } else {
    @buildings.push(building)
  }
}

pub fn Town.move_building(edit self, from: Size, to: Size) {
  require from < @buildings.size and to < @buildings.size
  claim is_permutation(@buildings, old @buildings) and @clues == old @clues
  claim @buildings[to] == (old @buildings)[from]
  claim @buildings[..to] + @buildings[to + 1..]
    == (old @buildings)[..from] + (old @buildings)[from + 1..]
  claim @period == old @period and @gone_by == old @gone_by

  building = @buildings.remove(from)
  @buildings.insert(to, building)
}

// The clues that mention the building go with it.
pub fn Town.remove_building(edit self, id: Id) {
  claim @buildings == (old @buildings).filter(building => building.id != id)
  claim @clues == (old @clues).filter(clue => not clue.mentions(id))
  claim @period == old @period and @gone_by == old @gone_by

  @clues.retain(clue => not clue.mentions(id))
  @buildings.retain(building => building.id != id)
}

// Replaces any clue that has this one's id. If it says something new, it counts as the newest, so
// that it gives way to the clues in force if it contradicts them.
pub fn Town.put_clue(edit self, clue: Clue) {
  require has_all_of(@buildings, clue)
  claim @clues.has(clue) and @buildings == old @buildings
  claim @period == old @period and @gone_by == old @gone_by
  claim every other in old @clues { other.id == clue.id or @clues.has(other) }
  claim if every other in old @clues { other.id != clue.id } { @clues == old @clues + [clue] }
  claim @clues
    == if any other in old @clues { differ_only_in_source(other, clue) } {
      (old @clues).map(it => if it.id == clue.id { clue } else { it })
    } else {
      (old @clues).filter(it => it.id != clue.id) + [clue]
    }

  if @clues.find_where(it => Clue { ..it, source: clue.source } == clue) is some(at) {
    @clues[at] = clue
  } else {
    @remove_clue(clue.id)
    @clues.push(clue)
  }
}

pub fn Town.with_clue(self, clue: Clue) -> Town {
  var changed = copy self
  changed.put_clue(clue)
  changed
}

spec fn differ_only_in_source(one: Clue, other: Clue) -> Bool {
  (one.id, one.subject, one.fact, one.is_set_aside)
    == (other.id, other.subject, other.fact, other.is_set_aside)
}

pub fn Town.remove_clue(edit self, id: Id) {
  claim @clues == (old @clues).filter(clue => clue.id != id)
  claim @buildings == old @buildings and @period == old @period and @gone_by == old @gone_by

  @clues.retain(clue => clue.id != id)
}
