// A building that's been chosen in a form. Its id isn't enough to find it again, since another tab
// can give that id to a different building, or open a town that uses it too.
import ./clues { Id }
import ./town { Building, Town }

// `town_name` and `street` are the town's when the choice was made.
pub type Choice { pub readonly id: Id, name: Text, town_name: Text, street: List<Building> }

pub fn choose(town: Town, id: Int?) -> Choice? {
  claim match result {
    some(chosen) => id == Int(chosen.id) and chosen.is_in(town)
    none => every building in town.buildings { id != Int(building.id) }
  }

  building = try town.building(try id)
  Choice { id: building.id, name: building.name, town_name: town.name, street: town.buildings }
}

// A town with another name is another town, unless it has just the same buildings.
pub fn Choice.is_in(self, town: Town) -> Bool {
  claim if result {
    any building in town.buildings { building.id == @id and building.name == @name }
  }

  (town.name == @town_name or town.buildings == @street) and town.building(@id)?.name == @name
}
