// The changes that can be made to a building, and what the page says of each.
import widgets/toasts
import ./attention
import ./clues { Id, fall_of }
import ./direction { isolated }
import ./notebook
import ./town { Building, is_lost }

pub fn save(building: Building) {
  if is_lost(notebook.town.buildings, building.id) and not building.is_lost {
    toasts.show(unticking_report(isolated(building.name), clues_about_fall(building.id)))
  }

  notebook.change_and_report(town => town.put_building(building))
  attention.select(building.id)
}

// How many clues would go if "No longer standing" were unticked.
pub fn clues_about_fall(building: Id) -> Int {
  notebook.town.clues.count(clue => clue.is_about(fall_of(building)))
}

fn unticking_report(name: Str, deleted: Int) -> Text {
  if deleted == 0 { return "{name} is no longer lost. No clues were deleted." }
  "Deleted {deleted.with_noun("clue", "clues")} about {name}’s coming down or its site. You can undo that."
}

pub fn delete(building: Building) {
  count = notebook.town.clues.count(clue => clue.mentions(building.id))
  also = if count == 0 { "" } else { " and its {count.with_noun("clue", "clues")}" }
  toasts.show("Deleted {isolated(building.name)}{also}. You can undo that.")
  attention.select(none)
  notebook.change_and_report(town => town.remove_building(building.id))
}

// This is along the street, so it moves no dates.
pub fn move(from: Size, to: Size) { _ = notebook.change(town => town.move_building(from, to)) }
