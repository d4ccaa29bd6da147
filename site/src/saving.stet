// Keeps the town in the browser, and says so when it can't. Nothing else touches the storage.
//
// Every change saves the whole town at once, so work is safe unless one of two warnings is up.
// - The browser refused the last save. The town is then only in this tab, which ignores other tabs'
//   saves, and saves over them as soon as it can.
// - A saved town can't be read. Its text is kept, and is on offer until that's dismissed.
import browser
import json
import page { StorageArea }
import storage
import widgets/toasts
import ./notebook
import ./sample
import ./town { Town }
import ./town_actions

const town_key = "town"

// This is the only area that outlasts a browser that's killed.
const town_area = StorageArea.unsent

// An earlier version of the page kept the town here. It's read until something has been saved.
const legacy_area = StorageArea.local

live saved = storage.slot(
  town_key,
  sample.copperwick(),
  area: town_area,
  shows_notice: false,
  on.outside_change: notebook.forget_history(),
)

live legacy = storage.slot(town_key, sample.copperwick(), area: legacy_area)
live has_saved = @saved.found is not none or @saved.is_unreadable

// This is the last town that was given to `save`, even if the browser refused it.
pub live town = if @has_saved { @saved.value } else { @legacy.value }

pub fn save(changed: Town) { @saved.set(changed) }

// Each change that isn't saved brings a fresh warning, which goes when the task is stopped.
task warn_of_unsaved_work {
  run while @saved.has_failed
  restart on @town

  text = "Your changes couldn't be saved on this device."
  while await toasts.show_with_button(text, "Download town", kind: :warning, duration: 0s) {
    town_actions.download()
  }
}

// The saved towns that can't be read, each exactly as it was stored.
pub var unreadable = find_unreadable()

live other_tabs = storage.watch(town_key, on.outside_change: @unreadable = find_unreadable())

task follow_slots {
  restart on @saved.is_unreadable, @legacy.is_unreadable

  @unreadable = find_unreadable()
}

data Place { area: StorageArea, key: Text }

// Before a slot saves over a text that it can't read, it copies that to "town.unread", or if that's
// taken, to "town.unread.2" and so on.
fn unreadable_places() -> List<Place> {
  var found = List<Place>()
  for (area, is_unreadable) in [
    (legacy_area, @legacy.is_unreadable),
    (town_area, @saved.is_unreadable),
  ] {
    for key in Storage.keys(area) {
      if key.starts_with("{town_key}.unread") or (key == town_key and is_unreadable) {
        found.push(Place { area, key })
      }
    }
  }

  found
}

fn find_unreadable() -> List<Text> {
  var found = List<Text>()
  for place in unreadable_places() {
    if Storage.get(place.area, place.key) is some(text) and not found.has(text) { found.push(text) }
  }

  found
}

pub fn download_unreadable(text: Str) { Files.download(File([text], "Unreadable town.json")) }

pub fn dismiss_unreadable(text: Str) {
  for place in unreadable_places().filter(it => Storage.get(it.area, it.key) == text) {
    // If the town's own place were left empty, one from an earlier version would come back. `save`
    // can't fill it, since the slot would put the text by first, and so offer it again.
    is_towns_own = place.area == town_area and place.key == town_key
    _ = Storage.set(place.area, place.key, if is_towns_own { json.encode(@town) } else { none })
  }

  // That may have made room for work that wasn't saved, or even saved it. But only a save through
  // the slot takes the warning about that work down.
  if @saved.has_failed { save(@town) }

  // After a slip of the finger, a programmer can still get at the last one.
  _ = Storage.set(town_area, "{town_key}.dismissed", text)
  @unreadable = find_unreadable()
}
