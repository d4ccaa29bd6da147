// The saved towns that can't be read, each of which is on offer until it's dismissed.
import browser
import json
import page { StorageArea }
import storage
import ./notebook

// Each is exactly as it was stored.
pub var texts = stored_texts()

live other_tabs = storage.watch("town", on.outside_change: @texts = stored_texts())

task follow_notebook {
  restart on notebook.is_saved_unreadable, notebook.is_legacy_unreadable

  @texts = stored_texts()
}

data Place { area: StorageArea, key: Text }

// Before a slot saves over a text that it can't read, it copies that to "town.unread", or if that's
// taken, to "town.unread.2" and so on.
fn places() -> List<Place> {
  var found = List<Place>()
  for (area, is_unreadable) in [
    (StorageArea.local, notebook.is_legacy_unreadable),
    (StorageArea.unsent, notebook.is_saved_unreadable),
  ] {
    for key in Storage.keys(area) {
      if key.starts_with("town.unread") or (key == "town" and is_unreadable) {
        found.push(Place { area, key })
      }
    }
  }

  found
}

fn stored_texts() -> List<Text> {
  var found = List<Text>()
  for place in places() {
    if Storage.get(place.area, place.key) is some(text) and not found.has(text) { found.push(text) }
  }

  found
}

pub fn download(text: Str) { Files.download(File([text], "Unreadable town.json")) }

pub fn dismiss(text: Str) {
  for place in places().filter(it => Storage.get(it.area, it.key) == text) {
    // If the notebook's own key were left empty, a town from an earlier version would come back.
    is_notebooks = place.area == :unsent and place.key == "town"
    _ = Storage.set(
      place.area,
      place.key,
      if is_notebooks { json.encode(notebook.town) } else { none },
    )
  }

  notebook.retry_saving()

  // After a slip of the finger, a programmer can still get at the last one.
  _ = Storage.set(:unsent, "town.dismissed", text)
  @texts = stored_texts()
}
