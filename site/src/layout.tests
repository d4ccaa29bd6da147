import test_tabs { BoundingBox, BrowserTab, css, open_tab }
import ./opening { tab_with }
import ./sample
import ./town { Building }
import ./towns { lose }

with test_tabs

fn are_apart(one: BoundingBox, other: BoundingBox) -> Bool {
  one.x > other.x + other.width
    or other.x > one.x + one.width
    or one.y > other.y + other.height
    or other.y > one.y + one.height
}

// Every line of text in these signs is in the picture, and clear of the other signs' lines.
fn expect_legible(tab: BrowserTab, sign: Str, buildings: Int) {
  scene = tab.bounding_box(css("#scene"))
  signs = List.filled_by(buildings, at => tab.bounding_boxes(css("#{sign}-{at + 1} text")))
  for at, lines in signs {
    for one in lines {
      expect scene.x <= one.x and one.x + one.width <= scene.x + scene.width
      expect scene.y <= one.y and one.y + one.height <= scene.y + scene.height
      expect signs[..at].all(others => others.all(other => are_apart(one, other)))
    }
  }
}

test "a building that's given a long name shows all of it, clear of its neighbors' names" {
  set_time_limit(2m)
  tab = open_tab("/")
  tab.set_reduced_motion(true)
  tab.click("Ferry Cottage")
  tab.click("Edit Ferry Cottage")
  tab.type("Name", "Primitive Methodist Chapel")
  tab.click("Save")
  for (view, sign) in [("Street", "nameplate"), ("Sort by age", "caption")] {
    tab.click(view)
    expect tab.texts(css("#{sign}-2 .name")).join(" ") == "Primitive Methodist Chapel"
    expect_legible(tab, sign, 10)
  }
}

test "no bead covers a name on the timeline, whichever side that's on" {
  set_time_limit(2m)
  var town = sample.copperwick()
  for building in copy town.buildings {
    town.put_building(Building { ..building, name: "Primitive Methodist Chapel {building.id}" })
  }

  tab = tab_with(town)
  tab.set_reduced_motion(true)
  tab.resize(each(360, 700), 900)
  tab.click("Sort by age")
  names = tab.bounding_boxes(css(".caption .name"))
  for bead in tab.bounding_boxes(css(".bead circle")) {
    expect names.all(name => are_apart(name, bead))
  }
}

test "any name of 30 characters is shown in full, in a window of any width" {
  set_time_limit(3m)
  names: List<Text> = [
    "W".repeat(30),
    "m".repeat(30),
    "WWWW MMMM WWWW MMMM WWWW MMMMM",
    "a b c d e f g h i j k l m n op",
    "Donaudampfschifffahrtsbahnhöfe",
    "THE OLD CORN EXCHANGE HOUSE II",
    "Щ".repeat(30),
    "🏠".repeat(30),
  ]
  var town = sample.copperwick()
  for at, name in names {
    town.put_building(Building { ..town.buildings[at], name, is_lost: at % 3 != 0 })
  }

  for id in [9, 10] { lose(edit town, id) }
  tab = tab_with(town)
  tab.set_reduced_motion(true)
  tab.resize(each(320, 1280), 900)
  for (view, sign) in [("Street", "nameplate"), ("Sort by age", "caption")] {
    tab.click(view)
    for at, name in names {
      expect tab.texts(css("#{sign}-{at + 1} .name")).join("").replace(" ", "")
        == name.replace(" ", "")
    }

    expect_legible(tab, sign, 10)
  }
}
