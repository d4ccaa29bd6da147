// Where each building stands in the picture. All sizes are in CSS pixels.
import ./axis { Axis }
import ./dated { Dated }
import ./drawings

// `x` and `y` are the middle of the building's doorstep.
pub data Spot { building: Dated, x: F64, y: F64, scale: F64 }

// Only the timeline has an axis.
pub data Layout { width: F64, height: F64, spots: List<Spot>, axis: Axis? = none }

pub const ground = 310.0
const street_height = 400.0
const verge = 20.0
const alley = 6.0

// The buildings shrink to fit the window, until they'd be too small and the street scrolls instead.
pub fn street(buildings: [Dated], window_width: F64) -> Layout {
  frontage = buildings.sum(lot_width)
  scale = ((window_width - 2.0 * verge) / max(frontage, 1.0)).clamp(0.8, 1.25)
  width = max(window_width, (frontage * scale + 2.0 * verge).round())
  var left = (width - frontage * scale) / 2.0, spots = List<Spot>()
  for building in buildings {
    lot = lot_width(building) * scale
    spots.push(Spot { building, x: left + lot / 2.0, y: ground, scale })
    left += lot
  }

  Layout { width, height: street_height, spots }
}

fn lot_width(building: Dated) -> F64 { drawings.of_kind(building.kind).width + alley }

const row_height = 58.0

// Each building has a row, oldest first, and stands at the middle of its range.
pub fn timeline(buildings: [Dated], axis: Axis) -> Layout {
  rows_height = row_height * F64(buildings.size) + 36.0
  height = max(rows_height, street_height)
  var y = (height - rows_height) / 2.0, spots = List<Spot>()
  for building in dated.by_age(buildings) {
    y += row_height
    x = (axis.x_of(building.range.earliest) + axis.x_of(building.range.latest)) / 2.0
    scale = min(0.33, 48.0 / drawings.of_kind(building.kind).height)
    spots.push(Spot { building, x, y, scale })
  }

  Layout { width: axis.width, height, spots, axis }
}

pub fn Layout.spot_of(self, building: Int) -> Spot? {
  @spots.first_where(spot => spot.building.id == building)
}
