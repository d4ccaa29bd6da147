// Where each building stands in the picture. All sizes are in CSS pixels.
import ./axis { Axis }
import ./dated { Dated }
import ./drawings
import ./lettering { line_height }
import ./wording

// `x` and `y` are the middle of the building's doorstep, and `name` has a text for each line.
pub data Spot {
  building: Dated,
  x: F64,
  y: F64,
  scale: F64,
  name: List<Text>,
  caption: Caption? = none,
}

// The room that a building's name and dates take up beside it on the timeline.
pub data Caption { is_on_left: Bool, width: F64, height: F64 }

// Only the timeline has an axis.
pub data Layout { width: F64, height: F64, spots: List<Spot>, axis: Axis? = none }

pub const ground = 310.0
const street_height = 400.0
const verge = 20.0
const alley = 6.0

const smallest_scale = 0.8

// The room for "came down 1850–1857", or for just a range.
fn dates_width(building: Dated) -> F64 {
  if building.fall is none { 62.0 } else { 148.0 }
}

// A lot is as wide as its building, unless its nameplate needs more.
data Lot { name: Text, frontage: F64, least_for_words: F64 }

fn Lot.new(building: Dated) -> Lot {
  name = lettering.shortened(building.name)
  Lot {
    name,
    frontage: drawings.of_kind(building.kind).width + alley,
    least_for_words: max(lettering.widest_word(name), dates_width(building)),
  }
}

fn Lot.width(self, scale: F64) -> F64 { max(@frontage * scale, @least_for_words + alley) }

// The buildings shrink to fit the window, until they'd be too small and the street scrolls instead.
pub fn street(buildings: [Dated], window_width: F64) -> Layout {
  lots = buildings.map(it => Lot(it))
  scale = scale_to_fit(lots, window_width - 2.0 * verge)
  frontage = lots.sum(lot => lot.width(scale))
  width = max(window_width, (frontage + 2.0 * verge).round())
  var left = (width - frontage) / 2.0, spots = List<Spot>()
  for at, lot in lots {
    room = max(lot.frontage * scale - alley, lot.least_for_words)
    name = lettering.wrapped(lot.name, room)
    spots.push(Spot {
      building: buildings[at],
      x: left + lot.width(scale) / 2.0,
      y: ground,
      scale,
      name,
    })

    left += lot.width(scale)
  }

  // The river has room for three lines.
  most_lines = spots.map(spot => wording.dates(spot.building).size + spot.name.size).max() else 0
  Layout { width, height: street_height + line_height * F64(max(most_lines - 3, 0)), spots }
}

fn scale_to_fit(lots: [Lot], room: F64) -> F64 {
  var scale = (room / max(lots.sum(lot => lot.frontage), 1.0)).clamp(smallest_scale, 1.25)
  while scale > smallest_scale and lots.sum(lot => lot.width(scale)).round() > room {
    scale = max(scale - 0.01, smallest_scale)
  }

  scale
}

const row_height = 58.0

// How far a lost building's second bar is below its doorstep.
pub const fall_offset = 15.0

// How far a caption is from its building's doorstep.
pub const caption_offset = 28.0

// Each building has a row, oldest first, and stands at the middle of its range.
pub fn timeline(buildings: [Dated], axis: Axis) -> Layout {
  var y = 0.0, spots = List<Spot>()
  for building in dated.by_age(buildings) {
    x = axis.middle_of(building.built)
    scale = min(0.33, 48.0 / drawings.of_kind(building.kind).height)

    // The threads swing to the left, so a caption goes on the right whenever there's room.
    whole = lettering.shortened(building.name)
    (left, right) = (x - caption_offset, axis.width - x - caption_offset)
    is_on_left = right < max(lettering.width_of(whole), dates_width(building)) and right < left
    name = lettering.wrapped(whole, if is_on_left { left } else { right })
    lines = name.size + wording.dates(building).size
    var width = dates_width(building)
    for line in name { width = max(width, lettering.width_of(line)) }
    caption = Caption { is_on_left, width, height: line_height * F64(lines) + 3.0 }
    y += row_height + line_height * F64(max(lines - 2, 0))
    spots.push(Spot { building, x, y, scale, name, caption })
    if building.fall is not none { y += fall_offset }
  }

  rows_height = y + 36.0
  height = max(rows_height, street_height)
  for edit spot in spots { spot.y += (height - rows_height) / 2.0 }
  Layout { width: axis.width, height, spots, axis }
}

// Whether a point is on a caption, or within `margin` of one. The rows are further apart than that,
// so only the first one below the point needs a look.
pub fn Layout.is_caption_near(self, x: F64, y: F64, margin: F64) -> Bool {
  spot = @spots.get(@spots.partition_point(it => it.y + margin <= y)) else return false
  caption = spot.caption else return false
  across = (if caption.is_on_left { spot.x - x } else { x - spot.x }) - caption_offset
  spot.y - y < caption.height + margin and -margin < across < caption.width + margin
}

pub fn Layout.spot_of(self, building: Int) -> Spot? {
  @spots.first_where(spot => spot.building.id == building)
}
