// Pieces of SVG path for drawing buildings. `x` is a shape's middle, and `base` is how far its
// bottom edge is above the ground.

pub fn box(x: F64, base: F64, width: F64, height: F64) -> Text {
  taper(x, base, width, height, width)
}

pub fn gable(x: F64, base: F64, width: F64, height: F64) -> Text {
  taper(x, base, width, height, 0.0)
}

pub fn taper(x: F64, base: F64, width: F64, height: F64, top_width: F64) -> Text {
  inset = (width - top_width) / 2.0
  "M{x - width / 2.0} {-base}l{inset} {-height}h{top_width}l{inset} {height}z"
}

pub fn arch(x: F64, base: F64, width: F64, height: F64) -> Text {
  radius = width / 2.0
  "M{x - radius} {-base}v{radius - height}a{radius} {radius} 0 0 1 {width} 0V{-base}z"
}

pub fn dome(x: F64, base: F64, width: F64, height: F64) -> Text {
  "M{x - width / 2.0} {-base}a{width / 2.0} {height} 0 0 1 {width} 0z"
}

pub fn onion(x: F64, base: F64, width: F64, height: F64) -> Text {
  (waist, neck) = (-base - height * 0.55, -base - height * 0.6)
  left = "M{x - width / 2.0} {-base}C{x - width} {waist} {x} {neck} {x} {-base - height}"
  "{left}C{x} {neck} {x + width} {waist} {x + width / 2.0} {-base}z"
}

pub fn disc(x: F64, base: F64, width: F64) -> Text {
  radius = width / 2.0
  "M{x} {-base}a{radius} {radius} 0 0 1 0 {-width}a{radius} {radius} 0 0 1 0 {width}z"
}

pub fn post(x: F64, base: F64, height: F64) -> Text { "M{x} {-base}v{-height}" }

pub fn beam(x: F64, base: F64, width: F64) -> Text { "M{x - width / 2.0} {-base}h{width}" }

// The joints between the copper sheets of a roof that has the shape of a `taper`.
pub fn seams(x: F64, base: F64, width: F64, height: F64, top_width: F64) -> Text {
  row(
    [-0.36, -0.18, 0.0, 0.18, 0.36],
    at => "M{x + at * width} {-base}L{x + at * top_width} {-base - height}",
  )
}

// The same for a `dome`.
pub fn ribs(x: F64, base: F64, width: F64, height: F64) -> Text {
  row([0.25, 0.68], share => dome(x, base, width * share, height))
}

pub fn row(places: [F64], shape: fn(F64) -> Text) -> Text { places.map(shape).join("") }
