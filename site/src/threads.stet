// The clues, as threads that hang between the buildings.
import ./axis { Axis }
import ./clues { Clue, Date, building_of, fall_of, is_fall }
import ./drawings
import ./layout { Layout, fall_offset }

pub data Point { x: F64, y: F64 }

// The thread is a quadratic curve, which hangs toward `sag`.
pub data Thread { from: Point, sag: Point, to: Point }

// A clue about a year is tied to that year, on its date's own row.
fn on_timeline(clue: Clue, plan: Layout, axis: Axis) -> Thread? {
  here = try on_bar(plan, axis, clue.subject)
  match clue.fact {
    :after(other, _) | :before(other, _) | :within(other, _) =>
      between(here, try on_bar(plan, axis, other))
    :on_site_of(building) => between(here, try on_bar(plan, axis, fall_of(building)))
    :after_year(year) | :before_year(year) | :standing_in(year) | :not_standing_in(year) =>
      between(here, peg(axis, year, here.y))
    :during(period) => between(peg(axis, period.first, here.y), peg(axis, period.last, here.y))
  }
}

fn on_bar(plan: Layout, axis: Axis, date: Date) -> Point? {
  if not is_fall(date) { return doorstep(plan, date) }
  spot = try plan.spot_of(building_of(date))
  Point { x: axis.middle_of(try spot.building.fall), y: spot.y + fall_offset }
}

// On the street a thread hangs from roof to roof, or if it has only one building, runs down to the
// nameplate.
fn over_street(clue: Clue, plan: Layout) -> Thread? {
  (building, other) = (building_of(clue.subject), building_of(clue.other() else clue.subject))
  from = try rooftop(plan, building)
  to = try if other == building { doorstep(plan, building) } else { rooftop(plan, other) }
  Thread { from, sag: Point { x: (from.x + to.x) / 2.0, y: (from.y + to.y) / 2.0 + 40.0 }, to }
}

fn rooftop(plan: Layout, id: Int) -> Point? {
  spot = try plan.spot_of(id)
  drawing = drawings.of_kind(spot.building.kind)
  Point { x: spot.x + drawing.peak_x * spot.scale, y: spot.y - 0.88 * drawing.height * spot.scale }
}

fn doorstep(plan: Layout, id: Int) -> Point? {
  plan.spot_of(id).map(spot => Point { x: spot.x, y: spot.y })
}

// For a year that's off the axis, the thread runs to the edge of the picture.
fn peg(axis: Axis, year: Int, y: F64) -> Point {
  Point { x: axis.x_of(year).clamp(-5.0, axis.width + 5.0), y }
}

// A thread along one row hangs below it. One between rows swings left, away from the names.
fn between(from: Point, to: Point) -> Thread {
  sag = if (from.y - to.y).abs() < 2.0 * fall_offset {
    Point { x: (from.x + to.x) / 2.0, y: max(from.y, to.y) + 38.0 }
  } else {
    Point { x: max(min(from.x, to.x) - 70.0, 0.0), y: (from.y + to.y) / 2.0 + 16.0 }
  }

  Thread { from, sag, to }
}

pub fn Thread.path(self) -> Text { "M{@from.x} {@from.y}Q{@sag.x} {@sag.y} {@to.x} {@to.y}" }

fn Thread.point_at(self, share: F64) -> Point {
  (a, b, c) = ((1.0 - share).powi(2), 2.0 * share * (1.0 - share), share.powi(2))
  Point { x: a * @from.x + b * @sag.x + c * @to.x, y: a * @from.y + b * @sag.y + c * @to.y }
}

// The bead has the clue's number on it. It's tied on at the knot, which is where it lies too unless
// the thread has no room for it.
pub data Strung { clue: Clue, thread: Thread, knot: Point, bead: Point }

pub const bead_radius = 9.0
const bead_spacing = 2.0 * bead_radius + 1.0

// A bead slides away from the middle of its thread if it would cover something there, and leaves
// the thread if it has to.
pub fn string_up(clues: [Clue], plan: Layout) -> List<Strung> {
  var strung = List<Strung>()
  for clue in clues {
    hung = if plan.axis is some(axis) {
      on_timeline(clue, plan, axis)
    } else {
      over_street(clue, plan)
    }

    thread = hung else continue
    places = [0.5, 0.4, 0.6, 0.3, 0.7, 0.2, 0.8].map(share => thread.point_at(share))
    strung.push(match best_of(places, strung, plan) {
      some(place) => Strung { clue, thread, knot: place, bead: place }
      none => Strung { clue, thread, knot: places[0], bead: best_near(places[0], strung, plan) }
    })
  }

  strung
}

// It takes hundreds of clues in one spot to fill all of these rings, and only then do beads
// overlap.
fn best_near(knot: Point, strung: [Strung], plan: Layout) -> Point {
  for ring in 1..=20 {
    radius = F64(ring) * (bead_spacing + 1.0)
    places = List.filled_by(6 * ring, step => {
      angle = (360.0 * F64(step) / F64(6 * ring)).to_radians()
      Point { x: knot.x + radius * angle.cos(), y: knot.y + radius * angle.sin() }
    })

    if best_of(places, strung, plan) is some(place) { return place }
  }

  knot
}

// A bead may cover a building if it has to, but never a caption or another bead.
fn best_of(places: [Point], strung: [Strung], plan: Layout) -> Point? {
  var best: Point? = none
  for place in places {
    if not (is_in_picture(place, plan) and is_clear_of_beads(place, strung)) { continue }
    if plan.is_caption_near(place.x, place.y, bead_radius) { continue }
    if is_clear_of_buildings(place, plan) { return place }
    best = best else place
  }

  best
}

fn is_in_picture(place: Point, plan: Layout) -> Bool {
  bead_radius <= place.x <= plan.width - bead_radius
    and bead_radius <= place.y <= plan.height - bead_radius
}

fn is_clear_of_beads(place: Point, strung: [Strung]) -> Bool {
  strung.all(it => (it.bead.x - place.x).hypot(it.bead.y - place.y) > bead_spacing)
}

fn is_clear_of_buildings(place: Point, plan: Layout) -> Bool {
  plan.spots.all(spot => (spot.x - place.x).hypot(spot.y - 20.0 - place.y) > 28.0)
}
