// Draws one building, as a ghost, in stone, or as the footings that it left.
import ./drawings
import ./presence { Patina, Presence }
import ./town { Kind }

// Each roof has a gradient, whose id has to differ from those in other places on the page.
pub type Place = scene | dossier | chain | form

// The roof is shaded from the least that it can have weathered to the most, so a building whose
// date is uncertain has a roof of two colors. `number` has to be unique in its place.
pub view Facade(kind: Kind, presence: Presence, patina: Patina, place: Place, number: Int) {
  drawing = drawings.of_kind(kind)

  <g class="facade {kind.name} is-{presence.name}">
    <linearGradient id="roof-{Int(place)}-{number}" x1="0" y1="1" x2="0.3" y2="0">
      <Copper offset={0.1} weathering={patina.least}/>
      <Copper offset={0.9} weathering={patina.most}/>
    </linearGradient>
    <g class="outline">
      <path class="edge" d={drawing.walls + drawing.roof}/>
      <path d={drawing.stone + drawing.windows + drawing.door + drawing.ironwork}/>
    </g>
    <g class="masonry">
      <path class="walls" d={drawing.walls}/>
      <path d={drawing.roof} fill="url(#roof-{Int(place)}-{number})"/>
      <path class="seams" d={drawing.seams}/>
      <path class="stone" d={drawing.stone}/>
      <path class="windows" d={drawing.windows}/>
      <path class="door" d={drawing.door}/>
      <path class="ironwork" d={drawing.ironwork}/>
    </g>
    if presence == :gone {
      <path class="footings" d={drawings.footings(drawing.width)}/>
    }
  </g>
}

// A building by itself, in a small frame.
pub view Portrait(kind: Kind, place: Place) {
  drawing = drawings.of_kind(kind)
  side = max(drawing.width, drawing.height) * 1.2

  <svg class="portrait" viewBox="{-side / 2.0} {-side} {side} {side}" aria-hidden="true">
    <Facade
      kind={kind}
      presence={:solid}
      patina={Patina { least: 85, most: 100 }}
      place={place}
      number={Int(kind)}
    />
  </svg>
}

view Copper(offset: F64, weathering: Int) {
  (red, green, blue) = copper_color(weathering)

  <stop offset={offset} stop-color="rgb({red} {green} {blue})"/>
}

type Color = (Int, Int, Int)

const new_copper: Color = (236, 134, 72)
const tarnish: Color = (138, 86, 60)
const verdigris: Color = (92, 200, 168)

// Copper turns brown before it turns green.
fn copper_color(weathering: Int) -> Color {
  if weathering < 40 { return blend(new_copper, tarnish, weathering, 40) }
  blend(tarnish, verdigris, weathering - 40, 60)
}

fn blend(from: Color, to: Color, step: Int, steps: Int) -> Color {
  (
    from.0 + (to.0 - from.0) * step / steps,
    from.1 + (to.1 - from.1) * step / steps,
    from.2 + (to.2 - from.2) * step / steps,
  )
}
