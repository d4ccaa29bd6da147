// What's drawn round the buildings once they've been sorted by age.
import ./attention
import ./dispute_tag { DisputeTag }
import ./layout { Layout, Spot, caption_offset, fall_offset }
import ./lettering { line_height }
import ./presence { green_years, presence }
import ./viewing
import ./wording

// This goes behind the buildings.
pub view Rows(plan: Layout) {
  <g class="after-landing" aria-hidden="true">
    <linearGradient id="weathering">
      <stop offset="0" stop-color="#ec8648"/>
      <stop offset="0.4" stop-color="#8a563c"/>
      <stop offset="1" stop-color="#5cc8a8"/>
    </linearGradient>
    <pattern
      id="hatching"
      width="5"
      height="5"
      patternUnits="userSpaceOnUse"
      patternTransform="rotate(45)"
    >
      <rect class="hatch" width="2" height="5"/>
    </pattern>
    for year in viewing.axis.ticks() {
      <path class="grid" d="M{viewing.axis.x_of(year)} 0V{plan.height}"/>
    }
    <path class="now" d="M{viewing.axis.x_of(viewing.year)} 0V{plan.height}"/>
    for spot in plan.spots key spot.building.id { <Bar spot={spot}/> }
  </g>
}

// After the range comes a thin line, which ends in the year when the roof has to be green. A lost
// building has a second bar below, for its fall, with a dotted line to show whose it is.
view Bar(spot: Spot) {
  built = spot.building.built

  if spot.building.fall is some(fall) {
    (from, to) = (viewing.axis.x_of(fall.earliest), viewing.axis.x_of(fall.latest))
    <path class="leader" d="M{spot.x} {spot.y + 3.0}V{spot.y + fall_offset}H{max(from, spot.x)}"/>
    <rect
      id="fall-{spot.building.id}"
      class="fall"
      x={from - 3.0}
      y={spot.y + fall_offset - 3.5}
      width={to - from + 6.0}
      height="7"
      fill="url(#hatching)"
    />
  }
  if green_years(spot.building) is some(years) {
    (latest, green) = (viewing.axis.x_of(built.latest), viewing.axis.x_of(years.latest))
    <rect x={latest} y={spot.y + 2.0} width={green - latest} height="2" fill="url(#weathering)"/>
    <circle class="green" cx={green} cy={spot.y + 3.0} r="3.5"/>
  }

  <line
    id="bar-{spot.building.id}"
    class="bar is-{presence(spot.building, viewing.year).name}"
    x1={viewing.axis.x_of(built.earliest)}
    x2={viewing.axis.x_of(built.latest)}
    y1={spot.y + 3.0}
    y2={spot.y + 3.0}
  />
}

// This goes in front of them.
pub view Labels(plan: Layout) {
  <g class="after-landing">
    for spot in plan.spots key spot.building.id {
      <Caption spot={spot}/>
    }
  </g>
}

view Caption(spot: Spot) {
  is_on_left = spot.caption?.is_on_left == true
  side = if is_on_left { -1.0 } else { 1.0 }
  x = spot.x + side * caption_offset
  dates = wording.dates(spot.building)
  top = spot.y - 20.0 - line_height * F64(spot.name.size + dates.size - 2)

  <g id="caption-{spot.building.id}" class="caption" class.on-left={is_on_left} aria-hidden="true">
    for index, line in spot.name key index {
      <text class="name" x={x} y={top + line_height * F64(index)}>{line}</text>
    }
    for index, line in dates key index {
      <text class="years" x={x} y={spot.y - 6.0 - line_height * F64(dates.size - 1 - index)}>
        {line}
      </text>
    }
    if spot.building.is_disputed { <DisputeTag x={x + side * 28.0} y={top - 22.0}/> }
  </g>
}
