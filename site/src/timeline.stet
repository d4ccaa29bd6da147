// What's drawn round the buildings once they've been sorted by age.
import ./attention
import ./dispute_tag { DisputeTag }
import ./layout { Layout, Spot, caption_offset }
import ./lettering { line_height }
import ./presence { presence, years_to_green }
import ./viewing
import ./wording

// This goes behind the buildings.
pub view Rows(plan: Layout) {
  <g class="after-landing" aria-hidden="true">
    <linearGradient id="weathering">
      <stop offset="0" stop-color="#ec8648"/>
      <stop offset="0.4" stop-color="#8a563c"/>
      <stop offset="1" stop-color="#5cc8a8"/>
    </linearGradient>
    for year in viewing.axis.ticks() {
      <path class="grid" d="M{viewing.axis.x_of(year)} 0V{plan.height}"/>
    }
    <path class="now" d="M{viewing.axis.x_of(viewing.year)} 0V{plan.height}"/>
    for spot in plan.spots key spot.building.id { <Bar spot={spot}/> }
  </g>
}

// After the range comes a thin line, which ends in the year when the roof has to be green.
view Bar(spot: Spot) {
  range = spot.building.range
  (built, green) =
    (viewing.axis.x_of(range.latest), viewing.axis.x_of(range.latest + years_to_green))

  <rect x={built} y={spot.y + 2.0} width={green - built} height="2" fill="url(#weathering)"/>
  <circle class="green" cx={green} cy={spot.y + 3.0} r="3.5"/>

  <line
    id="bar-{spot.building.id}"
    class="bar is-{presence(spot.building, viewing.year).name}"
    x1={viewing.axis.x_of(range.earliest)}
    x2={viewing.axis.x_of(range.latest)}
    y1={spot.y + 3.0}
    y2={spot.y + 3.0}
  />
}

// This goes in front of them.
pub view Labels(plan: Layout) {
  <g class="after-landing">
    for spot in plan.spots key spot.building.id {
      <Caption spot={spot}/>
    }
  </g>
}

view Caption(spot: Spot) {
  side = if spot.is_named_on_left { -1.0 } else { 1.0 }
  x = spot.x + side * caption_offset
  top = spot.y - 20.0 - line_height * F64(spot.name.size - 1)

  <g
    id="caption-{spot.building.id}"
    class="caption"
    class.on-left={spot.is_named_on_left}
    aria-hidden="true"
  >
    for index, line in spot.name key index {
      <text class="name" x={x} y={top + line_height * F64(index)}>{line}</text>
    }
    <text class="years" x={x} y={spot.y - 6.0}>{wording.span(spot.building.range)}</text>
    if spot.building.is_disputed { <DisputeTag x={x + side * 28.0} y={top - 22.0}/> }
  </g>
}
