// What's drawn round the buildings once they've been sorted by age.
import ./attention
import ./dispute_tag { DisputeTag }
import ./layout { Layout, Spot }
import ./presence { presence, years_to_green }
import ./viewing
import ./wording

// This goes behind the buildings.
pub view Rows(plan: Layout) {
  <g class="after-landing" aria-hidden="true">
    <linearGradient id="weathering">
      <stop offset="0" stop-color="#ec8648"/>
      <stop offset="0.4" stop-color="#8a563c"/>
      <stop offset="1" stop-color="#5cc8a8"/>
    </linearGradient>
    for year in viewing.axis.ticks() {
      <path class="grid" d="M{viewing.axis.x_of(year)} 0V{plan.height}"/>
    }
    <path class="now" d="M{viewing.axis.x_of(viewing.year)} 0V{plan.height}"/>
    for spot in plan.spots key spot.building.id { <Bar spot={spot}/> }
  </g>
}

// After the range comes a thin line, which ends in the year when the roof has to be green.
view Bar(spot: Spot) {
  range = spot.building.range
  (built, green) =
    (viewing.axis.x_of(range.latest), viewing.axis.x_of(range.latest + years_to_green))

  <rect x={built} y={spot.y + 2.0} width={green - built} height="2" fill="url(#weathering)"/>
  <circle class="green" cx={green} cy={spot.y + 3.0} r="3.5"/>

  <line
    id="bar-{spot.building.id}"
    class="bar is-{presence(range, viewing.year).name}"
    x1={viewing.axis.x_of(range.earliest)}
    x2={viewing.axis.x_of(range.latest)}
    y1={spot.y + 3.0}
    y2={spot.y + 3.0}
  />
}

// This goes in front of them.
pub view Labels(plan: Layout) {
  <g class="after-landing">
    for spot in plan.spots key spot.building.id {
      <Caption spot={spot} room={plan.width - spot.x}/>
    }
  </g>
}

// The threads swing to the left, so a caption goes on the right whenever there's room.
view Caption(spot: Spot, room: F64) {
  name = wording.shortened(spot.building.name, 22)
  is_on_left = room < 28.0 + 6.8 * F64(max(name.char_count(), 9)) and room < spot.x
  x = if is_on_left { spot.x - 28.0 } else { spot.x + 28.0 }

  <g class="caption" class.on-left={is_on_left} aria-hidden="true">
    <text class="name" x={x} y={spot.y - 20.0}>{name}</text>
    <text class="years" x={x} y={spot.y - 6.0}>{wording.span(spot.building.range)}</text>
    if spot.building.is_disputed {
      <DisputeTag x={if is_on_left { x - 28.0 } else { x + 28.0 }} y={spot.y - 42.0}/>
    }
  </g>
}
