// The warning that goes with a disputed building's dates in the picture.

// It's centered on `x` and `y`. A screen reader gets the warning from the building's own label.
pub view DisputeTag(x: F64, y: F64) {
  <g class="dispute-tag" transform="translate({x} {y})">
    <rect x="-28" y="-7.5" width="56" height="15" rx="4"/>
    <text y="3.5">"Disputed"</text>
  </g>
}
