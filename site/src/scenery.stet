// The dusk, the hills and the river behind the street.
import ./layout { ground }

pub view Scenery(width: F64) {
  <g class="scenery" aria-hidden="true">
    <linearGradient id="dusk" x2="0" y2="1">
      <stop offset="0" stop-color="#16243a"/>
      <stop offset="0.4" stop-color="#35476b"/>
      <stop offset="0.68" stop-color="#8a6680"/>
      <stop offset="0.88" stop-color="#e39a72"/>
    </linearGradient>
    <linearGradient id="river" x2="0" y2="1">
      <stop offset="0" stop-color="#2b405a"/>
      <stop offset="1" stop-color="#16243a"/>
    </linearGradient>
    <rect width={width} height={ground} fill="url(#dusk)"/>
    for star in 1..=60 {
      <circle
        cx={width * F64(star * star * 37 % 997) / 997.0}
        cy={star * 53 % 140 + 4}
        r={0.5 + F64(star % 3) * 0.3}
        fill="#ffffff80"
      />
    }
    <path d={hills(width, 66.0, 150.0)} fill="#4d4d6e"/>
    <path d={hills(width, 36.0, 95.0)} fill="#2f3e58"/>
    <rect y={ground} width={width} height="90" fill="url(#river)"/>
    <rect y={ground} width={width} height="8" fill="#6b6670"/>
    <path
      d="M0 {ground + 5.0}h{width}"
      stroke="#474859"
      stroke-width="6"
      stroke-dasharray="22 1.5"
    />
  </g>
}

// Two waves of different lengths add up to a ridge that doesn't seem to repeat.
fn hills(width: F64, height: F64, wavelength: F64) -> Text {
  var path = "M0 {ground}"
  for step in 0..=(width / 12.0).ceil().to_int_clamped() {
    x = F64(step * 12)
    swell = 0.3 * (x / wavelength + height).sin() + 0.12 * (x * 2.7 / wavelength).sin()
    path.add("L{x} {(ground - height * (1.0 + swell)).to_fixed(1)}")
  }

  "{path}V{ground}z"
}
