// The slider that moves through time.
import ./viewing

pub view Scrubber() {
  <div class="scrubber">
    <input
      type="range"
      aria-label="Year shown"
      min={viewing.axis.first}
      max={viewing.axis.last}
      value={viewing.year}
      on.input={viewing.go_to(value)}
    />
    <div class="ticks" aria-hidden="true">
      for year in viewing.axis.ticks() {
        <span style.left="{100.0 * viewing.axis.x_of(year) / viewing.axis.width}%">"{year}"</span>
      }
    </div>
  </div>
}
