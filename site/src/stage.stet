// The top of the page: the year, the picture and the controls for them.
import ./notebook
import ./presence { Presence, presence }
import ./scene { Scene }
import ./scrubber { Scrubber }
import ./viewing

pub view Stage() {
  <section class="stage dark" aria-label="The town through time">
    <div class="controls">
      <p id="year">"{viewing.year}"</p>
      <Tally/>
    </div>
    <Scene/>
    <Scrubber/>
  </section>
}

// This is the picture's legend too.
view Tally() {
  <ul class="tally">
    for state in Presence.all.reversed() {
      count = notebook.buildings.count(it => presence(it.range, viewing.year) == state)
      <li class="is-{state.name}">"{count} {state.label}"</li>
    }
  </ul>
}
