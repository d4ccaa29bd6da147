// The top of the page: the year, the picture and the controls for them.
import icons { Icon }
import widgets/tabs
import ./attention
import ./direction { isolated }
import ./editing
import ./notebook
import ./presence { Presence, presence }
import ./scene { Scene }
import ./scrubber { Scrubber }
import ./viewing
import ./wording

pub view Stage() {
  <section class="stage dark" aria-label="The town through time">
    <div class="controls">
      <p id="year">"{viewing.year}"</p>
      <Playback/>
      <Tally/>
      <tabs.Tabs
        id="arrangement"
        aria-label="Arrangement"
        items={viewing.Arrangement.all}
        selected={viewing.arrangement}
        on.select={viewing.arrange(value)}
      >
        view label(choice) { {choice.label} }
      </tabs.Tabs>
    </div>
    <tabs.Panel id="arrangement">
      <Scene/>
      if notebook.buildings.is_empty() { <Invitation/> }
    </tabs.Panel>
    <Scrubber/>
    <Caption/>
  </section>
}

// On a small screen the dossier is far below the picture, so a selection offers a way there.
view Caption() {
  <p class="key">
    if attention.selected is some(building) {
      "{isolated(building.name)} dates from {wording.span(building.built)}"
      if building.fall is some(fall) { " and came down in {wording.span(fall)}" }
      if building.is_disputed { ", but that’s disputed. " } else { ". " }
      <button class="link" on.click={Window.scroll_to("dossier")}>"See how we know"</button>
    } else {
      {viewing.arrangement.caption}
      if notebook.town.has_losses() { " {viewing.arrangement.about_losses}" }
    }
  </p>
}

view Invitation() {
  <div class="invitation">
    <p>"There’s nothing here yet but the river."</p>
    <button class="primary" on.click={editing.open(:new_building)}>"Add the first building"</button>
  </div>
}

view Playback() {
  <div class="playback">
    <button
      class="icon"
      aria-label="Play from the beginning"
      data-tip="Play from the beginning"
      on.click={viewing.replay()}
    >
      <Icon name={icons.skip_back}/>
    </button>
    <button class="play" on.click={viewing.play_or_pause()}>
      if viewing.is_playing {
        <Icon name={icons.pause}/>"Pause"
      } else {
        <Icon name={icons.play}/>"Play"
      }
    </button>
  </div>
}

// This is the picture's legend too.
view Tally() {
  <ul class="tally">
    for state in Presence.all.reversed() {
      if state == :gone and not notebook.town.has_losses() { continue }
      count = notebook.buildings.count(it => presence(it, viewing.year) == state)
      <li class="is-{state.name}">"{count} {state.label}"</li>
    }
  </ul>
}
