// The picture of the town in the chosen year.
import ./attention
import ./dispute_tag { DisputeTag }
import ./dragging
import ./drawings
import ./facade { Facade }
import ./layout { Spot }
import ./lettering { line_height }
import ./notebook
import ./presence { patina, presence }
import ./scenery { Scenery }
import ./strings { Beads, Threads }
import ./threads
import ./timeline
import ./viewing
import ./wording

pub view Scene() {
  live is_sorted = viewing.arrangement == :by_age
  live plan = match viewing.arrangement {
    :street => layout.street(notebook.buildings, viewing.window_width)
    :by_age => layout.timeline(notebook.buildings, viewing.axis)
  }

  live fits = @plan.width <= viewing.window_width

  // The timeline has every clue that's in force, and the street just those of a contradiction.
  live shown_clues = notebook.town.clues.filter(
    clue => attention.is_tangled(clue.id) or (@is_sorted and notebook.findings.in_force.has(clue))
  )
  live strung = threads.string_up(@shown_clues, @plan)

  <div class="viewport">
    <svg
      id="scene"
      viewBox="0 0 {@plan.width} {@plan.height}"
      style.width="{100.0 * @plan.width / viewing.window_width}%"
      role="group"
      class.fits={@fits}
      on.pointerdown={dragging.begin(event)}
      on.pointermove={dragging.follow(event, @fits)}
      on.pointerup={dragging.end()}
      on.pointercancel={dragging.cancel()}
      aria-label="{notebook.town.name} in {viewing.year}"
    >
      <Scenery width={@plan.width}/>
      <rect class="nightfall" class.fallen={@is_sorted} width={@plan.width} height={@plan.height}/>
      if @is_sorted {
        <timeline.Rows plan={@plan}/>
        <g class="after-landing"><Threads strung={@strung}/></g>
      }

      // These stay in the street's order, since an element that changes places loses its
      // transition.
      for building in notebook.buildings {
        if @plan.spot_of(building.id) is some(spot) { <Plot spot={spot} is_lifted={@is_sorted}/> }
      }
      if @is_sorted {
        <timeline.Labels plan={@plan}/>
      } else {
        for spot in @plan.spots key spot.building.id { <Nameplate spot={spot}/> }
        <g class="after-landing"><Threads strung={@strung}/></g>
      }
      <g class="after-landing" key={@is_sorted}><Beads strung={@strung}/></g>
    </svg>
  </div>
  if not @fits { <p class="more">"The street scrolls sideways ↔"</p> }
}

// The empty pointer handlers keep the click here, which the picture would otherwise capture.
view Plot(spot: Spot, is_lifted: Bool) {
  building = spot.building
  drawing = drawings.of_kind(building.kind)
  state = presence(building, viewing.year)
  dates = wording.dates(building).join(", ") + if building.is_disputed { ", disputed" } else { "" }

  <g
    id="plot-{building.id}"
    class="plot"
    class.lifted={is_lifted}
    style.transform="translate({spot.x}px, {spot.y}px) scale({spot.scale})"
    role="button"
    tabindex="0"
    aria-label="{building.name}, {dates}, {state.label}"
    aria-pressed={attention.is_selected(building.id)}
    on.pointerdown={}
    on.pointermove={}
    on.click={if not dragging.has_dragged { attention.toggle(building.id) }}
    on.keydown.enter={attention.toggle(building.id)}
    on.keydown.space.prevent={attention.toggle(building.id)}
  >
    <rect
      class="halo"
      x={-drawing.width / 2.0 - 2.0}
      y={-drawing.height - 8.0}
      width={drawing.width + 4.0}
      height={drawing.height + 8.0}
      rx="8"
    />
    <g id="building-{building.id}">
      <Facade
        kind={building.kind}
        presence={state}
        patina={patina(building.built, viewing.year)}
        place={:scene}
        number={building.id}
      />
    </g>
    <use class="reflection" href="#building-{building.id}"/>
  </g>
}

view Nameplate(spot: Spot) {
  building = spot.building
  dates = wording.dates(building)

  <g
    id="nameplate-{building.id}"
    class="nameplate is-{presence(building, viewing.year).name}"
    transform="translate({spot.x} {spot.y})"
    aria-hidden="true"
  >
    if building.is_disputed { <DisputeTag x={0.0} y={11.0}/> }
    for index, line in dates key index {
      <text class="years" y={32.0 + line_height * F64(index)}>{line}</text>
    }

    // The spaces don't show, but keep the words apart in the nameplate's text.
    for index, line in spot.name key index {
      <text class="name" y={35.0 + line_height * F64(dates.size + index)}>"{line} "</text>
    }
  </g>
}
