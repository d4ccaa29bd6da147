// Explains how the selected building's ranges follow from the clues.
import icons { Icon }
import ./attention
import ./clues { Date, Id, fall_of }
import ./dated { Dated }
import ./editing
import ./evidence { Evidence }
import ./facade { Portrait }
import ./notebook
import ./ranges { Range }
import ./reasoning { Step }
import ./town_actions
import ./wording

pub view Dossier() {
  <section id="dossier" class="panel" aria-label="How we know" tabindex="-1">
    <header>
      <h2>"How we know"</h2>
      if attention.selected is not none {
        <button
          class="ghost icon"
          aria-label="Put this building away"
          on.click={attention.select(none)}
        >
          <Icon name={icons.x}/>
        </button>
      }
    </header>
    if attention.selected is some(building) { <Case building={building}/> } else { <Overview/> }
  </section>
}

view Overview() {
  <div class="overview">
    if notebook.buildings.max_by(it => it.built.size()) is some(vaguest) {
      <Portrait kind={vaguest.kind} place={:dossier}/>
      <p>"Pick any building, in the picture or the table, to follow the clues that date it."</p>
      if vaguest.built.size() > 1 {
        <p id="vaguest">
          "The biggest mystery is "
          <button class="link" on.click={attention.select(vaguest.id)}>{vaguest.name}</button>
          ", which could date from any of {vaguest.built.size()} years."
        </p>
      }
    } else {
      <p>"Once there’s a building, the reasoning behind its dates will be here."</p>
    }
    if town_actions.is_example {
      <p class="welcome">
        "Copperwick is made up, so play with it. Trust clue 14 to narrow three ranges, or clue 15 to meet a contradiction."
      </p>
      <button on.click={editing.open(:new_town)}>"Start your own town"</button>
    }
  </div>
}

view Case(building: Dated) {
  <div class="subject">
    <Portrait kind={building.kind} place={:dossier}/>
    <div>
      <h3>{building.name}</h3>
      if building.fall is some(fall) {
        <p id="verdict">"Built " <Verdict range={building.built}/></p>
        <p id="verdict-fall">"Came down " <Verdict range={fall}/></p>
      } else {
        <p id="verdict"><Verdict range={building.built}/></p>
      }
      <button
        class="small"
        aria-label="Edit {building.name}"
        on.click={editing.open(:building(building.id))}
      >
        <Icon name={icons.pencil}/>"Edit"
      </button>
    </div>
  </div>
  for dispute in notebook.findings.disputes_about(building.id) key dispute.clue.id {
    <LeftOut clue={dispute.clue.id}/>
  }
  <Ends id="why" date={building.id} range={building.built} verb={building.fall.map(_ => "Built")}/>
  if building.fall is some(fall) {
    <Ends id="why-fall" date={fall_of(building.id)} range={fall} verb="Came down"/>
  }
}

view Verdict(range: Range) {
  "{wording.span(range)} · "
  <span class="count">{range.size().with_noun("possible year", "possible years")}</span>
}

// The chains to the two ends of one date's range. A verb says which, if the building has two.
view Ends(id: Literal, date: Date, range: Range, verb: Str?) {
  (town, ranges) = (notebook.town, notebook.findings.ranges)
  lower: Text = if verb is some(it) { "{it} no earlier than" } else { "Not before" }
  upper: Text = if verb is some(it) { "{it} no later than" } else { "Not after" }

  <h4>"{lower} {range.earliest}"</h4>
  <Steps id="{id}-earliest" steps={reasoning.for_earliest(town, ranges.why_earliest(date).links)}/>
  <h4>"{upper} {range.latest}"</h4>
  <Steps id="{id}-latest" steps={reasoning.for_latest(town, ranges.why_latest(date).links)}/>
}

view LeftOut(clue: Id) {
  <div class="left-out">
    <p class="caveat">"These dates leave out clue {clue}, which is in dispute."</p>
    <Evidence reason={:clue(clue)}>
      <button class="link" on.click={attention.open_dispute(clue)}>
        "See the chain for clue {clue}"
      </button>
    </Evidence>
  </div>
}

view Steps(steps: [Step], ...ol) {
  <ol ...>
    for index, step in steps key index {
      <li>
        <Evidence reason={step.link.reason}><p class="conclusion">{step.conclusion}</p></Evidence>
      </li>
    }
  </ol>
}
