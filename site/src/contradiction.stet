// Lays out clues that contradict each other as a chain, to be inspected a link at a time.
import icons { Icon }
import ./attention
import ./clue_actions
import ./clues { building_of }
import ./editing
import ./evidence { Evidence }
import ./facade { Portrait }
import ./findings { Dispute }
import ./notebook
import ./reasoning { Step }
import ./wording

pub view Contradiction(dispute: Dispute) {
  steps = reasoning.for_contradiction(notebook.town, dispute.chain.links)

  <section id="contradiction" class="panel" aria-label="Contradiction" tabindex="-1">
    <header>
      <h2 id="contradiction-title">"These can’t all be true"</h2>
      if notebook.findings.disputes.size > 1 { <Others shown={dispute}/> }
    </header>
    <p id="shortfall">
      "Follow the links, and they miss by {wording.years(dispute.chain.gap)}. "
      "Until one of them gives way, the dates leave out clue {dispute.clue.id}."
    </p>
    <ol>
      for index, step in steps key (step.link.to, step.link.reason) {
        <ChainLink
          step={step}
          is_last={index == steps.size - 1}
          is_left_out={step.link.reason == :clue(dispute.clue.id)}
        />
      }
    </ol>
  </section>
}

view Others(shown: Dispute) {
  <div class="row" role="group" aria-label="Clues in dispute">
    for dispute in notebook.findings.disputes key dispute.clue.id {
      <button
        class="small"
        aria-pressed={dispute.clue.id == shown.clue.id}
        on.click={attention.open_dispute(dispute.clue.id)}
      >
        "Clue {dispute.clue.id}"
      </button>
    }
  </div>
}

view ChainLink(step: Step, is_last: Bool, is_left_out: Bool) {
  reason = step.link.reason

  <li
    tabindex="0"
    class.broken={is_last}
    class.left-out={is_left_out}
    on.pointerenter={attention.inspect(reason)}
    on.pointerleave={attention.inspect(none)}
    on.focusin={attention.inspect(reason)}
    on.focusout={attention.inspect(none)}
  >
    <Evidence reason={reason}>
      if is_left_out { <span class="badge danger">"Left out of the dates"</span> }
    </Evidence>
    <div class="upshot">
      if not is_last and notebook.town.building(building_of(step.link.to)) is some(building) {
        <Portrait kind={building.kind} place={:chain}/>
      } else {
        <span class="snap"><Icon name={icons.unlink}/></span>
      }
      <p class="conclusion">{step.conclusion}</p>
    </div>
    <footer>
      if reason is :clue(id) {
        <button class="small" on.click={clue_actions.set_trusted(id, false)}>
          "Set clue {id} aside"
        </button>
        <button
          class="small ghost"
          aria-label="Change clue {id}"
          on.click={editing.open(:clue(id))}
        >
          "Change"
        </button>
      } else if reason is not :lifetime(_) {
        <button class="small" on.click={editing.open(:town)}>"Change the period"</button>
      }
    </footer>
  </li>
}
