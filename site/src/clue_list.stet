// Every clue, with the last one entered at the top.
import icons { Icon }
import ./attention
import ./clue_actions
import ./clues { Clue }
import ./editing
import ./evidence { Evidence }
import ./notebook

pub view ClueList() {
  <section class="panel" aria-label="Clues" tabindex="-1">
    <header>
      <h2>"Clues"</h2>
      <button
        class="primary"
        disabled={notebook.buildings.is_empty()}
        on.click={editing.open(:new_clue)}
      >
        <Icon name={icons.plus}/>"Add a clue"
      </button>
    </header>
    if notebook.town.clues.is_empty() {
      <p class="empty">
        "There are no clues yet. Even “the bank came after the chapel” is a start."
      </p>
    } else {
      <p class="hint">
        "{notebook.town.clues.size.with_noun("clue", "clues")}. Tick one to trust it, or untick to set it aside."
      </p>
      <ul>
        for clue in notebook.town.clues.sorted_by(it => -it.id) { <Row clue={clue}/> }
      </ul>
    }
  </section>
}

view Row(clue: Clue) {
  <li
    id="clue-{clue.id}"
    class.aside={clue.is_set_aside}
    class="is-{attention.emphasis(clue.id).name}"
  >
    <Evidence reason={:clue(clue.id)}>
      if clue.is_set_aside { <span class="badge">"Set aside"</span> }
      if notebook.findings.dispute_over(clue.id) is not none {
        <button
          class="link disputed"
          aria-label="Clue {clue.id} is in dispute. See why"
          on.click={attention.open_dispute(clue.id)}
        >
          "In dispute. See why"
        </button>
      }
    </Evidence>
    <button
      class="ghost icon small"
      aria-label="Edit clue {clue.id}"
      on.click={editing.open(:clue(clue.id))}
    >
      <Icon name={icons.pencil}/>
    </button>
    <input
      type="checkbox"
      aria-label="Trust clue {clue.id}"
      checked={not clue.is_set_aside}
      on.change={clue_actions.set_trusted(clue.id, checked)}
    />
  </li>
}
