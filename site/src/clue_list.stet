// Every clue, or just the picked building's, with the last one entered at the top.
import icons { Icon }
import ./attention
import ./clue_actions
import ./clues { Clue }
import ./direction { isolated }
import ./editing
import ./evidence { Evidence }
import ./notebook

pub view ClueList() {
  var is_narrowed = false

  live only_about = if @is_narrowed { attention.selected } else { none }
  live listed = match @only_about {
    some(building) => notebook.town.clues.filter(it => it.mentions(building.id))
    none => notebook.town.clues
  }

  task widen_when_put_away {
    run while attention.selected is none

    @is_narrowed = false
  }

  <section class="panel" aria-label="Clues" tabindex="-1">
    <header>
      <h2>"Clues"</h2>
      <button
        class="primary"
        disabled={notebook.buildings.is_empty()}
        on.click={editing.open(:new_clue)}
      >
        <Icon name={icons.plus}/>"Add a clue"
      </button>
    </header>
    if notebook.town.clues.is_empty() {
      <p class="empty">
        "There are no clues yet. Even “the bank came after the chapel” is a start."
      </p>
    } else {
      all = notebook.town.clues.size.with_noun("clue", "clues")
      <p class="hint" role="status">
        if @only_about is some(building) {
          <b>"Narrowed to {isolated(building.name)}: {@listed.size} of {all}. "</b>
        } else {
          "{all}. "
        }
        "Tick one to trust it, or untick to set it aside."
      </p>
      <label class="narrowing">
        <input type="checkbox" checked={edit @is_narrowed} disabled={attention.selected is none}/>
        "Only clues that name {isolated(attention.selected?.name else "the picked building")}"
      </label>
      <ul>
        for clue in @listed.sorted_by(it => -it.id) { <Row clue={clue}/> }
      </ul>
    }
  </section>
}

view Row(clue: Clue) {
  <li
    id="clue-{clue.id}"
    class.aside={clue.is_set_aside}
    class="is-{attention.emphasis(clue.id).name}"
  >
    <Evidence reason={:clue(clue.id)}>
      if clue.is_set_aside { <span class="badge">"Set aside"</span> }
      if notebook.findings.dispute_over(clue.id) is not none {
        <button
          class="link disputed"
          aria-label="Clue {clue.id} is in dispute. See why"
          on.click={attention.open_dispute(clue.id)}
        >
          "In dispute. See why"
        </button>
      }
    </Evidence>
    <button
      class="ghost icon small"
      aria-label="Edit clue {clue.id}"
      on.click={editing.open(:clue(clue.id))}
    >
      <Icon name={icons.pencil}/>
    </button>
    <input
      type="checkbox"
      aria-label="Trust clue {clue.id}"
      checked={not clue.is_set_aside}
      on.change={clue_actions.set_trusted(clue.id, checked)}
    />
  </li>
}
