// Draws the threads of the clues, and the numbered beads on them.
import ./attention
import ./notebook
import ./threads { Strung, bead_radius }
import ./wording

pub view Threads(strung: [Strung]) {
  for it in strung key it.clue.id {
    <g
      id="thread-{it.clue.id}"
      class="thread {attention.emphasis(it.clue.id).name}"
      class.faded={attention.is_faded(it.clue.id)}
    >
      <path d={it.thread.path()}/>
      if it.knot != it.bead {
        <line x1={it.knot.x} y1={it.knot.y} x2={it.bead.x} y2={it.bead.y}/>
      }
      <circle cx={it.thread.from.x} cy={it.thread.from.y} r="2.5"/>
      <circle cx={it.thread.to.x} cy={it.thread.to.y} r="2.5"/>
    </g>
  }
}

pub view Beads(strung: [Strung]) {
  for it in strung key it.clue.id {
    sentence = wording.sentence(notebook.town, it.clue)
    <g
      class="bead {attention.emphasis(it.clue.id).name}"
      class.faded={attention.is_faded(it.clue.id)}
      transform="translate({it.bead.x} {it.bead.y})"
      role="img"
      tabindex="0"
      aria-label="Clue {it.clue.id}: {sentence}"
      data-tip={sentence}
      on.pointerenter={attention.hover_over_bead(it.clue.id)}
      on.pointerleave={attention.hover_over_bead(none)}
      on.focusin={attention.focus_on_bead(it.clue.id)}
      on.focusout={attention.focus_on_bead(none)}
    >
      <circle r={bead_radius}/>
      <text y="3.5">"{it.clue.id}"</text>
    </g>
  }
}
