// One piece of evidence, which looks the same wherever it's quoted.
import icons { Icon }
import ./links { Reason }
import ./notebook
import ./reasoning

pub view Evidence(reason: Reason, children: view()) {
  <div class="evidence">
    <span class="number-bead">
      if reason is :clue(id) { "{id}" } else { <Icon name={icons.landmark}/> }
    </span>
    <div>
      <p class="statement">{reasoning.statement(notebook.town, reason)}</p>
      if reason is :clue(id)
          and notebook.town.clue(id) is some(clue)
          and not clue.source.is_empty() {
        <p class="source">{clue.source}</p>
      }
      children()
    </div>
  </div>
}
