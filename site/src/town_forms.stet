// The dialogs that are about the town as a whole.
import unicode
import uploads
import widgets/dialog
import widgets/toasts
import ./checks
import ./clue_draft { read_period }
import ./editing
import ./form_dialog { FormDialog, NumberField }
import ./impact
import ./notebook
import ./town { Town }
import ./town_actions

fn problem_with(name: Str, first: Str, last: Str) -> Text? {
  if checks.is_blank(name) { return "Give the town a name." }
  _ = read_period(first, last) catch mistake { return mistake.message }
  none
}

pub view TownForm(is_new: Bool) {
  var name: Text = if is_new { "" } else { notebook.town.name }
  var first = if is_new { "1750" } else { "{notebook.town.period.first}" }
  var last = if is_new { "1950" } else { "{notebook.town.period.last}" }

  fn save() {
    period = read_period(@first, @last) catch _ { return }
    trimmed: Text = unicode.trim(@name)
    if is_new { return town_actions.switch_to(Town(trimmed, period)) }
    editing.close()
    moved = notebook.change(town => {
      town.name = copy trimmed
      town.set_period(period)
    })

    if not moved.is_empty() { toasts.show(impact.summary(moved)) }
  }

  <FormDialog
    title={if is_new { "Start your own town" } else { "Name and period" }}
    stored={if is_new { none } else { some((notebook.town.name, notebook.town.period)) }}
    problem={problem_with(@name, @first, @last)}
    on.save={save()}
  >
    <label>"Name of the town" <input value={edit @name} autocomplete="off" autofocus/></label>
    <div class="side-by-side">
      <NumberField label="Nothing was built before" text={edit @first}/>
      <NumberField label="Everything was standing by" text={edit @last}/>
    </div>
    <p class="hint">
      "These two years count as clues about every building, so if in doubt, set them wide."
    </p>
    if is_new { <ReplacementWarning/> }
  </FormDialog>
}

fn open_first(files: [File]) { town_actions.open_file(files.first() else return) }

pub view FileForm() {
  <dialog.Dialog class="form-dialog" aria-label="Open a town" on.close={editing.close()}>
    <div class="stack">
      <h2>"Open a town"</h2>
      <ReplacementWarning/>
      <uploads.DropZone class="empty" on.files={open_first(value)}>
        <p>"Drop a file here that was downloaded from this page."</p>
        <uploads.FileButton accept=".json" multiple={false} on.files={open_first(value)}>
          "Choose a file"
        </uploads.FileButton>
      </uploads.DropZone>
      <footer class="row">
        <button type="button" on.click={editing.close()}>"Cancel"</button>
      </footer>
    </div>
  </dialog.Dialog>
}

view ReplacementWarning() {
  if town_actions.has_own_work { <p class="alert warning">{town_actions.warning}</p> }
}
