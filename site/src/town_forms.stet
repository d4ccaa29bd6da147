// The dialogs that are about the town as a whole.
import unicode
import uploads
import widgets/dialog
import ./checks
import ./clue_draft { read_gone_by, read_period }
import ./editing
import ./form_dialog { FormDialog, NumberField }
import ./notebook
import ./town { Town }
import ./town_actions

fn problem_with(name: Str, first: Str, last: Str, gone_by: Str) -> Text? {
  if checks.is_blank(name) { return "Give the town a name." }
  _ = read_gone_by(gone_by, read_period(first, last)) catch mistake { return mistake.message }
  none
}

pub view TownForm(is_new: Bool) {
  var name: Text = if is_new { "" } else { notebook.town.name }
  var first = if is_new { "1750" } else { "{notebook.town.period.first}" }
  var last = if is_new { "1950" } else { "{notebook.town.period.last}" }
  var gone_by = if not is_new and notebook.town.gone_by is some(year) { "{year}" } else { "" }

  // What's lost may have gone by the period's last year.
  live last_label = if not is_new and notebook.town.has_losses() {
    "Everything was built by"
  } else {
    "Everything was standing by"
  }

  fn save() {
    period = read_period(@first, @last) catch _ { return }
    last_fall = read_gone_by(@gone_by, period) catch _ { return }
    trimmed: Text = unicode.trim(@name)
    if is_new { return town_actions.switch_to(Town(trimmed, period)) }
    editing.close()
    town_actions.set_name_and_period(trimmed, period, last_fall)
  }

  <FormDialog
    title={if is_new { "Start your own town" } else { "Name and period" }}
    stored={
      if is_new {
        none
      } else {
        some((notebook.town.name, notebook.town.period, notebook.town.gone_by))
      }
    }
    problem={problem_with(@name, @first, @last, @gone_by)}
    on.save={save()}
  >
    <label>"Name of the town" <input value={edit @name} autocomplete="off" autofocus/></label>
    <div class="side-by-side">
      <NumberField label="Nothing was built before" text={edit @first}/>
      <NumberField label={@last_label} text={edit @last}/>
    </div>
    <p class="hint">
      "These two years count as clues about every building, so if in doubt, set them wide."
    </p>
    if is_new {
      <ReplacementWarning/>
    } else {
      <NumberField label="Everything lost was gone by" text={edit @gone_by} hint={@last}/>
      <p class="hint">
        "This counts as a clue about every building that’s no longer standing. Left blank, it’s the period’s last year."
      </p>
    }
  </FormDialog>
}

fn open_first(files: [File]) { town_actions.open_file(files.first() else return) }

pub view FileForm() {
  <dialog.Dialog class="form-dialog" aria-label="Open a town" on.close={editing.close()}>
    <div class="stack">
      <div class="fields">
        <h2>"Open a town"</h2>
        <ReplacementWarning/>
        <uploads.DropZone class="empty" on.files={open_first(value)}>
          <p>"Drop a file here that was downloaded from this page."</p>
          <uploads.FileButton accept=".json" multiple={false} on.files={open_first(value)}>
            "Choose a file"
          </uploads.FileButton>
        </uploads.DropZone>
      </div>
      <footer class="row">
        <button type="button" on.click={editing.close()}>"Cancel"</button>
      </footer>
    </div>
  </dialog.Dialog>
}

view ReplacementWarning() {
  if town_actions.has_own_work {
    <p class="alert warning">{town_actions.replacement_warning}</p>
  }
}
