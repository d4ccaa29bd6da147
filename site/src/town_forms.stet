// The dialogs that are about the town as a whole.
import uploads
import ./editing
import ./form_dialog { FormDialog, InstantDialog, NumberField }
import ./notebook
import ./town { Town }
import ./town_actions
import ./town_draft { Outline, TownDraft }
import ./typing { Reading }

fn read_draft(draft: TownDraft) -> Reading<Outline> {
  outline = draft.to_outline() catch mistake { return :unfinished(mistake.message) }
  :finished(outline)
}

pub view NewTownForm() {
  var draft = TownDraft {}

  live reading = read_draft(@draft)

  fn save() {
    :finished(outline) = copy @reading else return
    town_actions.switch_to(Town(outline.name, outline.period))
  }

  // It edits nothing, so no other tab's change can put it out of date.
  nothing: TownDraft? = none

  <FormDialog
    title="Start your own town"
    stored={nothing}
    problem={@reading.problem()}
    on.save={save()}
  >
    <NameAndPeriod draft={edit @draft} has_losses={false}/>
    <ReplacementWarning/>
  </FormDialog>
}

pub view TownForm() {
  var draft = town_draft.of_town(notebook.town)

  live reading = read_draft(@draft)

  fn save() {
    :finished(outline) = copy @reading else return
    editing.close()
    town_actions.set_outline(outline)
  }

  <FormDialog
    title="Name and period"
    stored={some(town_draft.of_town(notebook.town))}
    problem={@reading.problem()}
    on.save={save()}
  >
    <NameAndPeriod draft={edit @draft} has_losses={notebook.town.has_losses()}/>
    <NumberField label="Everything lost was gone by" text={edit @draft.gone_by} hint={@draft.last}/>
    <p class="hint">
      "This counts as a clue about every building that’s no longer standing. Left blank, it’s the period’s last year."
    </p>
  </FormDialog>
}

view NameAndPeriod(edit draft: TownDraft, has_losses: Bool) {
  // What's lost may have gone by the period's last year.
  last_label = if has_losses { "Everything was built by" } else { "Everything was standing by" }

  <label>"Name of the town" <input value={edit @draft.name} autocomplete="off" autofocus/></label>
  <div class="side-by-side">
    <NumberField label="Nothing was built before" text={edit @draft.first}/>
    <NumberField label={last_label} text={edit @draft.last}/>
  </div>
  <p class="hint">
    "These two years count as clues about every building, so if in doubt, set them wide."
  </p>
}

fn open_first(files: [File]) { town_actions.open_file(files.first() else return) }

pub view FileForm() {
  <InstantDialog title="Open a town" button="Cancel">
    <ReplacementWarning/>
    <uploads.DropZone class="empty" on.files={open_first(value)}>
      <p>"Drop a file here that was downloaded from this page."</p>
      <uploads.FileButton accept=".json" multiple={false} on.files={open_first(value)}>
        "Choose a file"
      </uploads.FileButton>
    </uploads.DropZone>
  </InstantDialog>
}

view ReplacementWarning() {
  if town_actions.has_own_work {
    <p class="alert warning">{town_actions.replacement_warning}</p>
  }
}
