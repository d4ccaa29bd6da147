import widgets/dialog
import widgets/shortcuts { Command }
import widgets/tooltips
import ./attention
import ./building_form { BuildingForm }
import ./clue_form { ClueForm }
import ./clue_list { ClueList }
import ./contradiction { Contradiction }
import ./dossier { Dossier }
import ./editing
import ./gazetteer { Gazetteer }
import ./masthead { Masthead }
import ./messages { WithMessages }
import ./notebook
import ./saving
import ./stage { Stage }
import ./street_form { StreetForm }
import ./town_forms { FileForm, NewTownForm, TownForm }

type Shortcut = undo | redo

const commands = [
  Command { id: Shortcut.undo, label: "Undo", keys: "mod+z" },
  Command { id: Shortcut.redo, label: "Redo", keys: "mod+shift+z" },
]

view Page() {
  var listener = shortcuts.Listener()

  fn press(event: KeyEvent) {
    shortcut = @listener.press(event, commands) else return
    match shortcut {
      :undo => notebook.go_back()
      :redo => notebook.go_forward()
    }
  }

  <div on.keydown={press(event)}>
    <Masthead/>
    <main>
      for text in saving.unreadable { <UnreadableTown text={text}/> }
      <Stage/>
      <div class="desk">
        if attention.dispute is some(dispute) { <Contradiction dispute={dispute}/> }
        <Gazetteer/>
        <Dossier/>
        <ClueList/>
      </div>
    </main>
    <WithMessages>
      if editing.form is some(form) { <OpenForm form={form}/> }
      <dialog.ConfirmDialog/>
    </WithMessages>
    <tooltips.Tooltips/>
  </div>
}

view UnreadableTown(text: Str) {
  <div class="alert warning unreadable" role="alert">
    <p>
      "The town that was saved in this browser couldn’t be read, so the example took its place. To keep what was saved, download it before you dismiss this."
    </p>
    <button class="small" on.click={saving.download_unreadable(text)}>
      "Download what was saved"
    </button>
    <button class="small ghost" on.click={saving.dismiss_unreadable(text)}>
      "Dismiss this warning"
    </button>
  </div>
}

view OpenForm(form: editing.Form) {
  match form {
    :new_town => <NewTownForm/>
    :town => <TownForm/>
    :street => <StreetForm/>
    :file => <FileForm/>
    :new_clue => <ClueForm/>
    :clue(id) => if notebook.town.clue(id) is some(it) { <ClueForm key={it.id} existing={it}/> }
    :new_building => <BuildingForm/>
    :building(id) => if notebook.town.building(id) is some(it) {
      <BuildingForm key={it.id} existing={it}/>
    }
  }
}
