// The frame that all the forms share.
import widgets/dialog
import ./editing

// `problem` says why the form can't be saved, and isn't shown until someone tries to.
pub view FormDialog(
  title: Str,
  problem: Text?,
  can_delete: Bool = false,
  on.save,
  on.delete,
  children: view(),
) {
  var has_tried = false

  // A stray click outside doesn't close this kind of dialog, and so can't lose what was typed.
  <dialog.AlertDialog class="form-dialog" aria-label={title} on.close={editing.close()}>
    <form on.submit={if problem is none { on.save() } else { @has_tried = true }}>
      <h2>{title}</h2>
      children()
      if @has_tried and problem is some(text) { <p class="alert danger" role="alert">{text}</p> }
      <footer>
        if can_delete {
          <button type="button" class="ghost delete" on.click={on.delete()}>"Delete"</button>
        }
        <button type="button" on.click={editing.close()}>"Cancel"</button>
        <button class="primary">"Save"</button>
      </footer>
    </form>
  </dialog.AlertDialog>
}

// It keeps the text as typed, so that the form can tell a blank from a mistake.
pub view NumberField(label: Str, edit text: Text, hint: Str = "") {
  <label>
    {label} <input inputmode="numeric" autocomplete="off" placeholder={hint} value={edit @text}/>
  </label>
}
