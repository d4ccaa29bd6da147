// The frames of the forms: one for those with fields to save, and one for those that act at once.
import widgets/dialog
import ./editing

// `stored` is what the town now has for the form's fields, or none if the form makes something new.
// `problem` says why the form can't be saved, and isn't shown until someone tries to.
pub view FormDialog<T: Copy + Equal + Owned>(
  title: Str,
  stored: T?,
  problem: Text?,
  can_delete: Bool = false,
  on.save,
  on.delete,
  children: view(),
) {
  var has_tried = false
  var stored_at_first = stored

  // A form saves all of its fields, so it would erase what another tab has put in any of them.
  live is_outdated = stored != @stored_at_first

  fn submit() {
    if problem is none and not @is_outdated { on.save() } else { @has_tried = true }
  }

  // A stray click outside doesn't close this kind of dialog, and so can't lose what was typed.
  <dialog.AlertDialog class="form-dialog" aria-label={title} on.close={editing.close()}>
    <form on.submit={submit()}>
      <div class="fields">
        <h2>{title}</h2>
        children()
      </div>
      if @is_outdated {
        <p class="alert danger" role="alert">
          "Another tab has changed this, and saving would erase that. Copy anything that you’ve typed, then cancel and open it again."
        </p>
      } else if @has_tried and problem is some(text) {
        <p class="alert danger" role="alert">{text}</p>
      }
      <footer>
        if can_delete {
          <button type="button" class="ghost delete" disabled={@is_outdated} on.click={on.delete()}>
            "Delete"
          </button>
        }
        <button type="button" on.click={editing.close()}>"Cancel"</button>
        <button class="primary">"Save"</button>
      </footer>
    </form>
  </dialog.AlertDialog>
}

// There's nothing in it to lose, so a click outside closes it, as its one button does.
pub view InstantDialog(title: Str, button: Str, is_primary: Bool = false, children: view()) {
  <dialog.Dialog class="form-dialog" aria-label={title} on.close={editing.close()}>
    <div class="stack">
      <div class="fields">
        <h2>{title}</h2>
        children()
      </div>
      <footer class="row">
        <button type="button" class.primary={is_primary} on.click={editing.close()}>
          {button}
        </button>
      </footer>
    </div>
  </dialog.Dialog>
}

// It keeps the text as typed, so that the form can tell a blank from a mistake.
pub view NumberField(label: Str, edit text: Text, hint: Str = "") {
  <label>
    {label} <input inputmode="numeric" autocomplete="off" placeholder={hint} value={edit @text}/>
  </label>
}
