// The title, and the controls for the notebook as a whole.
import icons { Icon }
import ./notebook

pub view Masthead() {
  <header class="masthead dark">
    <hgroup>
      <h1>"When the Roofs Turned " <em>"Green"</em></h1>
      <p>"A skyline grown from clues about what was built before what"</p>
    </hgroup>
    <div class="tools">
      <button
        class="ghost icon"
        aria-label="Undo"
        data-tip="Undo"
        disabled={not notebook.can_undo}
        on.click={notebook.go_back()}
      >
        <Icon name={icons.undo_2}/>
      </button>
      <button
        class="ghost icon"
        aria-label="Redo"
        data-tip="Redo"
        disabled={not notebook.can_redo}
        on.click={notebook.go_forward()}
      >
        <Icon name={icons.redo_2}/>
      </button>
    </div>
  </header>
}
