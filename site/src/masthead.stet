// The title, and the controls for the notebook as a whole.
import icons { Icon }
import widgets/menus { Menu, MenuItem }
import ./editing
import ./notebook
import ./town_actions

pub view Masthead() {
  <header class="masthead dark">
    <hgroup>
      <h1>"When the Roofs Turned " <em>"Green"</em></h1>
      <p>"A skyline grown from clues about what was built before what"</p>
    </hgroup>
    <div class="tools">
      <TownMenu/>
      <button
        class="ghost icon"
        aria-label="Undo"
        data-tip="Undo"
        disabled={not notebook.can_undo}
        on.click={notebook.go_back()}
      >
        <Icon name={icons.undo_2}/>
      </button>
      <button
        class="ghost icon"
        aria-label="Redo"
        data-tip="Redo"
        disabled={not notebook.can_redo}
        on.click={notebook.go_forward()}
      >
        <Icon name={icons.redo_2}/>
      </button>
    </div>
  </header>
}

view TownMenu() {
  <Menu id="town-menu" class="town">
    view label() {
      <b>{notebook.town.name}</b>
      "{notebook.town.period.first}–{notebook.town.period.last}"
      <Icon name={icons.chevron_down}/>
    }
    <MenuItem on.click={editing.open(:new_town)}>"Start your own town…"</MenuItem>
    <MenuItem on.click={editing.open(:town)}>"Name and period…"</MenuItem>
    <MenuItem disabled={notebook.buildings.size < 2} on.click={editing.open(:street)}>
      "Rearrange the street…"
    </MenuItem>
    <MenuItem on.click={town_actions.download()}>"Download this town"</MenuItem>
    <MenuItem on.click={editing.open(:file)}>"Open a file…"</MenuItem>
    <MenuItem on.click={town_actions.open_example()}>"Open the example"</MenuItem>
  </Menu>
}
