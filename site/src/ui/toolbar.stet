// The buttons at the top of the page, once there are lists to work on.
import icons { Icon }
import widgets/dialog
import widgets/menus
import widgets/shortcuts
import ./commands
import ./project_file
import ./work

pub view Toolbar(on.edit_lists) {
  var shows_keys = false

  <div class="toolbar row end">
    <button
      class="ghost icon"
      aria-label="Undo"
      data-tip="Undo"
      disabled={not work.can_undo}
      on.click={work.undo()}
    >
      <Icon name={icons.undo_2}/>
    </button>
    <button
      class="ghost icon"
      aria-label="Redo"
      data-tip="Redo"
      disabled={not work.can_redo}
      on.click={work.redo()}
    >
      <Icon name={icons.redo_2}/>
    </button>
    <menus.Menu class="ghost">
      view label() { "Project" <Icon name={icons.chevron_down}/> }
      <menus.MenuItem on.click={on.edit_lists()}>"Edit the lists"</menus.MenuItem>
      <menus.MenuItem on.click={project_file.save()}>"Save a project file"</menus.MenuItem>
      <menus.MenuItem on.click={@shows_keys = true}>"Keyboard shortcuts"</menus.MenuItem>
      <menus.MenuItem on.click={project_file.start_over()}>"Start over"</menus.MenuItem>
    </menus.Menu>
  </div>
  if @shows_keys {
    <dialog.Dialog aria-label="Keyboard shortcuts" on.close={@shows_keys = false}>
      <h2>"Keyboard shortcuts"</h2>
      <shortcuts.Sheet commands={commands.offered_on(:matching)}/>
      <footer><button on.click={@shows_keys = false}>"Close"</button></footer>
    </dialog.Dialog>
  }
}
