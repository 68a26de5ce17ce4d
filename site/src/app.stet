import icons { Icon }
import widgets/shortcuts
import widgets/toasts
import widgets/tooltips
import ./ui/commands
import ./ui/lists_screen { ListsScreen }
import ./ui/match_screen { MatchScreen }
import ./ui/progress { Progress }
import ./ui/toolbar { Toolbar }
import ./ui/work

view Page() {
  var is_editing_lists = false
  var listener = shortcuts.Listener()
  live is_working = work.has_lists and not @is_editing_lists

  fn press(key: KeyEvent) {
    if not @is_working { return }
    offered = commands.while_matching + commands.everywhere
    if @listener.press(key, offered) is some(command) { commands.run(command, key.repeat) }
  }

  <div class="app" on.keydown={press(event)}>
    <header class="masthead row">
      <span class="logo"><Icon name={icons.signpost}/>"Redirect Mapper"</span>
      if @is_working { <Toolbar on.edit_lists={@is_editing_lists = true}/> }
    </header>
    if @is_working {
      <main class="stack"><Progress/><MatchScreen/></main>
    } else {
      <ListsScreen on.close={@is_editing_lists = false}/>
    }
    <toasts.ToastList/>
    <tooltips.Tooltips/>
  </div>
}
