import icons { Icon }
import uploads
import widgets/dialog
import widgets/shortcuts
import widgets/tabs
import widgets/toasts
import widgets/tooltips
import ./ui/commands
import ./ui/lists_screen { ListsScreen }
import ./ui/map_screen { MapScreen }
import ./ui/match_screen { MatchScreen }
import ./ui/pages_screen { PagesScreen }
import ./ui/patterns_screen { PatternsScreen }
import ./ui/progress { Progress }
import ./ui/project_file
import ./ui/rules_screen { RulesScreen }
import ./ui/screens { Screen }
import ./ui/sections_screen { SectionsScreen }
import ./ui/toolbar { Toolbar }
import ./ui/unreadable { UnreadableScreen }
import ./ui/work

// Nothing is stored or erased except by these, which look out for work that can't be read.
claim never uses Storage.set except [
  work.save_lists,
  work.save_draft,
  work.change_decisions,
  work.go_on_without,
]

view Page() {
  var is_editing_lists = false
  var listener = shortcuts.Listener()
  live is_readable = work.unreadable.is_empty()
  live is_working = @is_readable and work.has_lists and not work.has_draft and not @is_editing_lists

  fn press(key: KeyEvent) {
    if not @is_working { return }
    offered = commands.offered_on(screens.current)
    if @listener.press(key, offered) is some(command) { commands.run(command, key.repeat) }
  }

  <div class="app" on.keydown={press(event)}>
    <header class="masthead row">
      <span class="logo"><Icon name={icons.signpost}/>"Redirect Mapper"</span>
      if @is_working { <Toolbar on.edit_lists={@is_editing_lists = true}/> }
      if @is_readable and not work.has_lists {
        <uploads.FileButton
          class="ghost end"
          accept=".json"
          multiple={false}
          on.files={project_file.open(value)}
        >
          "Open a project"
        </uploads.FileButton>
      }
    </header>
    if not @is_readable {
      <UnreadableScreen/>
    } else if @is_working {
      <Workspace/>
    } else {
      <ListsScreen on.close={@is_editing_lists = false}/>
    }
    <dialog.ConfirmDialog/>
    <toasts.ToastList/>
    <tooltips.Tooltips/>
  </div>
}

view Workspace() {
  <main class="stack">
    <h1 class="sr-only">{screens.current.label}</h1>
    <Progress/>
    <tabs.Tabs
      id="screens"
      aria-label="Screens"
      items={Screen.all}
      selected={screens.current}
      on.select={screens.show(value)}
    >
      view label(screen) {
        <span>{screen.label}</span>
        if count_on(screen) is some(count) {
          <span class="badge wide-only">{count.with_commas()}</span>
        }
      }
    </tabs.Tabs>
    <tabs.Panel id="screens" class="stack">
      match screens.current {
        :matching => <MatchScreen/>
        :sections => <SectionsScreen/>
        :patterns => <PatternsScreen/>
        :pages => <PagesScreen/>
        :map => <MapScreen/>
        :rules => <RulesScreen/>
      }
    </tabs.Panel>
  </main>
}

fn count_on(screen: Screen) -> Int? {
  match screen {
    :matching => work.unmatched.size
    :patterns => work.selection.reviews.size
    :pages => work.old_pages.size
    :sections | :map => none
    :rules => work.rules.size
  }
}
