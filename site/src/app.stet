import icons { Icon }
import widgets/toasts
import ./ui/lists_screen { ListsScreen }
import ./ui/match_screen { MatchScreen }
import ./ui/progress { Progress }
import ./ui/work

view Page() {
  var is_editing_lists = false

  <div class="app">
    <header class="masthead row">
      <span class="logo"><Icon name={icons.signpost}/>"Redirect Mapper"</span>
      if work.has_lists and not @is_editing_lists {
        <button class="ghost end" on.click={@is_editing_lists = true}>"Edit the lists"</button>
      }
    </header>
    if work.has_lists and not @is_editing_lists {
      <main class="stack"><Progress/><MatchScreen/></main>
    } else {
      <ListsScreen on.close={@is_editing_lists = false}/>
    }
    <toasts.ToastList/>
  </div>
}
