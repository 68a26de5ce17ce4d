// The keyboard shortcuts.
import widgets/shortcuts { Command }
import ./screens { Screen }
import ./work

pub type Action = confirm(rank: Int) | retire | next | previous | undo | redo

const everywhere: List<Command<Action>> = [
  Command { id: :undo, label: "Undo", keys: "mod+z" },
  Command { id: :redo, label: "Redo", keys: "mod+shift+z" },
]

const while_matching: List<Command<Action>> = [
  Command { id: :confirm(0), label: "Confirm the first suggestion", keys: "1" },
  Command { id: :confirm(1), label: "Confirm the second", keys: "2" },
  Command { id: :confirm(2), label: "Confirm the third", keys: "3" },
  Command { id: :retire, label: "Retire this page", keys: "r" },
  Command { id: :next, label: "Next unmatched page", keys: "j" },
  Command { id: :previous, label: "Previous unmatched page", keys: "k" },
]

pub fn offered_on(screen: Screen) -> List<Command<Action>> {
  if screen == :matching { while_matching + everywhere } else { everywhere }
}

// A key that's held down may move through the queue, but it mustn't decide pages unseen.
pub fn run(command: Action, is_held: Bool) {
  match command {
    :confirm(rank) => if not is_held { confirm(rank) }
    :retire => if not is_held and work.current is some(page) { work.decide(page.address, :retire) }
    :next => work.move_by(1)
    :previous => work.move_by(-1)
    :undo => work.undo()
    :redo => work.redo()
  }
}

fn confirm(rank: Int) {
  page = work.current else return
  found = work.suggestions_for(page.address)
  if found.get(rank) is some(suggestion) { work.decide(page.address, :forward(suggestion.to)) }
}
