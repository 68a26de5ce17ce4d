// Saving the whole project as a file, opening one, and starting over.
import browser
import json
import widgets/dialog
import widgets/toasts
import ../project { Decisions, Lists, Project }
import ./screens
import ./work

pub fn save() {
  text = json.encode(Project { lists: work.lists, decisions: work.decisions })
  Files.download(File([text], "redirect-project.json"))
}

// It's offered only on the first screen, where it can replace what's been pasted, or decisions
// whose lists couldn't be read.
pub action open(files: List<File>) {
  restart if running

  file = files.first() else return
  if await Files.read_text(file) is some(text) and json.try_decode<Project>(text) is some(opened) {
    has_decisions = work.decisions != Decisions {}
    question = if has_decisions {
      "Replace your decisions and anything you've pasted?"
    } else {
      "Replace what you've pasted?"
    }

    if (work.draft == Lists {} and not has_decisions)
        or await dialog.confirm(question, accept: "Replace", is_destructive: true) {
      work.replace_project(opened)
    }
  } else {
    toasts.show("That isn't a project file from this page.", kind: :error)
  }
}

pub action start_over() {
  skip if running

  detail = "This erases both lists and all your decisions, and can't be undone. To keep them, save a project file first."
  if await dialog.confirm("Start over?", detail: detail, accept: "Erase", is_destructive: true) {
    work.replace_project(Project { lists: Lists {}, decisions: Decisions {} })
    screens.show(:matching)
  }
}
