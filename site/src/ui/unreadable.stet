// Takes the place of every other screen while any of the saved work can't be read.
import browser
import icons { Icon }
import ./work { Saved }

pub view UnreadableScreen() {
  <main class="stack">
    <hgroup>
      <h1>"There's a problem with your saved work"</h1>
      <p>"Nothing has been overwritten, and all that can be read is kept."</p>
    </hgroup>
    for saved in work.unreadable {
      <section class="unreadable card stack" role="alert">
        <h2>"The {saved.label} can't be read"</h2>
        <p>
          "You can download what this browser has stored, exactly as it is. Going on without it erases it, and can't be undone."
        </p>
        <div class="row">
          <button class="primary" on.click={download(saved)}>
            <Icon name={icons.download}/>"Download the {saved.label}"
          </button>
          <button class="danger" on.click={work.go_on_without(saved)}>
            "Go on without the {saved.label}"
          </button>
        </div>
      </section>
    }
  </main>
}

fn download(saved: Saved) {
  text = work.stored_text(saved) else return
  Files.download(File([text], "unreadable-{saved.name}.txt"))
}
