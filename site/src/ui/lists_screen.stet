// Where the two lists are pasted, at the start and whenever they change.
import icons { Icon }
import uploads
import extra/code_view
import widgets/toasts
import ../header { Column }
import ../listing { Listing }
import ../project { Lists, example }
import ./work

const max_faults_shown = 4

pub view ListsScreen(on.close) {
  live old_text = work.draft.old_text
  live new_text = work.draft.new_text
  live old_listing = Listing.read(@old_text)
  live new_listing = Listing.read(@new_text)
  live is_ready = not @old_listing.pages.is_empty() and not @new_listing.pages.is_empty()
  live bad_lines = @old_listing.bad_lines.size + @new_listing.bad_lines.size

  fn use_lists(lists: Lists) {
    work.set_lists(lists)
    on.close()
  }

  fn cancel() {
    work.drop_draft()
    on.close()
  }

  <main class="stack">
    if work.has_lists {
      <hgroup>
        <h1>"Edit the lists"</h1>
        <p>
          "Your decisions are kept. One that no longer fits the lists is set aside until it fits again."
        </p>
      </hgroup>
    } else {
      <Welcome
        offers_example={@old_text.is_blank() and @new_text.is_blank()}
        on.example={use_lists(example)}
      />
    }
    <div class="fields">
      <ListField
        name="Old site"
        has_visits={true}
        saved_text={@old_text}
        on.retype={work.set_draft(Lists { ..work.draft, old_text: value })}
        listing={@old_listing}
        sample={
          "/about-us.html, About Us, 1320\n/blog/2020/dry-shade.html, Plants for Dry Shade, 4480"
        }
      />
      <ListField
        name="New site"
        has_visits={false}
        saved_text={@new_text}
        on.retype={work.set_draft(Lists { ..work.draft, new_text: value })}
        listing={@new_listing}
        sample={"/our-story, About us\n/journal/dry-shade, Plants for dry shade"}
      />
    </div>
    if @old_listing.host is some(old_host)
        and @new_listing.host is some(new_host)
        and old_host != new_host {
      <p class="alert warning">
        "The rules use paths only. They assume that the pages now at {new_host} will be served at {old_host}."
      </p>
    }
    <footer class="row">
      <button
        class="primary"
        disabled={not @is_ready}
        on.click={use_lists(Lists { old_text: @old_text, new_text: @new_text })}
      >
        if @bad_lines == 0 {
          "Match the pages"
        } else {
          "Match without {@bad_lines.with_noun("line", "lines")}"
        }
        <Icon name={icons.arrow_right}/>
      </button>
      if work.has_lists { <button on.click={cancel()}>"Cancel"</button> }
      <small class="muted">"Nothing is uploaded. Your work is saved in this browser."</small>
    </footer>
  </main>
}

view Welcome(offers_example: Bool, on.example) {
  <header class="welcome">
    <div>
      <h1>"Move your website without breaking its links."</h1>
      <p class="lead">
        "Paste the pages of the old site and the new one. Confirm who goes where, busiest first, and leave with a short list of forwarding rules."
      </p>
      <button disabled={not offers_example} on.click={on.example()}>
        <Icon name={icons.sprout}/>"Try it on a plant nursery's site"
      </button>
    </div>
    <figure aria-label="Three confirmed pairs become one rule">
      for name in ["dry-shade", "leaf-mould", "peat-free"] {
        <p>
          <span class="old">"/blog/" <b>{name}</b> ".html"</span> <Icon
            name={icons.arrow_right}
          /> <span class="new">"/journal/" <b>{name}</b></span>
        </p>
      }
      <figcaption>"become one rule"</figcaption>
      <p class="result">
        <span class="old">"/blog/" <mark>`{name}`</mark> ".html"</span> <Icon
          name={icons.arrow_right}
        /> <span class="new">"/journal/" <mark>`{name}`</mark></span>
      </p>
    </figure>
  </header>
}

view ListField(
  name: Str,
  has_visits: Bool,
  sample: Str,
  saved_text: Str,
  listing: Listing,
  on.retype: Text,
) {
  var text = Text(saved_text)
  live columns = if has_visits { "address, title, visits" } else { "address, title" }
  live doubtful =
    listing.doubtful_lines.filter(it => has_visits or it.doubt is not :no_visits | :odd_visits)
  live marks =
    listing.bad_lines.map(it => code_view.Mark { line: it.number, start: 0, end: it.text.size })

  // The field can edit only a var, so these two keep that in step with what's saved.
  task save_text {
    restart on @text

    if @text != saved_text { on.retype(@text) }
  }

  task follow_saved_text {
    restart on saved_text

    @text = saved_text
  }

  action open(files: List<File>) {
    restart if running

    file = files.first() else return
    if await Files.read_text(file) is some(contents) {
      @text = contents
    } else {
      toasts.show(
        "That file isn't UTF-8 text. Save it as “CSV UTF-8”, or paste its cells.",
        kind: :error,
      )
    }
  }

  <uploads.DropZone class="field" on.files={open(value)}>
    <header class="row">
      <h2>{name}</h2>
      <small class="muted">"A page on each line: {@columns}"</small>
      <uploads.FileButton
        class="ghost small end"
        aria-label="Open a file for the {name.lower_ascii()}"
        accept=".csv,.tsv,.txt"
        multiple={false}
        on.files={open(value)}
      >
        <Icon name={icons.upload}/>"Open a file"
      </uploads.FileButton>
    </header>
    <code_view.CodeField
      aria-label="{name}'s pages"
      placeholder={sample}
      indent={"\t"}
      marks={@marks}
      value={edit @text}
    />
    <p class="summary" role="status">{summary(listing)}</p>
    if not listing.columns.is_empty() {
      <p class="columns">"Columns read: {listing.columns.map(described).join(", ")}."</p>
    }
    <ul class="faults">
      for line in listing.bad_lines.first_items(max_faults_shown) {
        <li class="danger">"Line {line.number} {line.fault.explanation}."</li>
      }
      if listing.bad_lines.size > max_faults_shown {
        <li class="danger">
          {the_rest(listing.bad_lines.map(it => it.number), "can't be used either")}
        </li>
      }
    </ul>
    <ul class="doubts">
      for at, line in @doubtful.first_items(max_faults_shown) key at {
        <li class="warning">"Line {line.number} {line.doubt.explanation}."</li>
      }
      if @doubtful.size > max_faults_shown {
        <li class="warning">{the_rest(@doubtful.map(it => it.number), "may have been misread")}</li>
      }
    </ul>
  </uploads.DropZone>
}

fn described(column: Column) -> Text {
  name = if column.name.is_empty() { "column {column.number}" } else { "“{column.name}”" }
  "{name} for the {column.role.name}"
}

// Names the lines that come after those which are explained.
fn the_rest(numbers: [Size], trouble: Str) -> Text {
  rest = numbers[max_faults_shown..].map(number => "{number}")
  "{rest.size} more {trouble}: {if rest.size == 1 { "line" } else { "lines" }} {rest.join(", ")}."
}

fn summary(listing: Listing) -> Text {
  if listing.pages.is_empty() {
    return "Paste cells from a spreadsheet, or drop a CSV file here."
  }

  var text = listing.pages.size.with_noun("page", "pages")
  if listing.visits() > 0 {
    text.add(" · {listing.visits().with_noun("visit", "visits")}")
  }

  if listing.repeats > 0 {
    text.add(" · {listing.repeats.with_noun("repeat", "repeats")} merged")
  }

  text
}
