// One old page, with its suggested partners and a search of all the new pages.
import icons { Icon }
import text_search
import widgets/combobox
import ../address { Address }
import ../listing { Page }
import ../plan { Choice }
import ../suggest { Suggestion, is_strong }
import ./paths { NewPath, OldPath }
import ./work

const max_suggestions = 3
const max_results = 30

// Only the page that's at the front of the queue has keys, and can be skipped.
pub view Decision(page: Page, is_queued: Bool, on.decide: Choice) {
  live found = work.suggestions_for(page.address)

  <article class="decision card stack">
    <header id="old-page">
      <div>
        <p class="eyebrow">"Old page"</p>
        <h2>{page.name()}</h2>
        <OldPath address={page.address}/>
      </div>
      <p class="visits">{page.visits.with_noun("visit", "visits")}</p>
    </header>
    <h3 class="eyebrow">"Where should it go?"</h3>
    if @found.is_empty() {
      <p class="muted">
        "Nothing on the new site looks like this page. Search for the nearest one, or retire it."
      </p>
    }
    for rank, suggestion in @found.first_items(max_suggestions) key rank {
      <Candidate
        suggestion={suggestion}
        shortcut={if is_queued { rank + 1 } else { none }}
        is_sure={rank == 0 and is_strong(@found)}
        on.confirm={on.decide(:forward(suggestion.to))}
      />
    }
    <Search
      placeholder="Or search the new site by title or address…"
      on.pick={on.decide(:forward(value))}
    />
    <div class="row">
      if is_queued {
        <button aria-label="Skip for now" on.click={work.move_by(1)}>
          <Icon name={icons.arrow_down}/>"Skip for now"<kbd aria-hidden="true">"J"</kbd>
        </button>
      }
      <button aria-label="Retire this page" on.click={on.decide(:retire)}>
        <Icon name={icons.archive}/>"Retire this page"
        if is_queued { <kbd aria-hidden="true">"R"</kbd> }
      </button>
      <small class="muted">"A retired page isn't forwarded."</small>
    </div>
  </article>
}

view Candidate(suggestion: Suggestion, shortcut: Int?, is_sure: Bool, on.confirm) {
  <div class="candidate" class.sure={is_sure}>
    <svg viewBox="0 0 36 36" role="img" aria-label="Scores {suggestion.score} out of 100">
      <circle cx="18" cy="18" r="16"/>
      <circle
        class="score"
        cx="18"
        cy="18"
        r="16"
        pathLength="100"
        stroke-dasharray="{suggestion.score} 100"
      />
      <text x="18" y="22">"{suggestion.score}"</text>
    </svg>
    <div class="about">
      <p>
        <b>{work.new_pages.get(suggestion.to)?.name() else ""}</b>
        if is_sure {
          <span class="badge success">"Strong"</span>
        } else {
          <span class="badge warning">"Weak"</span>
        }
      </p>
      <NewPath address={suggestion.to}/>
      <small class="muted">{reasons(suggestion).join(" · ")}</small>
    </div>
    <button
      class.primary={is_sure}
      aria-label="Confirm {suggestion.to.readable()}"
      on.click={on.confirm()}
    >
      "Confirm"
      if shortcut is some(number) { <kbd>"{number}"</kbd> }
    </button>
  </div>
}

fn reasons(suggestion: Suggestion) -> List<Text> {
  likeness = suggestion.likeness
  var found = List<Text>()
  if likeness.title is some(percent) { found.push("{how_alike(percent)} title") }
  found.push("{how_alike(likeness.name)} name in the address")
  if likeness.numbers_differ { found.push("Different numbers") }
  if suggestion.pattern is not none { found.push("Fits a learned pattern") }
  found
}

table how_alike(percent: Int) -> Str {
  0    => "Different"
  100  => "Matching"
  else => "Partly matching"
}

pub view Search(placeholder: Str, on.pick: Address) {
  var query = ""
  live results = pages_with(@query)

  <combobox.Combobox
    aria-label="Search the new site"
    placeholder={placeholder}
    mode={:auto_highlight}
    no_options="No new page has those words."
    text={@query}
    options={@results}
    on.input={@query = value}
    on.pick={on.pick(value.address)}
  >
    view row(page) {
      <span class="result"><span>{page.name()}</span><NewPath address={page.address}/></span>
    }
  </combobox.Combobox>
}

live searchable =
  work.new_pages.map((address, page) => text_search.fold("{page.title} {address.readable()}"))

// A page whose whole address was typed or pasted comes first.
fn pages_with(query: Str) -> List<Page> {
  var found = List<Page>()
  if Address.read(query) is some(address) and work.new_pages.get(address) is some(page) {
    found.push(page)
  }

  folded = text_search.fold(query)
  for at, text in @searchable {
    if found.size == max_results { break }
    page = work.new_pages.value_at(at)
    if folded.words().all(word => text.contains(word)) and not found.has(page) { found.push(page) }
  }

  found
}
