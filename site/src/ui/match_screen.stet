// The unmatched pages, busiest first, beside the one that's being decided.
import icons { Icon }
import ../address { Address }
import ./decision { Decision }
import ./paths { OldPath, PatternText }
import ./screens
import ./strong_matches { StrongMatches }
import ./work

const max_leads = 2

pub view MatchScreen() {
  if work.current is some(page) {
    <div class="desk" tabindex="-1">
      <Queue/>
      <div class="stack deciding">
        <Decision
          key={page.address.encoded()}
          page={page}
          is_queued={true}
          on.decide={work.decide(page.address, value)}
        />
        <SectionLead address={page.address}/>
        <Leads/>
      </div>
    </div>
  } else {
    <div class="empty card">
      <Icon name={icons.circle_check_big}/>
      <h2>"Every old page is accounted for"</h2>
      <button class="primary" on.click={screens.show(:rules)}>"See the rules"</button>
    </div>
  }
}

view Queue() {
  task keep_current_in_view {
    restart on work.position

    // In a narrow window the queue is below the decision, and only one of them can be in view.
    if Window.matches_media("(max-width: 56rem)") {
      Window.scroll_into_view("old-page")
    } else if work.current is some(page) {
      Window.reveal_row("queue", page.address.encoded())
    }
  }

  <section class="queue" aria-label="Unmatched pages">
    <header class="row">
      <h2 class="eyebrow">"Unmatched, busiest first"</h2>
      <span class="eyebrow end">"Visits"</span>
    </header>
    <ul id="queue">
      for page in work.unmatched key page.address.encoded() row_height 58 {
        <li>
          <button
            class="plain"
            aria-current={page.address == work.current?.address}
            on.click={work.go_to(page.address)}
          >
            <span class="title">{page.name()}</span>
            <span class="visits">{page.visits.with_commas()}</span>
            <OldPath address={page.address}/>
            if work.strong_matches.has(page.address) { <span class="badge success">"Strong"</span> }
          </button>
        </li>
      }
    </ul>
    if not work.strong_matches.is_empty() { <footer><StrongMatches/></footer> }
  </section>
}

// The way to a page's top-level section, if the Sections screen lists it.
view SectionLead(address: Address) {
  if work.backlogs.first_where(it => it.section.has(address)) is some(backlog) {
    <aside class="section-lead">
      <Icon name={icons.folder_tree}/>
      <div>
        <p>
          "Its section has {backlog.pages.with_commas()} unmatched pages, which you can decide at once."
        </p>
        <OldPath address={backlog.section.path}/>
      </div>
      <button
        aria-label="Preview {backlog.section.readable()}"
        on.click={screens.preview_section(backlog.section)}
      >
        "Preview"
      </button>
    </aside>
  }
}

// The patterns that would settle the most unmatched pages.
view Leads() {
  live leads = work.selection.reviews
    .filter(it => it.count_as_learned(:offered) > 0 and it.verdict != :switched_off)
    .sorted_by(it => -it.count_as_learned(:offered))

  for lead in @leads.first_items(max_leads) {
    <aside class="lead">
      <Icon name={icons.sparkles}/>
      <div>
        <p>
          "This pattern would also place {lead.count_as_learned(:offered).with_noun("unmatched page", "unmatched pages")}."
        </p>
        <PatternText pattern={lead.pattern}/>
      </div>
      <button aria-label="Preview {lead.pattern.from_text()}" on.click={screens.preview(lead.id)}>
        "Preview"
      </button>
    </aside>
  }
}
