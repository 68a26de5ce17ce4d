// The pages that a decision for one section would take, and the ways to decide it.
import fields
import icons { Icon }
import extra/data_table
import widgets/dialog
import ../address { Address }
import ../listing { Page }
import ../plan { Choice }
import ../section { Section }
import ../survey { Reach, pages_taken, reach_of }
import ./decision { Search }
import ./paths { NewPage, NewPath, OldPage }
import ./work

data TakenRow { from: Address, visits: Int, strong_match: Address? }
TakenRow is fields.Fields

pub view SectionPreview(section: Section, on.close) {
  live rows = pages_taken(work.plan, section).map(row_for)
  live visits = @rows.sum(row => row.visits)
  live strong = @rows.filter(row => row.strong_match is not none).map(row => row.from)

  fn decide(choice: Choice) {
    work.decide_section(section, choice)
    on.close()
  }

  <dialog.Dialog
    aria-label="Section {section.readable()}"
    style.width="52rem"
    on.close={on.close()}
  >
    <div class="section-preview stack" tabindex="-1" autofocus>
      <header>
        <p class="eyebrow">"Section"</p>
        <h2 class="address old">{section.readable()}</h2>
      </header>
      <Standing section={section}/>
      <div class="row">
        <p class="figures">
          "A decision would take {@rows.size.with_noun("page", "pages")} with {@visits.with_noun("visit", "visits")}. "
          "{@strong.size.with_noun("page has", "pages have")} a strong match."
        </p>
        if not @strong.is_empty() {
          <button class="primary end" on.click={work.confirm_strong(@strong)}>
            "Confirm {@strong.size.with_noun("strong match", "strong matches")} first"
          </button>
        }
      </div>
      <Taken rows={@rows}/>
      <h3 class="eyebrow">"Where should it go?"</h3>
      <Search
        placeholder="Search the new site by title or address…"
        on.pick={decide(:forward(value))}
      />
    </div>
    <footer>
      <button on.click={on.close()}>"Cancel"</button>
      <button on.click={decide(:retire)}><Icon name={icons.archive}/>"Retire this section"</button>
    </footer>
  </dialog.Dialog>
}

fn row_for(page: Page) -> TakenRow {
  TakenRow {
    from: page.address,
    visits: page.visits,
    strong_match: work.strong_partner(page.address),
  }
}

// The decision that a section has now, if any, and what one covers.
view Standing(section: Section) {
  live choice = work.decisions.sections.get(section)
  live reach = reach_of(work.plan, section, @choice)

  <p class="standing muted">
    <ReachBadge reach={@reach}/>
    if @reach == :listed_pages {
      " The new site has pages here too, so the section is shared."
    }
    match @choice {
      some(:forward(to)) => { " You've sent it to " <NewPath address={to}/> "." }
      some(:retire) => " You've retired it."
      none => {}
    }
  </p>
}

pub view ReachBadge(reach: Reach) {
  <span class="badge reach" class.primary={reach == :everything} class.warning={reach.is_set_aside}>
    {reach.label}
  </span>
}

view Taken(rows: [TakenRow]) {
  live columns = [
    data_table.column("from", "Old page", sortable: false, width: 340, cell_class: "wrap"),
    data_table.column("visits", "Visits", sortable: false, width: 110),
    data_table.column(
      "strong_match",
      "Strong match",
      sortable: false,
      width: 260,
      cell_class: "wrap",
    ),
  ]
  live table = data_table.table(rows, row => row.from.encoded(), @columns, is_paged: false)

  <data_table.Table
    table={@table}
    label="Pages that it would take"
    empty="No listed page is left for it to decide."
    style.max-height="36vh"
  >
    view cell(row, field) {
      match field {
        "from" => <OldPage address={row.from}/>
        "visits" => "{row.visits.with_commas()}"
        else => if row.strong_match is some(to) { <NewPage address={to}/> }
      }
    }
  </data_table.Table>
}
