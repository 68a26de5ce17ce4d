// The sections that are worth deciding as a whole, and those that have been.
import fields
import extra/data_table
import ../address { Address }
import ../plan { Choice }
import ../section { Refusal, Section }
import ../survey { Reach, alphabetical, patterns_in, reach_of, typed_section }
import ./paths { NewPage, OldPath, PatternText }
import ./screens
import ./section_preview { ReachBadge, SectionPreview }
import ./work

data DecidedRow { section: Section, to: Address?, reach: Reach }
DecidedRow is fields.Fields

pub view SectionsScreen() {
  <hgroup>
    <h2 class="headline">"Send or retire a whole section at once"</h2>
    <p>
      "A section such as /tag has its own address and everything below it. A page's own decision always comes first."
    </p>
  </hgroup>
  <SectionField/>
  <section class="backlogs stack">
    <h3 class="eyebrow">"Sections with unmatched pages"</h3>
    <Backlogs/>
  </section>
  <section class="decided stack" tabindex="-1">
    <h3 class="eyebrow">"Decided sections"</h3>
    <DecidedSections/>
  </section>
  if screens.open_section is some(section) {
    <SectionPreview key={section.readable()} section={section} on.close={screens.show(:sections)}/>
  }
}

view SectionField() {
  var typed = ""
  var refusal: Refusal? = none

  fn preview() {
    section = typed_section(work.plan, @typed) catch reason {
      @refusal = reason
      return
    }

    (@typed, @refusal) = ("", none)
    screens.preview_section(section)
  }

  <form on.submit={preview()}>
    <div class="row">
      <label>
        "Type any section"
        <input
          class="address"
          placeholder="/forum/private"
          spellcheck="false"
          autocapitalize="none"
          aria-invalid={@refusal is not none}
          value={edit @typed}
          on.input={@refusal = none}
        />
      </label>
      <button>"Preview"</button>
    </div>
    if @refusal is some(reason) {
      <p class="refusal danger" role="alert">{reason.explanation}</p>
    }
  </form>
}

view Backlogs() {
  live columns = [
    data_table.column("section", "Section", sortable: false, width: 380, cell_class: "wrap"),
    data_table.column("pages", "Unmatched pages", sortable: false, width: 160),
    data_table.column("visits", "Visits", sortable: false, width: 120),
    data_table.column(
      "reach",
      "A decision",
      sortable: false,
      width: 280,
      cell_class: "wrap",
      has_data: false,
    ),
    data_table.actions_column("Preview", width: 110),
  ]
  live table = data_table.table(work.backlogs, row => "{row.section}", @columns, is_paged: false)

  <data_table.Table
    table={@table}
    label="Sections with unmatched pages"
    empty="No top-level section has two or more unmatched pages."
    style.max-height="26rem"
  >
    view cell(row, field) {
      match field {
        "section" => <OldPath address={row.section.path}/>
        "pages" => "{row.pages.with_commas()}"
        "visits" => "{row.visits.with_commas()}"
        "reach" => <ReachBadge reach={reach_of(work.plan, row.section, none)}/>
        else => <button
          class="small"
          aria-label="Preview {row.section.readable()}"
          on.click={screens.preview_section(row.section)}
        >
          "Preview"
        </button>
      }
    }
  </data_table.Table>
}

view DecidedSections() {
  live columns = [
    data_table.column("section", "Section", sortable: false, width: 300, cell_class: "wrap"),
    data_table.column("to", "Goes to", sortable: false, width: 260, cell_class: "wrap"),
    data_table.column("reach", "Its decision", sortable: false, width: 320, cell_class: "wrap"),
    data_table.actions_column("Change", width: 190),
  ]
  live rows = work.decisions.sections.map(decided_row).sorted_by(row => alphabetical(row.section))
  live table = data_table.table(@rows, row => "{row.section}", @columns, is_paged: false)

  <data_table.Table
    table={@table}
    label="Decided sections"
    empty="Send or retire a section, and it will appear here."
    style.max-height="26rem"
  >
    view cell(row, field) {
      match field {
        "section" => <OldPath address={row.section.path}/>
        "to" => if row.to is some(to) {
          <NewPage address={to}/>
        } else {
          <span class="dot is-retired">"Retired"</span>
        }
        "reach" => {
          <ReachBadge reach={row.reach}/>
          if row.reach == :listed_pages { <PatternsIn section={row.section}/> }
        }
        else => <span class="row buttons">
          <button
            class="small"
            aria-label="Change {row.section.readable()}"
            on.click={screens.preview_section(row.section)}
          >
            "Change"
          </button>
          <button
            class="small"
            aria-label="Remove {row.section.readable()}"
            on.click={work.reopen_section(row.section)}
          >
            "Remove"
          </button>
        </span>
      }
    }
  </data_table.Table>
}

view PatternsIn(section: Section) {
  live patterns = patterns_in(work.plan, work.selection.set, section)

  for at, pattern in @patterns key at {
    <p class="pattern-note">
      "But the pattern " <PatternText pattern={pattern}/> " forwards unlisted addresses too."
    </p>
  }
}

fn decided_row(section: Section, choice: Choice) -> DecidedRow {
  DecidedRow { section, to: choice.target(), reach: reach_of(work.plan, section, choice) }
}
