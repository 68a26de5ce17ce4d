// Every old page and what became of it, with a way to change each decision.
import browser
import csv
import fields
import icons { Icon }
import extra/data_table
import widgets/dialog
import ../address { Address }
import ../listing { Page }
import ../plan { Status }
import ./decision { Decision }
import ./paths { NewPage, OldPage, WithSection }
import ./screens
import ./work

// The search reads `from` and `to`, which are the addresses as they're shown. `section` is empty
// unless one decides the page.
data PageRow {
  address: Address,
  from: Text,
  title: Text,
  visits: Int,
  status: Status,
  to: Text,
  section: Text,
}

PageRow is fields.Fields

pub view PagesScreen() {
  var deciding: Address? = none
  live statuses = Status.all.map(it => data_table.FilterOption { value: it.name, label: it.label })
  live columns = [
    data_table.column("from", "Old page", width: 420, cell_class: "wrap", also_shows: ["title"]),
    data_table.column("visits", "Visits", width: 120),
    data_table.column("status", "Status", options: @statuses, width: 185),
    data_table.column("to", "Goes to", width: 330, cell_class: "wrap"),
    data_table.actions_column("Decide", width: 110),
  ]
  live rows = work.old_pages.map((_, page) => row_for(page))
  live table = data_table.table(@rows, row => row.from, @columns, default_sort: "-visits")

  <data_table.DataTable table={@table} label="Old pages">
    view buttons() {
      <button on.click={Files.download(File([spreadsheet(@table.matching_rows())], "pages.csv"))}>
        <Icon name={icons.download}/>"Download this list"
      </button>
    }
    view cell(row, field) {
      match field {
        "from" => <OldPage address={row.address}/>
        "visits" => "{row.visits.with_commas()}"
        "status" => {
          <span class="dot is-{row.status.name}">{row.status.label}</span>
          <WithSection address={row.address}/>
        }
        "to" => if work.plan.partner(row.address) is some(partner) { <NewPage address={partner}/> }
        else => if not row.section.is_empty() {
          <button class="small" aria-label="Decide {row.from}" on.click={@deciding = row.address}>
            "Decide"
          </button>
        } else if row.status != :unchanged {
          <Reopen row={row}/>
        }
      }
    }
  </data_table.DataTable>
  if @deciding is some(address) and work.old_pages.get(address) is some(page) {
    <OwnDecision page={page} on.close={@deciding = none}/>
  }
}

// A page that its section decides isn't in the Match screen's queue, so it's decided here.
view OwnDecision(page: Page, on.close) {
  <dialog.Dialog aria-label="Decide one page" style.width="46rem" on.close={on.close()}>
    <div class="own-decision" tabindex="-1" autofocus>
      <Decision
        page={page}
        is_queued={false}
        on.decide={
          work.decide(page.address, value)
          on.close()
        }
      />
    </div>
    <footer><button on.click={on.close()}>"Leave it with its section"</button></footer>
  </dialog.Dialog>
}

view Reopen(row: PageRow) {
  live verb = if row.status == :unmatched { "Match" } else { "Reopen" }

  <button
    class="small"
    aria-label="{@verb} {row.from}"
    on.click={
      work.reopen(row.address)
      if work.plan.status(row.address) == :unmatched { screens.show(:matching) }
    }
  >
    {@verb}
  </button>
}

fn row_for(page: Page) -> PageRow {
  PageRow {
    address: page.address,
    from: page.address.readable(),
    title: page.title,
    visits: page.visits,
    status: work.plan.status(page.address),
    to: work.plan.partner(page.address)?.readable() else "",
    section: work.plan.section_deciding(page.address)?.section.readable() else "",
  }
}

fn spreadsheet(rows: [PageRow]) -> Text {
  var lines: List<List<Text>> = [["Address", "Title", "Visits", "Status", "Goes to", "Section"]]
  for row in rows {
    lines.push([row.from, row.title, "{row.visits}", row.status.label, row.to, row.section])
  }

  // The last column is left out while no section is decided.
  left_out = if work.plan.sections.is_empty() { 1 } else { 0 }
  var sheet = csv.Writer.for_people(',')
  for cells in lines { sheet.write_row(cells[..cells.size - left_out]) }
  sheet.take_text()
}
