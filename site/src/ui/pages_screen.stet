// Every old page and what became of it, with a way to change each decision.
import browser
import csv
import fields
import icons { Icon }
import extra/data_table
import ../address { Address }
import ../listing { Page }
import ../plan { Status }
import ./paths { NewPage, OldPage }
import ./screens
import ./work

// The search reads `from` and `to`, which are the addresses as they're shown.
data PageRow { address: Address, from: Text, title: Text, visits: Int, status: Status, to: Text }
PageRow is fields.Fields

pub view PagesScreen() {
  live statuses = Status.all.map(it => data_table.FilterOption { value: it.name, label: it.label })
  live columns = [
    data_table.column("from", "Old page", width: 420, cell_class: "wrap", also_shows: ["title"]),
    data_table.column("visits", "Visits", width: 120),
    data_table.column("status", "Status", options: @statuses, width: 185),
    data_table.column("to", "Goes to", width: 330, cell_class: "wrap"),
    data_table.actions_column("Decide", width: 110),
  ]
  live rows = work.old_pages.map((_, page) => row_for(page))
  live table = data_table.table(@rows, row => row.from, @columns, default_sort: "-visits")

  <data_table.DataTable table={@table} label="Old pages">
    view buttons() {
      <button on.click={Files.download(File([spreadsheet(@table.matching_rows())], "pages.csv"))}>
        <Icon name={icons.download}/>"Download this list"
      </button>
    }
    view cell(row, field) {
      match field {
        "from" => <OldPage address={row.address}/>
        "visits" => "{row.visits.with_commas()}"
        "status" => <span class="dot is-{row.status.name}">{row.status.label}</span>
        "to" => if work.plan.partner(row.address) is some(partner) { <NewPage address={partner}/> }
        else => if row.status != :unchanged { <Reopen row={row}/> }
      }
    }
  </data_table.DataTable>
}

view Reopen(row: PageRow) {
  live verb = if row.status == :unmatched { "Match" } else { "Reopen" }

  <button
    class="small"
    aria-label="{@verb} {row.from}"
    on.click={
      work.reopen(row.address)
      screens.show(:matching)
    }
  >
    {@verb}
  </button>
}

fn row_for(page: Page) -> PageRow {
  PageRow {
    address: page.address,
    from: page.address.readable(),
    title: page.title,
    visits: page.visits,
    status: work.plan.status(page.address),
    to: work.plan.partner(page.address)?.readable() else "",
  }
}

fn spreadsheet(rows: [PageRow]) -> Text {
  var sheet = csv.Writer.for_people(',')
  sheet.write_row(["Address", "Title", "Visits", "Status", "Goes to"])
  for row in rows {
    sheet.write_row([row.from, row.title, "{row.visits}", row.status.label, row.to])
  }

  sheet.take_text()
}
