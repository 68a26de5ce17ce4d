// A way to read through all the strong matches, and confirm them together.
import fields
import extra/data_table
import widgets/dialog
import ../address { Address }
import ./paths { NewPage, OldPage }
import ./work

data PairRow { from: Address, to: Address }
PairRow is fields.Fields

pub view StrongMatches() {
  var is_open = false
  live count = work.strong_matches.size.with_noun("strong match", "strong matches")

  <button on.click={@is_open = true}>"Review {@count}"</button>
  if @is_open {
    <dialog.Dialog aria-label="Strong matches" style.width="52rem" on.close={@is_open = false}>
      <h2>"Strong matches"</h2>
      <p>
        "Each of these scores well, and has no close rival. Weak matches stay on the unmatched list."
      </p>
      <Pairs/>
      <footer>
        <button on.click={@is_open = false}>"Cancel"</button>
        <button
          class="primary"
          on.click={
            work.confirm_strong(work.strong_matches.keys())
            @is_open = false
          }
        >
          "Confirm {@count}"
        </button>
      </footer>
    </dialog.Dialog>
  }
}

view Pairs() {
  live columns = [
    data_table.column("from", "Old page", cell_class: "wrap"),
    data_table.column("to", "New page", cell_class: "wrap"),
  ]
  live rows = work.unmatched.filter_map(page => {
    PairRow { from: page.address, to: try work.strong_matches.get(page.address) }
  })

  live table = data_table.table(@rows, row => row.from.encoded(), @columns, is_paged: false)

  <data_table.Table table={@table} label="Pairs to confirm" style.max-height="55vh">
    view cell(row, field) {
      if field == "from" { <OldPage address={row.from}/> } else { <NewPage address={row.to}/> }
    }
  </data_table.Table>
}
