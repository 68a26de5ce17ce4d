// The learned patterns, with a preview of all that each one would catch.
import fields
import icons { Icon }
import extra/data_table
import ../address { Address }
import ../review { Catch, Outcome, Review }
import ../suggest { strong_catches }
import ./paths { NewPage, OldPage, PatternText, WithSection }
import ./screens
import ./work

data CatchRow { from: Address, to: Address, visits: Int, outcome: Outcome }
CatchRow is fields.Fields

pub view PatternsScreen() {
  live reviews = work.selection.reviews.sorted_by(it => (-it.catches.size, -it.count(:confirmed)))
  live chosen = @reviews.find_where(it => it.id == screens.previewed) else 0

  if @reviews.get(@chosen) is some(shown) {
    <div class="patterns" role="group" aria-label="Learned patterns">
      for review in @reviews {
        <button
          class="plain"
          aria-pressed={review.id == shown.id}
          on.click={screens.preview(review.id)}
        >
          <PatternText pattern={review.pattern}/>
          <span class="row">
            <small class="muted">
              "Catches {review.catches.size.with_commas()} · {review.count(:confirmed).with_commas()} confirmed"
            </small>
            if review.verdict == :used { <span class="badge primary end">"In the rules"</span> }
          </span>
        </button>
      }
    </div>
    <Preview key={shown.id} review={shown}/>
  } else {
    <div class="empty card">
      <Icon name={icons.sparkles}/>
      <h2>"No patterns yet"</h2>
      <p>
        "When you confirm a pair whose move would fit other pages too, its pattern appears here."
      </p>
    </div>
  }
}

view Preview(review: Review) {
  live strong = strong_catches(review, work.strong_matches)

  <section class="preview card stack" tabindex="-1">
    <div class="row">
      <h2><PatternText pattern={review.pattern}/></h2>
      if not @strong.is_empty() {
        <button class="primary end" on.click={work.confirm_strong(@strong)}>
          "Confirm {@strong.size.with_noun("strong match", "strong matches")}"
        </button>
      }
    </div>
    <p class="verdict">{explain(review)}</p>
    if review.pattern.is_site_wide() {
      <p class="alert warning site-wide">
        "This pattern is site-wide. In the rules, it would also catch the site's own unlisted addresses, such as a login page. Putting those on the new list protects them."
      </p>
    }
    <label>
      <input
        type="checkbox"
        role="switch"
        checked={review.is_on()}
        on.change={work.allow_pattern(review, checked)}
      />
      "Allow this pattern in the rules"
    </label>
    <Catches catches={review.catches}/>
  </section>
}

fn explain(review: Review) -> Text {
  pairs = review.replaces.with_noun("pair", "pairs")
  exceptions = review.holds_back.with_noun("page", "pages")
  match review.verdict {
    :used => "It stands for {pairs} in the rules, and leaves {exceptions} alone. It also forwards addresses of this shape that are on neither list."
    :saves_nothing => "It wouldn't shorten the rules yet, since it would stand for {pairs} and need exceptions for {exceptions}."
    :could_loop => "It's left out, since it could forward an address twice or in a loop. Its confirmed pairs are still forwarded."
    :switched_off => "You've switched it off. Its confirmed pairs are still forwarded."
    :waiting =>
      "It waits outside the rules until you switch it on. Its confirmed pairs are still forwarded."
  }
}

view Catches(catches: [Catch]) {
  live columns = [
    data_table.column("from", "It catches", width: 400, cell_class: "wrap"),
    data_table.column("to", "Would go to", width: 300, cell_class: "wrap"),
    data_table.column("visits", "Visits", width: 110),
    data_table.column("outcome", "Standing", width: 190),
    data_table.actions_column("Confirm", width: 110),
  ]
  live rows = catches.map(row_for).sorted_by(row => (Int(row.outcome), -row.visits))
  live table = data_table.table(@rows, row => row.from.encoded(), @columns, is_paged: false)

  <data_table.Table table={@table} label="Pages that it catches" style.max-height="34rem">
    view cell(row, field) {
      match field {
        "from" => <OldPage address={row.from}/>
        "to" => <NewPage address={row.to}/>
        "visits" => "{row.visits.with_commas()}"
        "outcome" => <Standing row={row}/>
        else => if row.outcome == :offered {
          <button
            class="small"
            aria-label="Confirm {row.from.readable()}"
            on.click={work.decide(row.from, :forward(row.to))}
          >
            "Confirm"
          </button>
        }
      }
    }
  </data_table.Table>
}

fn row_for(caught: Catch) -> CatchRow {
  visits = work.old_pages.get(caught.from)?.visits else 0
  CatchRow { from: caught.from, to: caught.to, visits, outcome: caught.outcome }
}

view Standing(row: CatchRow) {
  if row.outcome == :by_section {
    <span class="badge">{work.plan.status(row.from).label}</span>
    <WithSection address={row.from}/>
  } else if row.outcome != :offered {
    <span class="badge" class.primary={row.outcome == :confirmed}>{row.outcome.label}</span>
  } else if work.strong_matches.get(row.from) == row.to {
    <span class="badge success">"Strong match"</span>
  } else {
    <span class="badge warning">"Weak match"</span>
  }
}
