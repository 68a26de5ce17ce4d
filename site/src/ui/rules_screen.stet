// The ordered rules, a field to try them with, and the files to export.
import browser
import fields
import icons { Icon }
import extra/code_view
import extra/data_table
import ../address { Address }
import ../formats { Format }
import ../review { Review, worth_switching_on }
import ../rules { Rule, follow, overruled_by_each }
import ../wording { final_slash_of, kind_of, sides_of }
import ./paths { NewPath, PatternText, Wildcards }
import ./screens
import ./work

data RuleRow { number: Int, kind: Text, from: Text, to: Text, slash: Text, note: Text }
RuleRow is fields.Fields

pub view RulesScreen() {
  <hgroup>
    <h2 class="headline">
      "{what_is_forwarded()} in {work.rules.size.with_noun("rule", "rules")}"
    </h2>
    <p>
      "The first rule that catches an address decides, so each exception comes before its pattern or section."
    </p>
  </hgroup>
  if not work.unmatched.is_empty() {
    <p class="alert warning">
      "These rules don't forward the {work.unmatched.size.with_noun("page that's", "pages that are")} still unmatched."
    </p>
  }
  for review in work.selection.reviews {
    if review.verdict == :used and review.count(:alive) > 0 { <SharedShape review={review}/> }
  }
  <WaitingPatterns/>
  if not work.rules.is_empty() {
    <div class="outputs">
      <Export/>
      <Tester/>
    </div>
  }
  <RuleTable/>
}

fn what_is_forwarded() -> Text {
  pairs = work.plan.choices.count((_, choice) => choice is :forward(_))
  pages = work.old_pages.count((address, _) => work.plan.status(address) == :forwarded)
  if pages == pairs {
    pairs.with_noun("confirmed pair", "confirmed pairs")
  } else {
    pages.with_noun("forwarded page", "forwarded pages")
  }
}

// The rules can protect only the pages that are listed, and this pattern is likely to meet others.
view SharedShape(review: Review) {
  <div class="alert warning shared-shape">
    <p>
      "The new site also has pages shaped like "
      <span class="address"><Wildcards text={review.pattern.from_text()}/></span>
      ". Those on your list are left alone, but one that's added later would be forwarded. "
      <button class="link" on.click={work.allow_pattern(review, false)}>
        "Use a rule for each pair instead"
      </button>
    </p>
  </div>
}

view WaitingPatterns() {
  live waiting = worth_switching_on(work.plan, work.selection.reviews)

  if not @waiting.is_empty() {
    <section class="waiting card stack" aria-label="Waiting patterns">
      <p>
        "A site-wide pattern waits until you switch it on. Each one here would shorten the rules."
      </p>
      for review in @waiting {
        <div class="row">
          <PatternText pattern={review.pattern}/>
          <button
            class="small end"
            aria-label="Preview {review.pattern.from_text()} → {review.pattern.to_text()}"
            on.click={screens.preview(review.id)}
          >
            "Preview"
          </button>
        </div>
      }
    </section>
  }
}

view RuleTable() {
  live columns = [
    data_table.column("number", "Order", sortable: false, width: 80),
    data_table.column("kind", "Kind", sortable: false, width: 180, cell_class: "card-top"),
    data_table.column("from", "From", sortable: false, width: 290, cell_class: "wrap"),
    data_table.column("to", "To", sortable: false, width: 230, cell_class: "wrap"),
    data_table.column("slash", "Final slash", sortable: false, width: 140),
    data_table.column("note", "Why", sortable: false, width: 240, cell_class: "wrap"),
  ]
  live rows = rows_for(work.rules)
  live table = data_table.table(@rows, row => "{row.number}", @columns, is_paged: false)

  <data_table.Table
    table={@table}
    label="Rules"
    empty="Confirm a pair, and its rule will appear here."
    style.max-height="85vh"
  >
    view cell(row, field) {
      match field {
        "kind" => <span
          class="badge"
          class.primary={work.rules.get(row.number - 1) is some(:pattern(_) | :section(_, _))}
        >
          {row.kind}
        </span>
        "from" => <span class="address old"><Wildcards text={row.from}/></span>
        "to" => <span class="address new"><Wildcards text={row.to}/></span>
        else => "{@table.cell_text(row, field)}"
      }
    }
  </data_table.Table>
}

fn rows_for(rules: [Rule]) -> List<RuleRow> {
  overruled = overruled_by_each(rules)
  List.filled_by(rules.size, at => {
    rule = rules[at]
    (from, to) = sides_of(rule)
    RuleRow {
      number: at + 1,
      kind: kind_of(rule),
      from,
      to,
      slash: final_slash_of(rule),
      note: why(rule, overruled[at].map(other => other + 1)),
    }
  })
}

// `overruled_number` is that of the rule which this one is an exception to.
fn why(rule: Rule, overruled_number: Int?) -> Text {
  match rule {
    :pattern(pattern) => {
      pairs = work.selection.reviews.sum(it => if it.pattern == pattern { it.replaces } else { 0 })
      "Stands for {pairs} pairs"
    }
    :section(section, _) => {
      pages = @pages_by_section.get(section) else 0
      "Its section decides {pages.with_noun("page", "pages")}, and unlisted addresses"
    }
    :forward(from, _, _) => match (overruled_number, work.plan.section_deciding(from)) {
      (some(number), some(it)) => "Exception to rule {number}: sent with {it.section.readable()}"
      (some(number), none) => "Exception to rule {number}"
      (none, some(it)) => "Sent with {it.section.readable()}"
      (none, none) => "Confirmed"
    }
    :keep(kept, _) => {
      reason = if work.new_pages.has(kept) {
        "exists on the new site"
      } else {
        work.plan.status(kept).name
      }

      if overruled_number is some(number) {
        "Exception to rule {number}: {reason}"
      } else {
        "Exception to its path's rule: {reason}"
      }
    }
  }
}

live pages_by_section = work.plan.pages_by_section()

view Export() {
  var format = Format.apache
  live text = @format.write(work.rules)

  <section class="export stack">
    <div class="row">
      <div class="segmented" role="group" aria-label="Format">
        for choice in Format.all {
          <button aria-pressed={choice == @format} on.click={@format = choice}>
            {choice.label}
          </button>
        }
      </div>
      <button class="primary end" on.click={Files.download(File([@text], @format.file_name))}>
        <Icon name={icons.download}/>"Download"
      </button>
    </div>
    if @format.first_overlong(work.rules) is some(number) {
      <p class="alert danger too-long">
        "Rule {number} may be too long for {@format.label}, which would then refuse the whole file. Take its address off the lists, and write its rule by hand."
      </p>
    }
    <code_view.Code
      text={@text}
      title={@format.file_name}
      language={if @format == :spreadsheet { "" } else { "sh" }}
      line_numbers={false}
    />
  </section>
}

view Tester() {
  var typed = ""

  <section class="card stack">
    <label>
      "Try an address"
      <input
        class="address"
        placeholder="/any/old/address.html"
        spellcheck="false"
        value={edit @typed}
      />
    </label>
    <p class="answer" role="status">
      if Address.of_request(@typed) is some(asked) {
        <Answer asked={asked}/>
      } else {
        <span class="muted">
          "Type a path that starts with a slash, or paste a URL, to see where the rules send it."
        </span>
      }
    </p>
  </section>
}

view Answer(asked: Address) {
  live number = work.rules.find_where(rule => rule.catches(asked)).map(at => at + 1)

  match (@number, follow(work.rules, asked)) {
    (some(number), some(to)) => {
      "Rule {number} forwards it to " <NewPath address={to}/> ", {fate(to)}."
    }
    (some(number), none) => "Rule {number} keeps it at this address, {fate(asked)}."
    else => "No rule catches this address, {fate(asked)}."
  }
}

fn fate(reached: Address) -> Text {
  if follow(work.rules, reached) is some(next) { return "which goes on to {next.readable()}" }
  if work.new_pages.has(reached) {
    "which is on the new site"
  } else {
    "which isn't on the new site's list"
  }
}
