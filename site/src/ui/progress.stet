// How much of the old site has been dealt with.
import ../plan { Tally }
import ./work

pub view Progress() {
  live tallies = work.plan.tallies()
  live has_visits = work.plan.has_visits()

  <section class="progress" aria-label="Progress">
    <div class="bar" aria-hidden="true">
      for tally in @tallies {
        <span class="is-{tally.status.name}" style.flex-grow={weight(tally, @has_visits)}></span>
      }
    </div>
    <dl>
      for tally in @tallies {
        <div class="is-{tally.status.name}">
          <dt class="dot">{tally.status.label}</dt>
          <dd>
            <b>{tally.pages.with_noun("page", "pages")}</b>
            if @has_visits { " · {tally.visits.with_noun("visit", "visits")}" }
          </dd>
        </div>
      }
      <div class="share">
        <dt>
          if @has_visits { "Visits that reach a page" } else { "Addresses that reach a page" }
        </dt>
        <dd>"{percent_served(@tallies, @has_visits)}%"</dd>
      </div>
    </dl>
  </section>
}

fn weight(tally: Tally, has_visits: Bool) -> Int {
  if has_visits { tally.visits } else { tally.pages }
}

// This is rounded down, so that it says 100% only when nothing is lost.
fn percent_served(tallies: [Tally], has_visits: Bool) -> Int {
  served = tallies.filter(tally => tally.status.reaches_a_page)
  total = tallies.sum(tally => weight(tally, has_visits))
  100 * served.sum(tally => weight(tally, has_visits)) / max(total, 1)
}
