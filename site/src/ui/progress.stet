// How much of the old site has been dealt with.
import ./work

pub view Progress() {
  live tallies = work.plan.tallies()
  live has_visits = @tallies.any(tally => tally.visits > 0)

  <section class="progress" aria-label="Progress">
    <div class="bar" aria-hidden="true">
      for tally in @tallies {
        <span
          class="is-{tally.status.name}"
          style.flex-grow={if @has_visits { tally.visits } else { tally.pages }}
        ></span>
      }
    </div>
    <dl>
      for tally in @tallies {
        <div class="is-{tally.status.name}">
          <dt>{tally.status.label}</dt>
          <dd>
            <b>{tally.pages.with_noun("page", "pages")}</b>
            if @has_visits { " · {tally.visits.with_noun("visit", "visits")}" }
          </dd>
        </div>
      }
    </dl>
  </section>
}
