import ./helpers {
  Move, Ruling, archive_site, at, plan_of, plan_with_sections, relaunched_site, section_at,
}

fn listed(plan: Plan) -> List<Text> {
  backlogs(plan.unmatched()).map(it => "{it.section.readable()} {it.pages} {it.visits}")
}

test "a top-level section is listed if it has two unmatched pages, with the busiest first" {
  expect listed(plan_of(archive_site, relaunched_site))
    == ["/tag 4 86", "/forum 4 65", "/events 2 14"]
  plan = plan_of(archive_site, relaunched_site, ["/events/fair-2019"], ["/tag/ferns > /blog"])
  expect listed(plan) == ["/forum 4 65", "/tag 2 31"]
}

test "a script or a section's own page counts, and the home page's queries don't" {
  plan = plan_of("/?p=1\n/?p=2\n/a.php?t=1\n/a.php?t=2\n/a\n/b\n/b/", "/new")
  expect listed(plan) == ["/a.php 2 0", "/b 2 0"]
}

test "ties go alphabetically, whatever the case or the accents" {
  names = ["Zoo", "fig", "école", "apple", "Apple", "dahlia"]
  plan = plan_of(names.map(name => "/{name}/1\n/{name}/2").join("\n"), "/")
  expect backlogs(plan.unmatched()).map(it => it.section.readable())
    == ["/Apple", "/apple", "/dahlia", "/école", "/fig", "/Zoo"]
}

test "a section that's typed needs an old page" {
  plan = plan_of(archive_site, relaunched_site)
  expect typed_section(plan, "/forum/private/") == section_at("/forum/private")
  expect typed_section(plan, each("/ta", "/blog", "/forum/viewtopic")) fails Refusal.no_old_page
}

test "a decision takes pages from the section around it, but none that's decided further in" {
  sections: List<Text> = ["/forum > /community", "/forum/private"]
  plan = plan_of(archive_site, relaunched_site, ["/forum/viewtopic.php?t=1"], sections)
  for section in ["/forum", "/forum/viewtopic.php"] {
    expect pages_taken(plan, section_at(section)).map(page => page.address)
      == [at("/forum/viewtopic.php?t=2")]
  }
}

test "a preview has just the pages that then follow the decision, and says what it covers" (
  moves: List<Move>,
  rulings: List<Ruling>,
) {
  plan = plan_with_sections(moves, rulings)
  for section in ["/blog", "/blog/2019", "/blog/a", "/news"].map(name => section_at(name)) {
    var sections = Map.of(plan.sections, it => (it.section, it.choice))
    sections[section] = :retire
    after = Plan(plan.old_pages, plan.new_pages, plan.choices, sections)
    expect pages_taken(plan, section) == plan.old_pages.values()
      .filter(it => after.section_deciding(it.address)?.section == section)
    expect reach_of(plan, section, none)
      == match after.sections.first_where(it => it.section == section) {
        some(decided) => if decided.is_shared { Reach.listed_pages } else { Reach.everything }
        none => Reach.no_old_page
      }
  }
}
