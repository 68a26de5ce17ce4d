// Which sections are worth deciding, and what a decision for one would do.
import fields
import text_search
import ./address { Address }
import ./listing { Page }
import ./pattern { Pattern, PatternSet }
import ./plan { Choice, Plan, has_page_in }
import ./section { Refusal, Section }

// A top-level section, with the number of its unmatched pages and their visits.
pub data Backlog { section: Section, pages: Int, visits: Int }
pub Backlog is fields.Fields

// The top-level sections that have two or more of these pages, with the busiest first.
pub fn backlogs(unmatched: [Page]) -> List<Backlog> {
  var found = List<Backlog>()
  for top, pages in unmatched.group_by(page => Section.at_top_of(page.address)) {
    if top is some(section) and pages.size >= 2 {
      found.push(Backlog { section, pages: pages.size, visits: pages.sum(page => page.visits) })
    }
  }

  found.sort_by(it => (-it.visits, alphabetical(it.section)))
  found
}

// A key to sort by, in which case and accents only break a tie.
pub fn alphabetical(section: Section) -> (Text, Text) {
  (text_search.fold(section.readable()), section.readable())
}

pub fn typed_section(plan: Plan, typed: Str) -> Section {
  claim if succeeds {
    any address, _ in plan.old_pages { result.has(address) }
  }

  section = Section.named(typed)
  if not has_page_in(plan.old_pages, section) { fail Refusal.no_old_page }
  section
}

// The pages that would follow a decision for this section, with the busiest first.
pub fn pages_taken(plan: Plan, section: Section) -> List<Page> {
  claim every page: Page {
    result.has(page)
      == (plan.old_pages.values().has(page)
        and section.has(page.address)
        and plan.old_pages.has(page.address)
        and not plan.new_pages.has(page.address)
        and not plan.choices.has(page.address)
        and every it in plan.sections {
          not it.section.has(page.address) or it.section.depth() <= section.depth()
        })
  }

  claim every i in 1..result.size { result[i - 1].visits >= result[i].visits }

  var pages = plan.old_pages.values().filter(page => would_take(plan, section, page.address))
  pages.sort_by(page => -page.visits)
  pages
}

fn would_take(plan: Plan, section: Section, address: Address) -> Bool {
  section.has(address)
    and plan.is_open(address)
    and not (plan.innermost(address) is some(it) and it.section.depth() > section.depth())
}

// What a decision for a section covers.
pub table Reach  | label: Str                                         | is_set_aside: Bool {
  everything     | "Covers unlisted addresses too"                    | false
  listed_pages   | "Covers only listed pages"                         | false
  no_old_page    | "Set aside: it has no old page"                    | true
  no_destination | "Set aside: its destination isn't on the new list" | true
}

// `choice` is none for a section that's still to be decided.
pub fn reach_of(plan: Plan, section: Section, choice: read Choice?) -> Reach {
  if not has_page_in(plan.old_pages, section) { return :no_old_page }
  if choice is some(made) and not made.has_its_target_in(plan.new_pages) { return :no_destination }
  if has_page_in(plan.new_pages, section) { :listed_pages } else { :everything }
}

// The patterns in the rules that catch an old page of a section. They forward unlisted addresses
// there, even while it's shared.
pub fn patterns_in(plan: Plan, set: PatternSet, section: Section) -> List<Pattern> {
  claim every pattern: Pattern {
    result.has(pattern)
      == (set.patterns.has(pattern)
        and any page, _ in plan.old_pages { section.has(page) and pattern.catches(page) })
  }

  pages = plan.old_pages.keys().filter(page => section.has(page))
  set.patterns.filter(pattern => pages.any(page => pattern.catches(page)))
}
