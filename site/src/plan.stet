// The two sites, and what the editor has decided about old pages and whole sections.
import json { Json }
import ./address { Address }
import ./listing { Page }
import ./section { Section, sections_nest }

pub type Pages = Map<Address, Page>

// A page that's retired has no successor, so its address is left to answer "not found".
pub type Choice = forward(Address) | retire
pub Choice is Json

pub fn Choice.target(self) -> Address? {
  if self is :forward(to) { to } else { none }
}

// Whether a choice has the page that it needs on the new list. Retiring needs none.
pub fn Choice.has_its_target_in(self, new_pages: Pages) -> Bool {
  if self is :forward(to) { new_pages.has(to) } else { true }
}

pub table Status | label: Str     | reaches_a_page: Bool {
  forwarded      | "Forwarded"    | true
  unchanged      | "Same address" | true
  retired        | "Retired"      | false
  unmatched      | "Unmatched"    | false
}

// The decision for a whole section, which is shared while the new list has any page in it.
pub data Decided { section: Section, choice: Choice, is_shared: Bool }

// `choices` has the decisions that pages have of their own.
pub type Plan {
  pub readonly old_pages: Pages,
  pub readonly new_pages: Pages,
  pub readonly choices: Map<Address, Choice>,
  pub readonly sections: List<Decided>,
}
  // Only a page that has gone is forwarded, and only to a page that exists.
  claim every from, choice in @choices {
    @old_pages.has(from)
      and not @new_pages.has(from)
      and (if choice is :forward(to) { @new_pages.has(to) })
  }
  // A section is sent only to a page that exists, too.
  claim every it in @sections {
    section_fits(it.section, it.choice, @old_pages, @new_pages)
      and it.is_shared == has_page_in(@new_pages, it.section)
  }
  claim @sections.all_distinct(it => it.section)
  // An inner section comes before those around it.
  claim every later in 0..@sections.size {
    every earlier in 0..later {
      @sections[earlier].section.depth() >= @sections[later].section.depth()
    }
  }

// Either list can be edited after a choice was made. A choice that no longer fits them is left out.
pub fn Plan.new(
  take old_pages: Pages,
  take new_pages: Pages,
  made: Map<Address, Choice>,
  made_for_sections: Map<Section, Choice> = Map(),
) -> Plan {
  claim identical(result.old_pages, old_pages) and identical(result.new_pages, new_pages)
  claim every from, choice in result.choices { made.get(from) == choice }
  claim every from, choice in made {
    if old_pages.has(from)
        and not new_pages.has(from)
        and (if choice is :forward(to) { new_pages.has(to) }) {
      result.choices.get(from) == choice
    }
  }

  claim every it in result.sections { made_for_sections.get(it.section) == it.choice }
  claim every section, choice in made_for_sections {
    if section_fits(section, choice, old_pages, new_pages) {
      any it in result.sections { it.section == section }
    }
  }

  choices = made.filter((from, choice) => {
    choice.has_its_target_in(new_pages) and old_pages.has(from) and not new_pages.has(from)
  })

  var sections = List<Decided>()
  for section, choice in made_for_sections {
    if section_fits(section, choice, old_pages, new_pages) {
      sections.push(Decided { section, choice, is_shared: has_page_in(new_pages, section) })
    }
  }

  sections.sort_by(it => -it.section.depth())
  Plan { old_pages, new_pages, choices, sections }
}

fn section_fits(section: Section, choice: Choice, old_pages: Pages, new_pages: Pages) -> Bool {
  claim result
    == ((any address, _ in old_pages { section.has(address) })
      and (if choice is :forward(to) { new_pages.has(to) }))

  choice.has_its_target_in(new_pages) and has_page_in(old_pages, section)
}

pub fn has_page_in(pages: Pages, section: Section) -> Bool {
  claim result == any address, _ in pages { section.has(address) }

  pages.any((address, _) => section.has(address))
}

pub fn Plan.is_listed(self, address: Address) -> Bool {
  @old_pages.has(address) or @new_pages.has(address)
}

// Every address on either list, once.
pub fn Plan.addresses(self) -> List<Address> {
  claim every address: Address {
    result.has(address) == (@old_pages.has(address) or @new_pages.has(address))
  }

  claim result.all_distinct(address => address)

  @old_pages.keys() + @new_pages.keys().filter(address => not @old_pages.has(address))
}

// The innermost decided section that has an address.
pub fn Plan.innermost(self, address: Address) -> read Decided? {
  claim (result is none) == every it in @sections { not it.section.has(address) }
  claim if result is some(found) {
    @sections.has(found) and found.section.has(address) and every other in @sections {
      if other.section.has(address) { other.section.has(found.section.path) }
    }
  }

  @sections.first_where(it => it.section.has(address))
}

// Whether an old page has gone from the site, and has no decision of its own.
pub fn Plan.is_open(self, address: Address) -> Bool {
  @old_pages.has(address) and not @new_pages.has(address) and not @choices.has(address)
}

// The section that decides a listed page, if one does.
pub fn Plan.section_deciding(self, address: Address) -> read Decided? {
  claim (result is not none)
    == (@old_pages.has(address)
      and not @new_pages.has(address)
      and not @choices.has(address)
      and any it in @sections { it.section.has(address) })

  decided = try @innermost(address)
  if @is_open(address) { decided } else { none }
}

// A listed page's own decision, or else its section's.
pub fn Plan.choice_for(self, address: Address) -> read Choice? {
  if @choices.get(address) is some(own) { return own }
  (try @section_deciding(address)).choice
}

// The page that the editor has chosen for a listed address.
pub fn Plan.partner(self, address: Address) -> Address? {
  claim if result is some(to) { @new_pages.has(to) and not @new_pages.has(address) }

  if @choice_for(address) is some(:forward(to)) { to } else { none }
}

// Where its section sends an address that nothing else decides.
pub fn Plan.fallback(self, address: Address) -> Address? {
  claim if result is some(to) { @new_pages.has(to) }

  decided = try @innermost(address)
  if decided.is_shared { none } else { decided.choice.target() }
}

pub fn Plan.status(self, old_address: Address) -> Status {
  match @choice_for(old_address) {
    some(:forward(_)) => :forwarded
    some(:retire) => :retired
    none => if @new_pages.has(old_address) { :unchanged } else { :unmatched }
  }
}

// The old pages that still need a decision, with the busiest first.
pub fn Plan.unmatched(self) -> List<Page> {
  claim is_permutation(result, @old_pages.values().filter(page => {
    not @choices.has(page.address)
      and not @new_pages.has(page.address)
      and @section_deciding(page.address) is none
  }))

  claim every i in 1..result.size { result[i - 1].visits >= result[i].visits }

  var pages = @old_pages.values().filter(page => @status(page.address) == :unmatched)
  pages.sort_by(page => -page.visits)
  pages
}

// How many pages each section decides, if that's any.
pub fn Plan.pages_by_section(self) -> Map<Section, Int> {
  var counts = Map<Section, Int>()
  for address, _ in @old_pages {
    if @section_deciding(address) is some(decided) { counts.increment(decided.section) }
  }

  counts
}

pub fn Plan.has_visits(self) -> Bool { @old_pages.any((_, page) => page.visits > 0) }

pub data Tally { key status: Status, pages: Int = 0, visits: Int = 0 }

// How many old pages have each status, in the order of `Status.all`.
pub fn Plan.tallies(self) -> List<Tally> {
  var tallies = Status.all.map(status => Tally { status })
  for address, page in @old_pages {
    edit tally = tallies[Int(@status(address))]
    tally.pages += 1
    tally.visits += page.visits
  }

  tallies
}
