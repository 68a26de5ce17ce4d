// The two sites, and what the editor has decided about each old page.
import json { Json }
import ./address { Address }
import ./listing { Page }

pub type Pages = Map<Address, Page>

// A page that's retired has no successor, so its address is left to answer "not found".
pub type Choice = forward(Address) | retire
pub Choice is Json

pub table Status | label: Str     | reaches_a_page: Bool {
  forwarded      | "Forwarded"    | true
  unchanged      | "Same address" | true
  retired        | "Retired"      | false
  unmatched      | "Unmatched"    | false
}

pub type Plan {
  pub readonly old_pages: Pages,
  pub readonly new_pages: Pages,
  pub readonly choices: Map<Address, Choice>,
}
  // Only a page that has gone is forwarded, and only to a page that exists.
  claim every from, choice in @choices {
    @old_pages.has(from)
      and not @new_pages.has(from)
      and (if choice is :forward(to) { @new_pages.has(to) })
  }

// Either list can be edited after a choice was made. A choice that no longer fits them is left out.
pub fn Plan.new(take old_pages: Pages, take new_pages: Pages, made: Map<Address, Choice>) -> Plan {
  claim identical(result.old_pages, old_pages) and identical(result.new_pages, new_pages)
  claim every from, choice in result.choices { made.get(from) == choice }
  claim every from, choice in made {
    if old_pages.has(from)
        and not new_pages.has(from)
        and (if choice is :forward(to) { new_pages.has(to) }) {
      result.choices.get(from) == choice
    }
  }

  choices = made.filter((from, choice) => {
    has_target = if choice is :forward(to) { new_pages.has(to) } else { true }
    has_target and old_pages.has(from) and not new_pages.has(from)
  })

  Plan { old_pages, new_pages, choices }
}

pub fn Plan.is_listed(self, address: Address) -> Bool {
  @old_pages.has(address) or @new_pages.has(address)
}

// Every address on either list, once.
pub fn Plan.addresses(self) -> List<Address> {
  claim every address: Address {
    result.has(address) == (@old_pages.has(address) or @new_pages.has(address))
  }

  claim result.all_distinct(address => address)

  @old_pages.keys() + @new_pages.keys().filter(address => not @old_pages.has(address))
}

// The page that the editor has confirmed for an address.
pub fn Plan.partner(self, address: Address) -> Address? {
  if @choices.get(address) is some(:forward(to)) { to } else { none }
}

pub fn Plan.status(self, old_address: Address) -> Status {
  match @choices.get(old_address) {
    some(:forward(_)) => :forwarded
    some(:retire) => :retired
    none => if @new_pages.has(old_address) { :unchanged } else { :unmatched }
  }
}

// The old pages that still need a decision, with the busiest first.
pub fn Plan.unmatched(self) -> List<Page> {
  claim is_permutation(result, @old_pages.values().filter(page => {
    not @choices.has(page.address) and not @new_pages.has(page.address)
  }))

  claim every i in 1..result.size { result[i - 1].visits >= result[i].visits }

  var pages = @old_pages.values().filter(page => @status(page.address) == :unmatched)
  pages.sort_by(page => -page.visits)
  pages
}

pub fn Plan.has_visits(self) -> Bool { @old_pages.any((_, page) => page.visits > 0) }

pub data Tally { key status: Status, pages: Int = 0, visits: Int = 0 }

// How many old pages have each status, in the order of `Status.all`.
pub fn Plan.tallies(self) -> List<Tally> {
  var tallies = Status.all.map(status => Tally { status })
  for address, page in @old_pages {
    edit tally = tallies[Int(@status(address))]
    tally.pages += 1
    tally.visits += page.visits
  }

  tallies
}
