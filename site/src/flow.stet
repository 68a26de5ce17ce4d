// A map of where the old site's pages go, as ribbons between two columns of bands.
//
// A band isn't a `Section`. It goes by an address's first part, which ends at a dot as well as at a
// slash. So the band /v2 has /v2.1/a, and the band /tag has /tag.html.
import ./address { Address }
import ./plan { Pages, Plan, Status }
import ./spelling { unescape_letters }

// `amount` is in visits, or in pages if the list has no visits. The rest is in the drawing's units.
pub data Band { key name: Text, amount: Int, top: F64, height: F64 }

pub data Ribbon { route: Route, amount: Int, from_top: F64, to_top: F64, height: F64 }
pub data Route { from: Text, to: Text, status: Status }
pub data FlowMap { left: List<Band>, right: List<Band>, ribbons: List<Ribbon>, height: F64 }

// Each side names this many of its largest bands, and merges the rest.
const max_named_bands = 9

// The height of all the ribbons together, and the gap between two bands, which fits a label.
const full_height = 320.0
const gap = 22.0

pub fn flow_map(plan: Plan) -> FlowMap {
  amounts = merge_small_bands(route_amounts(plan))
  scale = full_height / F64(max(1, amounts.values().sum()))
  left = stack(totals(amounts, route => route.from), scale)
  right = stack(totals(amounts, route => route.to), scale)

  // In this order, the ribbons that share a band don't cross.
  routes = amounts.keys().sorted_by(it => (position_of(it.from, left), position_of(it.to, right)))
  var left_tops = left.map(band => band.top), right_tops = right.map(band => band.top)
  var ribbons = List<Ribbon>()
  for route in routes {
    (from, to) = (position_of(route.from, left), position_of(route.to, right))
    amount = amounts[route]
    height = F64(amount) * scale
    ribbons.push(Ribbon {
      route,
      amount,
      from_top: left_tops[from],
      to_top: right_tops[to],
      height,
    })

    left_tops[from] += height
    right_tops[to] += height
  }

  FlowMap { left, right, ribbons, height: full_height + gap * F64(max(left.size, right.size)) }
}

fn route_amounts(plan: Plan) -> Map<Route, Int> {
  (old_folders, new_folders) = (top_folders(plan.old_pages), top_folders(plan.new_pages))
  has_visits = plan.has_visits()
  var amounts = Map<Route, Int>()
  for from, page in plan.old_pages {
    status = plan.status(from)
    to = if status.reaches_a_page {
      band_name(plan.partner(from) else from, new_folders)
    } else {
      Text(status.label)
    }

    route = Route { from: band_name(from, old_folders), to, status }
    amounts.get_or_insert(route, 0) += if has_visits { page.visits } else { 1 }
  }

  amounts
}

// The first parts that some page goes on from with a slash and a name.
fn top_folders(pages: Pages) -> Set<Text> {
  var folders = Set<Text>()
  for listed, _ in pages {
    if listed.parts is [first, second, ..] and second[0] == '/' and second.size > 1 {
      folders.add(first)
    }
  }

  folders
}

// A folder's own page, such as /plants, is counted with the pages inside it. A page in no such
// folder, such as /about or /v1.0/a, is at the top level.
fn band_name(listed: Address, folders: Set<Text>) -> Text {
  if folders.has(listed.parts[0]) { unescape_letters(listed.parts[0]) } else { "Top level" }
}

fn merge_small_bands(amounts: Map<Route, Int>) -> Map<Route, Int> {
  left = totals(amounts, route => route.from).first_items(max_named_bands).map(total => total.0)
  right = totals(amounts, route => route.to).first_items(max_named_bands).map(total => total.0)
  var merged = Map<Route, Int>()
  for route, amount in amounts {
    var shown = copy route
    if not left.has(route.from) { shown.from = "Others" }
    if not right.has(route.to) and route.status.reaches_a_page { shown.to = "Others" }
    merged.get_or_insert(shown, 0) += amount
  }

  merged
}

// The amount for each name on one side, with the largest first.
fn totals(amounts: Map<Route, Int>, side: fn(Route) -> Text) -> List<(Text, Int)> {
  var sums = Map<Text, Int>()
  for route, amount in amounts { sums.get_or_insert(side(route), 0) += amount }
  sums.into_list().sorted_by(total => -total.1)
}

fn stack(sums: [(Text, Int)], scale: F64) -> List<Band> {
  var bands = List<Band>(), top = gap / 2.0
  for (name, amount) in sums {
    height = F64(amount) * scale
    bands.push(Band { name, amount, top, height })
    top += height + gap
  }

  bands
}

fn position_of(name: Str, bands: [Band]) -> Int {
  bands.find_where(band => band.name == name) else panic("every name has a band")
}
