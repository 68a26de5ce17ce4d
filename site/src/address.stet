// Addresses on a site, each in one spelling, so that two ways of writing one compare equal.
import ./path {
  are_parts, cut_parts, has_no_dot_segment, is_tidy, parts_are_unique, parts_make_a_tidy_path,
  tidy_path,
}
import ./spelling {
  has_whole_escapes, is_harmless, is_spelled, is_way_to_write, joined_is_spelled,
  pieces_are_spelled, respell, respelled, respelling_hides_the_way, spelled_has_no_controls,
  spelled_stays, unescape_letters,
}

part proofs/address

// `parts` is the path, cut before each slash and each dot, so "/news/fair.html" has the parts
// "/news", "/fair" and ".html". `query` is what follows the question mark. Both are
// percent-encoded, as they are when a browser asks for them.
pub type Address { pub readonly parts: List<Text>, pub readonly query: Text = "" }
  // However an address was made, it's in the one spelling, and has no tracking tag.
  claim are_parts(@parts) and is_clean_query(@query)

pub Address is Shown {
  fn text(self) -> Text { @encoded() }
}

pub Address is FromText {
  // Reads a path or a whole URL. The host, the fragment and any tracking parameters are dropped.
  fn read(written: Str) -> Address? {
    claim if result is some(address) { has_no_dot_segment(address.parts.join("")) }

    // A path is refused only for a control character or a stray percent sign.
    claim if written.trim().starts_with("/") {
      asked = written.trim().cut('#').0
      match result {
        some(address) => address.is_reading_of(respelled(asked))
        none => written.trim().has_controls() or not has_whole_escapes(asked)
      }
    }

    (_, rest) = try cut_host(written)
    if rest.has_controls() { return none }
    Address.of_spelled(try respell(rest.cut('#').0))
  }
}

pub fn Address.of_parts(take parts: List<Text>) -> Address {
  proved require are_parts(parts)

  Address { parts }
}

fn Address.of_spelled(spelled: Str) -> Address {
  proved require is_spelled(spelled)
  claim has_no_dot_segment(result.parts.join(""))
  claim result.is_reading_of(spelled)

  (path, query) = spelled.cut('?')
  proof {
    if query is not none { pieces_are_spelled(spelled, path.size) }
  }

  Address { parts: cut_parts(tidy_path(path)), query: without_tracking(query else "") }
}

// Reads what a visitor asks for. Its tags are dropped unread, since the exported rules pass over
// even one that `read` would refuse, such as "utm_campaign=50%off".
pub fn Address.of_request(written: Str) -> Address? {
  (path, some(query)) = written.trim().cut('#').0.cut('?') else return Address.read(written)

  // A space that came before a tag is escaped, so that `read` doesn't trim it.
  asked = Address.read("{path}?{without_tracking(query).replace(" ", "%20")}")

  // A query that can't be read isn't on either list, so it goes where its path does.
  if asked is none { Address.read("{path}?") } else { asked }
}

// A parameter is a tracking tag if its name has this prefix, or is one of these names.
pub const tracking_prefix = "utm_"
pub const tracking_names: List<Text> = ["fbclid", "gclid", "msclkid", "mc_cid", "mc_eid"]

// The host that a URL names, without its port or "www.". A bare path has none.
pub fn host_of(written: Str) -> Text? {
  (host, _) = try cut_host(written)
  if host.is_empty() { return none }
  host.cut(':').0.lower_ascii().trim_prefix("www.")
}

pub fn Address.path(self) -> Text { @parts.join("") }

pub fn Address.has_query(self) -> Bool { not @query.is_empty() }

pub fn Address.without_query(self) -> Address { Address { parts: @parts } }

pub fn Address.has_final_slash(self) -> Bool { @parts.last() == "/" }

// The same address with its final slash taken off, or with one put on. The home page has no twin,
// and nor has a path whose last name has a dot.
pub fn Address.twin(self) -> Address? {
  claim never panics
  claim (result is not none) == has_a_twin(@parts)
  claim if result is some(other) { are_twins(self, other) }
  claim every other: Address {
    if are_twins(self, other) { result == other }
  }

  stem = if @has_final_slash() { @parts[..@parts.size - 1] } else { @parts[..] }
  if not (try stem.last()).starts_with("/") { return none }
  if @has_final_slash() { return Address { parts: stem, query: @query } }

  // No list is ever this long, but a proof has to know that there's room for the slash.
  if stem.size >= Size.max_items() { return none }
  Address { parts: stem + ["/"], query: @query }
}

pub fn Address.encoded(self) -> Text {
  claim is_spelled(result)
  claim result.cut('?').0 == @parts.join("") and (result.cut('?').1 else "") == @query

  // It can't break out of its place in a server's file, or lead to another host.
  claim is_harmless(result)
  claim result.starts_with("/") and not result.starts_with("//")

  proof encoded_is_spelled(self)
  if @has_query() { "{@path()}?{@query}" } else { @path() }
}

pub fn Address.readable(self) -> Text { unescape_letters(@encoded()) }

// Returns the host, which is empty for a bare path, and all that follows it.
fn cut_host(written: Str) -> (Str, Str)? {
  text = written.trim()
  if text.starts_with("/") { return ("", text) }
  (scheme, after_scheme) = text.cut_text("://")
  is_web = scheme.lower_ascii() is "http" | "https"
  rest = if is_web { try after_scheme } else { text }
  host = rest.cut_in(ascii_set("/?#")).0
  after_host = rest.trim_prefix(host)

  // Without a scheme, only a slash tells the host in "example.com/" from the file "about.html".
  is_host = is_web or (host.has('.') and not host.starts_with(".") and after_host.starts_with("/"))
  if not is_host or host.is_empty() or host.has(' ') { return none }
  (host, after_host)
}

fn without_tracking(query: Str) -> Text {
  claim result == untagged(query)
  claim if is_spelled(query) { is_clean_query(result) }

  proof untagged_is_clean(query)
  parameters = query.split('&').list()
  proof filter_same(parameters, it => not is_tracking(it), it => not is_tag(it))
  prove parameters == query.parts('&')
  prove parameters.filter(it => not is_tag(it)) == query.parts('&').filter(it => not is_tag(it))
  parameters.filter(parameter => not is_tracking(parameter)).join("&")
}

fn is_tracking(parameter: Str) -> Bool {
  claim result == is_tag(parameter)

  name = parameter.cut('=').0
  name.starts_with(tracking_prefix) or tracking_names.has(name)
}

// Twins come in pairs, of which just one has the slash, and their paths are twins too.
pub proof fn twins_are_paired(address: Address) {
  claim if address.twin() is some(twin) {
    twin.twin() == address
      and twin.has_final_slash() != address.has_final_slash()
      and address.without_query().twin() == twin.without_query()
  } else {
    address.without_query().twin() is none
  }
}

// Two addresses that are written alike are equal, so no page can be listed under two.
pub proof fn text_tells_addresses_apart(one: Address, other: Address) {
  claim if one.encoded() == other.encoded() { one == other }

  if one.encoded() == other.encoded() { parts_are_unique(one.parts, other.parts) }
}

// An address that was read comes back the same from a saved project, which holds its text.
pub proof fn reads_back(address: Address, saved: Str) {
  require has_no_dot_segment(address.parts.join(""))
  claim if address.encoded() returns text and text == saved and Address.read(saved) returns loaded {
    loaded == address
  }

  if address.encoded() returns text and text == saved and Address.read(saved) returns loaded {
    spelled_stays(saved)
    spelled_has_no_controls(saved)
    prove saved.trim() == saved
    prove saved.cut('#').0 == saved
    parts_make_a_tidy_path(address.parts)
    clean_query_stays(address.query)
    if loaded is some(other) { parts_are_unique(address.parts, other.parts) }
  }
}

// A path and its query read the same, whichever way a character anywhere in them is written.
pub proof fn spelling_makes_no_difference(
  one: Str,
  other: Str,
  before: [u8],
  after: [u8],
  character: [u8],
  ways: ([u8], [u8]),
) {
  require one.trim().cut('#').0 == before + ways.0 + after
  require other.trim().cut('#').0 == before + ways.1 + after
  require before.starts_with("/") and has_whole_escapes(before)
  require is_way_to_write(ways.0, character) and is_way_to_write(ways.1, character)
  claim if Address.read(one) returns some(first) and Address.read(other) returns some(second) {
    first == second
  }

  respelling_hides_the_way(before, ways.0, after, character)
  respelling_hides_the_way(before, ways.1, after, character)
}

pub spec fn are_twins(one: Address, other: Address) -> Bool {
  one.query == other.query
    and (adds_a_slash(one.parts, other.parts) or adds_a_slash(other.parts, one.parts))
}

// A last name with a dot ends in a part that starts with the dot.
spec fn has_a_twin(parts: [Text]) -> Bool {
  stem_size = if parts.last() == "/" { parts.size - 1 } else { parts.size }
  0 < stem_size < Size.max_items() and parts[stem_size - 1].starts_with("/")
}

spec fn adds_a_slash(bare: [Text], slashed: [Text]) -> Bool {
  bare.size > 0
    and slashed.size == bare.size + 1
    and slashed[..bare.size] == bare
    and slashed[bare.size] == "/"
    and bare[bare.size - 1] != "/"
    and bare[bare.size - 1].starts_with("/")
}

// Only tags are dropped from the query, and a path that needs no tidying stays as it is.
spec fn Address.is_reading_of(self, spelled: [u8]) -> Bool {
  (path, query) = spelled.cut('?')
  @query == untagged(query else "")
    and (if is_tidy(path) and has_no_dot_segment(path) { @parts.join("") == path })
}

pub spec fn is_clean_query(query: [u8]) -> Bool {
  opaque

  is_spelled(query) and every parameter in query.parts('&') { not is_tag(parameter) }
}

// A query's other parameters, in their order.
pub spec fn untagged(query: [u8]) -> [u8] {
  query.parts('&').filter(parameter => not is_tag(parameter)).join("&")
}

spec fn is_tag(parameter: [u8]) -> Bool {
  name = parameter.cut('=').0
  name.starts_with("utm_")
    or name == "fbclid"
    or name == "gclid"
    or name == "msclkid"
    or name == "mc_cid"
    or name == "mc_eid"
}
