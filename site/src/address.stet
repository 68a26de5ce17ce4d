// Addresses on a site, each in one spelling, so that two ways of writing one compare equal.
import ./path { are_parts, cut_parts, tidy_path }
import ./spelling { is_spelled, joined_is_spelled, pieces_are_spelled, respell, unescape_letters }

part proofs/address

// `parts` is the path, cut before each slash and each dot, so "/news/fair.html" has the parts
// "/news", "/fair" and ".html". `query` is what follows the question mark. Both are
// percent-encoded, as they are when a browser asks for them.
pub type Address { pub readonly parts: List<Text>, pub readonly query: Text = "" }
  // However an address was made, it's in the one spelling, and has no tracking tag.
  claim are_parts(@parts) and is_clean_query(@query)

pub Address is Shown {
  fn text(self) -> Text { @encoded() }
}

pub Address is FromText {
  // Reads a path or a whole URL. The host, the fragment and any tracking parameters are dropped.
  fn read(written: Str) -> Address? {
    (_, rest) = try cut_host(written)
    if rest.has_controls() { return none }
    Address.of_spelled(try respell(rest.cut('#').0))
  }
}

pub fn Address.of_parts(take parts: List<Text>) -> Address {
  proved require are_parts(parts)

  Address { parts }
}

fn Address.of_spelled(spelled: Str) -> Address {
  proved require is_spelled(spelled)

  (path, query) = spelled.cut('?')
  proof {
    if query is not none { pieces_are_spelled(spelled, path.size) }
  }

  Address { parts: cut_parts(tidy_path(path)), query: without_tracking(query else "") }
}

// Reads what a visitor asks for. Its tags are dropped unread, since the exported rules pass over
// even one that `read` would refuse, such as "utm_campaign=50%off".
pub fn Address.of_request(written: Str) -> Address? {
  (path, some(query)) = written.trim().cut('#').0.cut('?') else return Address.read(written)

  // A space that came before a tag is escaped, so that `read` doesn't trim it.
  Address.read("{path}?{without_tracking(query).replace(" ", "%20")}")
}

// A parameter is a tracking tag if its name has this prefix, or is one of these names.
pub const tracking_prefix = "utm_"
pub const tracking_names: List<Text> = ["fbclid", "gclid", "msclkid", "mc_cid", "mc_eid"]

// The host that a URL names, without its port or "www.". A bare path has none.
pub fn host_of(written: Str) -> Text? {
  (host, _) = try cut_host(written)
  if host.is_empty() { return none }
  host.cut(':').0.lower_ascii().trim_prefix("www.")
}

pub fn Address.path(self) -> Text { @parts.join("") }

pub fn Address.has_query(self) -> Bool { not @query.is_empty() }

pub fn Address.without_query(self) -> Address { Address { parts: @parts } }

pub fn Address.encoded(self) -> Text {
  if @has_query() { "{@path()}?{@query}" } else { @path() }
}

pub fn Address.readable(self) -> Text { unescape_letters(@encoded()) }

// Returns the host, which is empty for a bare path, and all that follows it.
fn cut_host(written: Str) -> (Str, Str)? {
  text = written.trim()
  if text.starts_with("/") { return ("", text) }
  (scheme, after_scheme) = text.cut_text("://")
  is_web = scheme.lower_ascii() is "http" | "https"
  rest = if is_web { try after_scheme } else { text }
  host = rest.cut_in(ascii_set("/?#")).0
  after_host = rest.trim_prefix(host)

  // Without a scheme, only a slash tells the host in "example.com/" from the file "about.html".
  is_host = is_web or (host.has('.') and not host.starts_with(".") and after_host.starts_with("/"))
  if not is_host or host.is_empty() or host.has(' ') { return none }
  (host, after_host)
}

fn without_tracking(query: Str) -> Text {
  claim result == untagged(query)
  claim if is_spelled(query) { is_clean_query(result) }

  proof untagged_is_clean(query)
  parameters = query.split('&').list()
  proof filter_same(parameters, it => not is_tracking(it), it => not is_tag(it))
  prove parameters == query.parts('&')
  prove parameters.filter(it => not is_tag(it)) == query.parts('&').filter(it => not is_tag(it))
  parameters.filter(parameter => not is_tracking(parameter)).join("&")
}

fn is_tracking(parameter: Str) -> Bool {
  claim result == is_tag(parameter)

  name = parameter.cut('=').0
  name.starts_with(tracking_prefix) or tracking_names.has(name)
}

pub spec fn is_clean_query(query: [u8]) -> Bool {
  opaque

  is_spelled(query) and every parameter in query.parts('&') { not is_tag(parameter) }
}

// A query's other parameters, in their order.
pub spec fn untagged(query: [u8]) -> [u8] {
  query.parts('&').filter(parameter => not is_tag(parameter)).join("&")
}

spec fn is_tag(parameter: [u8]) -> Bool {
  name = parameter.cut('=').0
  name.starts_with("utm_")
    or name == "fbclid"
    or name == "gclid"
    or name == "msclkid"
    or name == "mc_cid"
    or name == "mc_eid"
}
