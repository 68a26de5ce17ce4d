// Addresses on a site, each in one spelling, so that two ways of writing one compare equal.
import url
import ./spelling { respell, unescape_letters }

// `parts` is the path, cut before each slash and each dot, so "/news/fair.html" has the parts
// "/news", "/fair" and ".html". `query` is what follows the question mark. Both are
// percent-encoded, as they are when a browser asks for them.
pub data Address { parts: List<Text>, query: Text = "" }

pub Address is Shown {
  fn text(self) -> Text { @encoded() }
}

pub Address is FromText {
  // Reads a path or a whole URL. The host, the fragment and any tracking parameters are dropped.
  fn read(written: Str) -> Address? {
    (_, rest) = try cut_host(written)
    if rest.has_controls() { return none }
    spelled = try respell(rest.cut('#').0)
    (path, query) = spelled.cut('?')
    Address { parts: cut_parts(tidy_path(path)), query: without_tracking(query else "") }
  }
}

// Reads what a visitor asks for. Its tags are dropped unread, since the exported rules pass over
// even one that `read` would refuse, such as "utm_campaign=50%off".
pub fn Address.of_request(written: Str) -> Address? {
  (path, some(query)) = written.trim().cut('#').0.cut('?') else return Address.read(written)

  // A space that came before a tag is escaped, so that `read` doesn't trim it.
  Address.read("{path}?{without_tracking(query).replace(" ", "%20")}")
}

// A parameter is a tracking tag if its name has this prefix, or is one of these names.
pub const tracking_prefix = "utm_"
pub const tracking_names: List<Text> = ["fbclid", "gclid", "msclkid", "mc_cid", "mc_eid"]

// The host that a URL names, without its port or "www.". A bare path has none.
pub fn host_of(written: Str) -> Text? {
  (host, _) = try cut_host(written)
  if host.is_empty() { return none }
  host.cut(':').0.lower_ascii().trim_prefix("www.")
}

pub fn Address.path(self) -> Text { @parts.join("") }

pub fn Address.has_query(self) -> Bool { not @query.is_empty() }

pub fn Address.without_query(self) -> Address { Address { parts: @parts } }

pub fn Address.encoded(self) -> Text {
  if @has_query() { "{@path()}?{@query}" } else { @path() }
}

pub fn Address.readable(self) -> Text { unescape_letters(@encoded()) }

// Returns the host, which is empty for a bare path, and all that follows it.
fn cut_host(written: Str) -> (Str, Str)? {
  text = written.trim()
  if text.starts_with("/") { return ("", text) }
  (scheme, after_scheme) = text.cut_text("://")
  is_web = scheme.lower_ascii() is "http" | "https"
  rest = if is_web { try after_scheme } else { text }
  host = rest.cut_in(ascii_set("/?#")).0
  after_host = rest.trim_prefix(host)

  // Without a scheme, only a slash tells the host in "example.com/" from the file "about.html".
  is_host = is_web or (host.has('.') and not host.starts_with(".") and after_host.starts_with("/"))
  if not is_host or host.is_empty() or host.has(' ') { return none }
  (host, after_host)
}

fn tidy_path(path: Str) -> Text {
  var tidy = "/{path}"
  while tidy.contains("//") { tidy = tidy.replace("//", "/") }
  url.remove_dot_segments(tidy)
}

fn cut_parts(path: Str) -> List<Text> {
  var parts = List<Text>()
  for segment in path.trim_prefix("/").split('/') {
    for index, word in segment.split('.').list() {
      parts.push(if index == 0 { "/{word}" } else { ".{word}" })
    }
  }

  parts
}

fn without_tracking(query: Str) -> Text {
  query.split('&').list().filter(parameter => not is_tracking(parameter.cut('=').0)).join("&")
}

fn is_tracking(name: Str) -> Bool {
  name.starts_with(tracking_prefix) or tracking_names.has(name)
}
