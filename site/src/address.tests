import json
import unicode
import url

fn tidied(written: Str) -> Text? { Address.read(written)?.encoded() }

test "a path is cut before each slash and dot" {
  expect Address.read("/news/fair.html")?.parts == ["/news", "/fair", ".html"]
  expect Address.read("/news/")?.parts == ["/news", "/"]
  expect Address.read("/?p=12") == Address { parts: ["/"], query: "p=12" }
}

test "the host, the fragment and tracking parameters are dropped" {
  expect tidied(" HTTPS://www.example.com:8080/About#team ") == "/About"
  expect tidied("https://example.com") == "/"
  expect tidied("example.com/a") == "/a"
  expect tidied("/a?utm_source=mail&id=3&fbclid=x") == "/a?id=3"
  expect tidied("/a?utm_source=mail") == "/a"
  expect tidied("/go?to=https://example.com/a") == "/go?to=https://example.com/a"
  expect host_of("https://WWW.Example.com:8080/a") == "example.com"
  expect host_of("/a") is none
}

test "spellings of one address come out the same" {
  expect tidied("/café") == "/caf%C3%A9" and tidied("/caf%c3%a9") == "/caf%C3%A9"
  expect tidied("/%7Eann/my page") == "/~ann/my%20page"
  expect tidied("/a//b/../c") == "/a/c"
  expect tidied("/a%2Fb?x=1%262") == "/a%2Fb?x=1%262"
}

test "a request reads as the same address does in a list" {
  written = each(
    " https://example.com?a=1&gclid ",
    "/a#b?c",
    "/a?gclid=1#b&c",
    "/a?b= &gclid",
    "/5%",
    "a?b",
  )
  expect Address.of_request(written) == Address.read(written)
}

test "a person sees letters in place of their escapes" {
  expect Address.read("/caf%C3%A9%2F")?.readable() == "/café%2F"
  expect Address.read("/caf%E9")?.readable() == "/caf%E9"
}

test "what isn't an address is refused" {
  written =
    each("", "About us", "about.html", "../a", "ftp://a.com/b", "https://", "/100%", "/a\nb")
  expect Address.read(written) is none
}

test "an address reads back as itself, and is safe in a configuration file" (written: Text) {
  address = Address.read("/{written}") else return
  expect Address.read(address.encoded()) == address
  expect address.encoded().bytes.all(byte => 0x20 < byte < 0x7f and not `"'$\{}#`.has(byte))
  expect not address.encoded().starts_with("//")
}

// Scraps of an address as they may be pasted, each beside the spelling that it should get.
table Scrap     | pasted: Str | spelled: Str {
  slash         | "/"         | "/"
  folder        | "/a"        | "/a"
  dot           | "."         | "."
  up            | "/.."       | "/.."
  escaped_dot   | "%2e"       | "%2E"
  escaped_slash | "%2f"       | "%2F"
  question      | "?"         | "?"
  ampersand     | "&"         | "&"
  equals        | "="         | "="
  tag           | "gclid"     | "gclid"
  prefix        | "utm_"      | "utm_"
  tilde         | "%7e"       | "~"
  accent        | "é"         | "%C3%A9"
  hostile       | `" $\`      | "%22%20%24%5C"
}

// A plain model of all that reading does, apart from spelling.
fn model_reading(spelled: Str) -> Text {
  (path, query) = spelled.cut('?')
  var tidy = Text(path)
  while tidy.contains("//") { tidy = tidy.replace("//", "/") }
  parameters = (query else "").split('&').list()
  kept = parameters
    .filter(it => not (it == "gclid" or it.starts_with("gclid=") or it.starts_with("utm_")))
    .join("&")
  url.remove_dot_segments(tidy) + if kept.is_empty() { "" } else { "?{kept}" }
}

fn expect_read_as_modeled(scraps: [Scrap]) {
  pasted = "/" + scraps.map(it => it.pasted).join("")
  address = Address.read(pasted) else panic("{pasted} was refused")
  expect address.encoded() == model_reading("/" + scraps.map(it => it.spelled).join(""))
  expect Address.read("https://example.com{pasted}#top") == address
  expect Address.of_request(pasted) == address
  expect json.decode<Address>(json.encode(address)) == address
}

test "any mix of dots, slashes, escapes and tags reads as the model says" (scraps: List<Scrap>) {
  expect_read_as_modeled(scraps)
}

test "so does every short path of dots and slashes" {
  scraps: List<Scrap> = [:slash, :folder, :dot, :up, :escaped_dot]
  for length in 0..=5 {
    for number in 0..scraps.size.pow(length) {
      expect_read_as_modeled(
        List.filled_by(length, at => scraps[number / scraps.size.pow(at) % scraps.size])
      )
    }
  }
}

test "an address with a zero-width space doesn't look like the one without" {
  expect Address.read("/about%E2%80%8B")?.readable() == "/about%E2%80%8B"
}

test "a person sees each character of an address, as itself if it shows and else as an escape" {
  for code in 0x80..0x3200 {
    char = Char.of(code) else panic("that isn't a character")
    escaped = "{char}".bytes.map(byte => "%{byte.hex(2)}").join("").upper_ascii()
    shows = unicode.category(char).label[0] is 'L' | 'M' | 'N' | 'P' | 'S'
      and not unicode.is_default_ignorable(char)
    expect Address.read("/é{escaped}")?.readable() == if shows { "/é{char}" } else { "/é{escaped}" }
  }
}

fn twin_of(written: Str) -> Text? { (try Address.read(written)).twin()?.readable() }

test twin_of {
  "/about"        => "/about/"
  "/about//"      => "/about"
  "/shop/?cat=2/" => "/shop?cat=2/"
  "/v1.2/café"    => "/v1.2/café/"
  "/a%2Eb?x.y"    => "/a%2Eb/?x.y"
  "/"             => none
  "/?p=7"         => none
  "/team.html"    => none
  "/team.html/"   => none
  "/a/.feed"      => none
  "/.well-known/" => none
}
