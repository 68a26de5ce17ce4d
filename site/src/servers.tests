// Plain models of how Apache and nginx read an exported file. They share no code with the writers.

// Returns where nginx would send a request.
pub fn ask_nginx(file: Str, request: Str) -> Text? {
  for line in file.lines() {
    [_, key, _, value, ";"] = line.split('"').list() else continue
    captured = search(key.trim_prefix("~"), request) else continue
    return if value.is_empty() { none } else { fill(value, '$', captured) }
  }

  none
}

// Returns where Apache would send a request, or none if no rule does anything to it.
pub fn ask_apache(file: Str, request: Str) -> Text? {
  var captured: List<Text>? = some([]), to_skip = 0
  for line in file.lines() {
    match line.words().map(word => word.trim_chars("\"")) {
      ["RewriteCond", `%{THE_REQUEST}`, wanted] =>
        captured = search(wanted, "GET {request} HTTP/1.1")
      ["RewriteRule", "^", to, flags] => {
        found = replace(edit captured, some([]))
        if to_skip > 0 {
          to_skip -= 1
        } else if found is some(groups) {
          if to != "-" { return fill(to, '%', groups) }
          to_skip = flags.trim_chars(ascii_set("[S=]")).to_int() else panic("that isn't a skip")
        }
      }
      else => {}
    }
  }

  none
}

fn fill(template: Str, sign: u8, captured: [Text]) -> Text {
  var filled = "", at = 0
  while at < template.size {
    is_pair = template[at] == sign or template[at] == '\\'
    last = template[if is_pair { at + 1 } else { at }]
    filled.add(if template[at] == sign { captured[last - '1'] } else { "{Char(last)}" })
    at += if is_pair { 2 } else { 1 }
  }

  filled
}

// One way in which an expression has matched, up to the byte before `at`.
type Way { at: Int = 0, captured: List<Text> = [] }

// Matches an anchored expression against the start of a text, and returns the captured groups.
fn search(wanted: Str, text: Str) -> List<Text>? {
  anchored = wanted.strip_prefix("^") else panic("the expression isn't anchored")
  consume(anchored, text, Way {}, false).first()?.captured
}

// Every way to go on from `start`, in the order that a server would try them.
fn consume(wanted: [u8], text: [u8], start: Way, ignores_case: Bool) -> List<Way> {
  var rest = wanted, earlier_choices = List<Way>(), ways: List<Way> = [start]
  while not rest.is_empty() {
    atom = rest[..atom_size(rest)]
    rest = rest[atom.size..]
    if atom is ['|'] {
      earlier_choices.append(replace(edit ways, [start]))
      continue
    }

    repeats = rest is ['*' | '+', ..]
    is_optional = rest is ['*' | '?', ..]
    if repeats or is_optional { rest = rest[1..] }
    ways = ways.flat_map(way => {
      var onward = consume_atom(atom, text, way, ignores_case), last = copy onward
      while repeats and not last.is_empty() {
        last = last.flat_map(it => {
          consume_atom(atom, text, it, ignores_case).filter(next => next.at > it.at)
        })

        onward = last + onward
      }

      if is_optional { onward.push(way) }
      onward
    })
  }

  earlier_choices + ways
}

fn consume_atom(atom: [u8], text: [u8], start: Way, ignores_case: Bool) -> List<Way> {
  if atom[0] == '(' {
    return consume_group(atom[1..atom.size - 1], text, start, ignores_case)
  }

  if atom[0] == '$' {
    return if start.at == text.size { [start] } else { [] }
  }

  byte = text.get(start.at) else return []
  if fits(atom, byte, ignores_case) { [Way { ..start, at: start.at + 1 }] } else { [] }
}

fn consume_group(group: [u8], text: [u8], start: Way, ignores_case: Bool) -> List<Way> {
  match group {
    ['?', ':', ..] => consume(group[2..], text, start, ignores_case)
    ['?', 'i', ':', ..] => consume(group[3..], text, start, true)
    ['?', '!', ..] => if consume(group[2..], text, start, ignores_case).is_empty() {
      [start]
    } else {
      []
    }
    else => consume(group, text, start, ignores_case).map(way => {
      Way { ..way, captured: way.captured + [text[start.at..way.at].utf8_lossy()] }
    })
  }
}

fn atom_size(wanted: [u8]) -> Int {
  match wanted[0] {
    '(' => {
      var size = 1
      while wanted[size] != ')' { size += atom_size(wanted[size..]) }
      size + 1
    }
    '[' => (wanted.find(']') else panic("a class isn't closed")) + 1
    '\\' => if wanted[1] == 'x' { 4 } else { 2 }
    else => 1
  }
}

fn fits(atom: [u8], byte: u8, ignores_case: Bool) -> Bool {
  match atom {
    ['.'] => true
    ['\\', 'd'] => byte.is_digit()
    ['\\', 's'] => byte.is_space()
    ['\\', 'S'] => not byte.is_space()
    ['\\', 'w'] => byte is 'a'..='z' | 'A'..='Z' | '0'..='9' | '_'
    ['\\', 'x', ..] => atom[2..].utf8_lossy().parse_digits(16) == Int(byte)
    ['\\', escaped] => byte == escaped
    ['[', '^', ..] => not is_in_class(atom[2..atom.size - 1], byte, ignores_case)
    ['[', ..] => is_in_class(atom[1..atom.size - 1], byte, ignores_case)
    ['*' | '?' | '+' | ')' | '^' | '{'] => panic("an operator wasn't escaped")
    else => atom[0] == byte or (ignores_case and atom.equals_no_case_ascii([byte]))
  }
}

fn is_in_class(members: [u8], byte: u8, ignores_case: Bool) -> Bool {
  match members {
    [] => false
    ['\\', ..] => {
      size = atom_size(members)
      fits(members[..size], byte, false) or is_in_class(members[size..], byte, ignores_case)
    }
    [_, '-', _, ..] => panic("ranges aren't modeled")
    [first, ..] => first == byte
      or (ignores_case and members[..1].equals_no_case_ascii([byte]))
      or is_in_class(members[1..], byte, ignores_case)
  }
}

// Each answer is the one that Perl gives.
test "expressions nest, repeat, look ahead and backtrack" {
  expect search(`^((?:a(?:=[^&]*)?&)*)b$`, "a&a=1&a=&b")?.join(" ") == "a&a=1&a=&"
  expect search(`^([^&]*)\s(\w+)`, "a b cd")?.join("|") == "a b|cd"
  expect search(`^(a|ab)(?i:C)`, "abc")?.join(" ") == "ab"
  expect search(`^(?!\w*1)([\w-]+)`, "a-1")?.join(" ") == "a-1"
  expect search(`^(?!\w*1)([\w-]+)`, "a1") is none
  expect search(`^(?i:%2[1A])`, "%2a") is not none and search(`^%2[1A]`, "%2a") is none
  expect search(`^a?$`, "aa") is none
  expect search(`^(?:)*a`, "a") is not none
}
