// Plain models of how Apache and nginx read an exported file. They share no code with the writers.

// Returns where nginx would send a request.
pub fn ask_nginx(file: Str, request: Str) -> Text? {
  for line in file.lines() {
    [_, key, _, value, ";"] = line.split('"').list() else continue
    captured = search(key.trim_prefix("~"), request) else continue
    return if value.is_empty() { none } else { fill(value, '$', captured) }
  }

  none
}

// Returns where Apache would send a request, or none if no rule does anything to it.
pub fn ask_apache(file: Str, request: Str) -> Text? {
  var captured: List<Text>? = some([]), to_skip = 0
  for line in file.lines() {
    match line.words().map(word => word.trim_chars("\"")) {
      ["RewriteCond", `%{THE_REQUEST}`, wanted] =>
        captured = search(wanted, "GET {request} HTTP/1.1")
      ["RewriteRule", "^", to, flags] => {
        found = replace(edit captured, some([]))
        if to_skip > 0 {
          to_skip -= 1
        } else if found is some(groups) {
          if to != "-" { return fill(to, '%', groups) }
          to_skip = flags.trim_chars(ascii_set("[S=]")).to_int() else panic("that isn't a skip")
        }
      }
      else => {}
    }
  }

  none
}

fn fill(template: Str, sign: u8, captured: [Text]) -> Text {
  var filled = "", at = 0
  while at < template.size {
    is_pair = template[at] == sign or template[at] == '\\'
    last = template[if is_pair { at + 1 } else { at }]
    filled.add(if template[at] == sign { captured[last - '1'] } else { "{Char(last)}" })
    at += if is_pair { 2 } else { 1 }
  }

  filled
}

// Matches an anchored expression against the start of a text, and returns the captured groups.
fn search(wanted: Str, text: Str) -> List<Text>? {
  anchored = wanted.strip_prefix("^") else panic("the expression isn't anchored")
  var captured = List<Text>()
  _ = try consume(anchored, text, false, edit captured)
  captured
}

// Returns how many bytes match. It never backtracks, and groups don't nest.
fn consume(wanted: [u8], text: [u8], ignores_case: Bool, edit captured: List<Text>) -> Int? {
  var rest = wanted, at = 0
  while not rest.is_empty() {
    atom = rest[..atom_size(rest)]
    repeats = rest.get(atom.size) == '+'
    rest = rest[atom.size + (if repeats { 1 } else { 0 })..]
    if atom[0] == '(' {
      at += try consume_group(atom[1..atom.size - 1], text[at..], edit captured)
    } else if atom[0] == '$' {
      if at < text.size { return none }
    } else {
      if not fits(atom, try text.get(at), ignores_case) { return none }
      at += 1
      while repeats and at < text.size and fits(atom, text[at], ignores_case) { at += 1 }
    }
  }

  at
}

fn consume_group(group: [u8], text: [u8], edit captured: List<Text>) -> Int? {
  if group[0] != '?' {
    size = try consume(group, text, false, edit captured)
    captured.push(text[..size].utf8_lossy())
    return size
  }

  (flags, choices) = group.cut(':')
  for choice in (try choices).split('|') {
    if consume(choice, text, flags.has('i'), edit captured) is some(size) { return size }
  }

  none
}

fn atom_size(wanted: [u8]) -> Int {
  match wanted[0] {
    '(' => (wanted.find(')') else panic("a group isn't closed")) + 1
    '[' => (wanted.find(']') else panic("a class isn't closed")) + 1
    '\\' => if wanted[1] == 'x' { 4 } else { 2 }
    '*' | '?' | '+' | ')' | '|' | '^' | '{' => panic("an operator wasn't escaped")
    else => 1
  }
}

fn fits(atom: [u8], byte: u8, ignores_case: Bool) -> Bool {
  match atom {
    ['.'] => true
    ['\\', 'd'] => byte.is_digit()
    ['\\', 's'] => byte.is_space()
    ['\\', 'S'] => not byte.is_space()
    ['\\', 'x', ..] => atom[2..].utf8_lossy().parse_digits(16) == Int(byte)
    ['\\', escaped] => byte == escaped
    ['[', '\\', 'w', ..] =>
      byte is 'a'..='z' | 'A'..='Z' | '0'..='9' | '_' or atom[3..atom.size - 1].has(byte)
    else => atom[0] == byte or (ignores_case and atom.equals_no_case_ascii([byte]))
  }
}
