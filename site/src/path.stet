// The path of an address: how it's tidied, and how it's cut into parts.
import ./spelling { is_spelled, pieces_are_spelled }

part proofs/path

// Takes out doubled slashes, and resolves "." and "..".
pub fn tidy_path(path: Str) -> Text {
  proved require is_spelled(path) and not path.has('?')
  claim is_tidy(result)
  claim has_no_dot_segment(result)
  claim if is_tidy(path) and has_no_dot_segment(path) { result == path }

  var tidy = "/", rest = path.trim_prefix("/")
  proof starts_well(path)
  while rest.cut('/') is (segment, some(after)) {
    invariant is_folder(tidy) and is_spelled(rest) and not rest.has('?')
    invariant if is_tidy(path) and has_no_dot_segment(path) { tidy + rest == path }

    proof pieces_are_spelled(rest, segment.size)
    proof segment_is_kept(path, tidy, rest)
    tidy = entered(tidy, segment)
    proof folder_is_closed(tidy)
    if not tidy.ends_with("/") { tidy.push('/') }
    rest = after
  }

  entered(tidy, rest)
}

// Where one segment leads from a folder.
fn entered(take folder: Text, segment: Str) -> Text {
  proved require is_folder(folder)
  proved require is_spelled(segment) and not segment.has('?') and not segment.has('/')
  claim is_tidy(result) and has_no_dot_segment(result)
  claim if not is_dot_segment(segment) { result == folder + segment }

  match segment {
    "." | "%2E" => folder
    ".." | ".%2E" | "%2E." | "%2E%2E" => {
      end = 1 + (folder.bytes[..folder.size - 1].find_last('/') else 0)
      proof parent_is_folder(folder, end)
      folder[..end]
    }
    else => {
      proof segment_is_added(folder, segment)
      folder + segment
    }
  }
}

// Cuts a path before each slash and each dot.
pub fn cut_parts(path: Str) -> List<Text> {
  proved require is_tidy(path)
  claim are_parts(result) and result.join("") == path

  var parts = List<Text>(), start = 0
  for at in 1..path.size {
    invariant parts.join("") == path[..start] and can_go_on(parts, path[start])

    if path[at] is '/' | '.' {
      proof part_is_cut(path, start, at)
      parts.push(path[start..at])
      start = at
    }
  }

  proof part_is_cut(path, start, path.size)
  parts.push(path[start..])
  parts
}

pub spec fn is_tidy(path: [u8]) -> Bool {
  is_spelled(path)
    and path.size > 0
    and path[0] == '/'
    and not path.has('?')
    and every at in 1..path.size { path[at - 1] != '/' or path[at] != '/' }
}

pub spec fn has_no_dot_segment(path: [u8]) -> Bool {
  every segment in path.parts('/') { not is_dot_segment(segment) }
}

spec fn is_dot_segment(segment: [u8]) -> Bool {
  segment == "."
    or segment == "%2E"
    or segment == ".."
    or segment == ".%2E"
    or segment == "%2E."
    or segment == "%2E%2E"
}

spec fn is_folder(path: [u8]) -> Bool {
  is_tidy(path) and has_no_dot_segment(path) and path[path.size - 1] == '/'
}

pub spec fn is_part(part: [u8]) -> Bool {
  opaque

  is_spelled(part)
    and part.size > 0
    and part[0] is '/' | '.'
    and every at in 1..part.size { part[at] is not '/' | '.' | '?' }
}

// Whether these are the parts of a tidy path, which begins with a slash and never has two in a row.
pub spec fn are_parts(parts: [Text]) -> Bool {
  opaque

  parts.size > 0
    and parts[0].starts_with("/")
    and (every part in parts { is_part(part) })
    and every at in 1..parts.size { parts[at - 1] != "/" or not parts[at].starts_with("/") }
}
