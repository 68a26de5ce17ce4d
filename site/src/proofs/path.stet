part of path

// Whether a part that begins with this byte can come after these.
spec fn can_go_on(parts: [Text], next: u8) -> Bool {
  last = parts.last() else return next == '/'
  are_parts(parts) and (last != "/" or next != '/')
}

proof fn starts_well(path: [u8]) {
  require is_spelled(path)
  claim is_folder("/")
  claim if path.starts_with("/") { is_spelled(path[1..]) }
}

// In a path that's tidy already, the next segment isn't one that tidying drops.
proof fn segment_is_kept(path: [u8], folder: [u8], rest: [u8]) {
  require is_folder(folder)
  claim if is_tidy(path) and has_no_dot_segment(path) and folder + rest == path {
    not is_dot_segment(rest.cut('/').0) and not rest.starts_with("/")
  }
}

proof fn folder_is_closed(path: [u8]) {
  require is_tidy(path) and has_no_dot_segment(path)
  claim if path.ends_with("/") { is_folder(path) } else { is_folder(path + ['/']) }
}

proof fn parent_is_folder(folder: [u8], end: Int) {
  require is_folder(folder) and 0 < end <= folder.size and folder[end - 1] == '/'
  claim is_folder(folder[..end])

  (before, after) = (folder[..end - 1], folder[end..])
  prove folder == before + ['/'] + after and folder[..end] == before + ['/']
}

proof fn segment_is_added(folder: [u8], segment: [u8]) {
  require is_folder(folder) and is_spelled(segment) and not is_dot_segment(segment)
  require not segment.has('?') and not segment.has('/')
  claim is_tidy(folder + segment) and has_no_dot_segment(folder + segment)

  before = folder[..folder.size - 1]
  prove folder == before + ['/']
}

proof fn part_is_cut(path: [u8], start: Int, end: Int) {
  require is_tidy(path) and 0 <= start < end <= path.size
  require path[start] is '/' | '.' and (end == path.size or path[end] is '/' | '.')
  require every at in start + 1..end { path[at] is not '/' | '.' }
  claim is_part(path[start..end])
}

pub proof fn parts_make_a_tidy_path(parts: [Text]) {
  require are_parts(parts)
  claim is_tidy(parts.join(""))
  claim parts.join("").ends_with("/") == (parts.last() == "/")

  (earlier, last) = (parts[..parts.size - 1], parts[parts.size - 1])
  last_part_comes_off(parts)
  if parts.size > 1 { parts_make_a_tidy_path(earlier) }
}

// A path can be cut in only one way, since its last part begins at its last slash or dot.
pub proof fn parts_are_unique(one: [Text], other: [Text]) {
  require are_parts(one) and are_parts(other) and one.join("") == other.join("")
  claim one == other

  (one_start, other_start) = (one[..one.size - 1], other[..other.size - 1])
  last_part_is_unique(
    one_start.join(""),
    one[one.size - 1],
    other_start.join(""),
    other[other.size - 1],
  )
  if one.size > 1 { parts_make_a_tidy_path(one_start) }
  if one.size > 1 and other.size > 1 { parts_are_unique(one_start, other_start) }
}

proof fn last_part_comes_off(parts: [Text]) {
  require are_parts(parts)
  claim parts.size > 0

  spec (earlier, last) = (parts[..parts.size - 1], parts[parts.size - 1])
  claim is_part(last) and (earlier.size == 0 or are_parts(earlier))
  claim parts.join("") == earlier.join("") + last
}

proof fn last_part_is_unique(start: [u8], last: [u8], other_start: [u8], other_last: [u8]) {
  require is_part(last) and is_part(other_last) and start + last == other_start + other_last
  claim start == other_start and last == other_last
}
