part of path

// Whether a part that begins with this byte can come after these.
spec fn can_go_on(parts: [Text], next: u8) -> Bool {
  last = parts.last() else return next == '/'
  are_parts(parts) and (last != "/" or next != '/')
}

proof fn starts_well(path: [u8]) {
  require is_spelled(path)
  claim is_folder("/")
  claim if path.starts_with("/") { is_spelled(path[1..]) }

  parts_join([], '/', [])
  if path.starts_with("/") { pieces_are_spelled(path, 0) }
}

// In a path that's tidy already, the next segment isn't one that tidying drops.
proof fn segment_is_kept(path: [u8], folder: [u8], rest: [u8]) {
  require is_folder(folder)
  claim if is_tidy(path) and has_no_dot_segment(path) and folder + rest == path {
    not is_dot_segment(rest.cut('/').0) and not rest.starts_with("/")
  }

  if is_tidy(path) and has_no_dot_segment(path) and folder + rest == path {
    prove path == folder[..folder.size - 1] + ['/'] + rest
    dot_segments_of_both(folder[..folder.size - 1], rest)
    prove rest.parts('/')[0] == rest.cut('/').0
    prove path[folder.size - 1] == '/' and (rest.size == 0 or path[folder.size] == rest[0])
  }
}

proof fn folder_is_closed(path: [u8]) {
  require is_tidy(path) and has_no_dot_segment(path)
  claim if path.ends_with("/") { is_folder(path) } else { is_folder(path + ['/']) }

  joined_is_spelled(path, ['/'])
  dot_segments_of_both(path, [])
}

proof fn parent_is_folder(folder: [u8], end: Int) {
  require is_folder(folder) and 0 < end <= folder.size and folder[end - 1] == '/'
  claim is_folder(folder[..end])

  (before, after) = (folder[..end - 1], folder[end..])
  prove folder == before + ['/'] + after and folder[..end] == before + ['/']
  pieces_are_spelled(folder, end - 1)
  joined_is_spelled(before, ['/'])
  dot_segments_of_both(before, after)
  dot_segments_of_both(before, [])
}

proof fn segment_is_added(folder: [u8], segment: [u8]) {
  require is_folder(folder) and is_spelled(segment) and not is_dot_segment(segment)
  require not segment.has('?') and not segment.has('/')
  claim is_tidy(folder + segment) and has_no_dot_segment(folder + segment)

  before = folder[..folder.size - 1]
  prove folder == before + ['/']
  joined_is_spelled(folder, segment)
  dot_segments_of_both(before, [])
  dot_segments_of_both(before, segment)
}

proof fn dot_segments_of_both(before: [u8], after: [u8]) {
  claim has_no_dot_segment(before + ['/'] + after)
    == (has_no_dot_segment(before) and has_no_dot_segment(after))
  claim if not after.has('/') { has_no_dot_segment(after) == not is_dot_segment(after) }

  parts_join(before, '/', after)
}

proof fn part_is_cut(path: [u8], start: Int, end: Int) {
  require is_tidy(path) and 0 <= start < end <= path.size
  require path[start] is '/' | '.' and (end == path.size or path[end] is '/' | '.')
  require every at in start + 1..end { path[at] is not '/' | '.' }
  claim is_part(path[start..end])

  if end < path.size { pieces_are_spelled(path, end) }
  pieces_are_spelled(path[..end], start)
}

pub proof fn parts_make_a_tidy_path(parts: [Text]) {
  require are_parts(parts)
  claim is_tidy(parts.join(""))
  claim parts.join("").ends_with("/") == (parts.last() == "/")

  (earlier, last) = (parts[..parts.size - 1], parts[parts.size - 1])
  last_part_comes_off(parts)
  if parts.size > 1 {
    parts_make_a_tidy_path(earlier)
    joined_is_spelled(earlier.join(""), last)
  }
}

// A path can be cut in only one way, since its last part begins at its last slash or dot.
pub proof fn parts_are_unique(one: [Text], other: [Text]) {
  require are_parts(one) and are_parts(other) and one.join("") == other.join("")
  claim one == other

  (one_start, other_start) = (one[..one.size - 1], other[..other.size - 1])
  last_part_comes_off(one)
  last_part_comes_off(other)
  last_part_is_unique(
    one_start.join(""),
    one[one.size - 1],
    other_start.join(""),
    other[other.size - 1],
  )
  if one.size > 1 { parts_make_a_tidy_path(one_start) }
  if other.size > 1 { parts_make_a_tidy_path(other_start) }
  if one.size > 1 and other.size > 1 { parts_are_unique(one_start, other_start) }
}

proof fn last_part_comes_off(parts: [Text]) {
  require are_parts(parts)
  claim parts.size > 0

  spec (earlier, last) = (parts[..parts.size - 1], parts[parts.size - 1])
  claim is_part(last) and (earlier.size == 0 or are_parts(earlier))
  claim parts.join("") == earlier.join("") + last
}

proof fn last_part_is_unique(start: [u8], last: [u8], other_start: [u8], other_last: [u8]) {
  require is_part(last) and is_part(other_last) and start + last == other_start + other_last
  claim start == other_start and last == other_last

  prove (start + last)[start.size] == last[0]
  prove (other_start + other_last)[other_start.size] == other_last[0]
  prove start.size == other_start.size
}
