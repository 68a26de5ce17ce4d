// Which screen is showing.

pub table Screen | label: Str {
  matching       | "Match"
  patterns       | "Patterns"
  pages          | "All pages"
  map            | "Map"
  rules          | "Rules"
}

pub var current = Screen.matching

// The id of the pattern whose preview is open.
pub var previewed: Text? = none

pub fn show(screen: Screen) { @current = screen }

pub fn preview(pattern_id: Str) {
  @previewed = pattern_id
  @current = :patterns
}
