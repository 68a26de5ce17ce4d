// Which screen is showing.
import ../section { Section }

pub table Screen | label: Str {
  matching       | "Match"
  sections       | "Sections"
  patterns       | "Patterns"
  pages          | "All pages"
  map            | "Map"
  rules          | "Rules"
}

pub var current = Screen.matching

// The id of the pattern whose preview is open.
pub var previewed: Text? = none

// The section whose preview is open.
pub var open_section: Section? = none

pub fn show(screen: Screen) {
  @open_section = none
  @current = screen
}

pub fn preview_section(section: Section) {
  @open_section = section
  @current = :sections
}

pub fn preview(pattern_id: Str) {
  @previewed = pattern_id
  @current = :patterns
}
