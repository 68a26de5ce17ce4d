// Which screen is showing.

pub table Screen | label: Str {
  matching       | "Match"
  rules          | "Rules"
}

pub var current = Screen.matching

pub fn show(screen: Screen) { @current = screen }
