// Which screen is showing.

pub table Screen | title: Str {
  design         | "Design"
  walk           | "Walk"
  export         | "Export"
}

pub var current = Screen.design
pub var shows_help = false

pub fn show(screen: Screen) { @current = screen }

pub fn set_help(is_shown: Bool) { @shows_help = is_shown }
