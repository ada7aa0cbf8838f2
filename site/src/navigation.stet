// Which of the page's screens is showing.

pub table Screen | label: Str {
  plan           | "Plan"
  schedule       | "Land schedule"
  standards      | "Standards"
}

pub var screen = Screen.plan

pub fn show(chosen: Screen) { @screen = chosen }

// The standards are the same for every area, so choosing an area leaves them for its plan.
pub fn show_area() {
  if @screen == :standards { @screen = :plan }
}
