// Which of the page's screens is showing.
pub table Screen | label: Str {
  meeting        | "Meeting"
  funded         | "Funded"
  concerns       | "Concerns"
  shares         | "Shares"
  minutes        | "Minutes"
}

pub var showing = Screen.meeting

pub fn show(screen: Screen) { @showing = screen }

// On a small screen, a request that has just taken the floor may have its name out of sight.
pub fn reveal_floor() { Window.scroll_into_view("floor-heading") }

// A screen that swaps a long list for one of its items starts again from the top, and takes the
// focus from the button that has gone.
pub fn reveal_top(screen: HtmlName) {
  Window.focus(screen)
  Window.scroll_into_view("top-bar")
}
