// Which of the page's screens is showing.
pub table Screen | label: Str {
  meeting        | "Meeting"
  funded         | "Funded"
  concerns       | "Concerns"
  shares         | "Shares"
  minutes        | "Minutes"
}

pub var showing = Screen.meeting

pub fn show(screen: Screen) { @showing = screen }
