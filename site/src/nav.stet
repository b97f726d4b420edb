// Which part of the page is showing.

pub table Screen | label: Str {
  game           | "Game"
  lab            | "Lab results"
  today          | "Today"
  why            | "Why 3 in 4?"
}

pub var screen = Screen.game

pub fn show(next: Screen) {
  @screen = next
  scroll_to_top()
}

pub fn scroll_to_top() { Window.scroll_into_view("masthead") }
