// Which part of the page is showing.
import router

pub table Screen | label: Str {
  game           | "Game"
  lab            | "Lab results"
  today          | "Today"
  why            | "Why 3 in 4?"
}

pub var screen = Screen.game

// This is in the query, since a host that only serves the site's files has no other paths.
pub const crowd_address: Href = "?screen=crowd"
pub live is_for_crowd = router.query("screen") == "crowd"

pub fn show(next: Screen) {
  @screen = next
  scroll_to_top()
}

pub fn scroll_to_top() { Window.scroll_into_view("masthead") }
