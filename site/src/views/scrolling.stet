// All the scrolling that the page does by itself.
import browser
import page
import ../play

// The page's least height, in pixels. It keeps the page's foot from rising after a press there.
pub var held_height = 0.0

// A report may have scrolled the page. Window.scroll would be ignored, since its button then goes.
pub fn show_top() { window.scroll_to(0, 0) }

// On a phone, the page may have been scrolled down to the report.
pub fn show_picture() { Window.scroll_into_view("action") }

task release_height {
  restart on play.mission_index

  loop {
    @held_height = 0.0
    await Window.wait_for(["resize"])
  }
}

// Call this before a press at the page's foot changes what's above it. The foot then stays where it
// is in the window, since the page can't shrink, and scrolls by as much as it grows.
pub action hold_foot() {
  restart if running

  before = game_box()
  @held_height = before.height
  await next_draw()
  after = game_box()
  window.scroll_by(0, (after.y + after.height) - (before.y + before.height))
}

fn game_box() -> page.Rect { page.rect(".game") else panic("the game is always drawn") }
