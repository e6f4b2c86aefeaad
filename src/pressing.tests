// Presses that land on one spot of a real screen, whatever the first of them has put there.
import test_tabs { BoundingBox, BrowserTab, css }
import server/scenarios { wait }

// A desktop, a tablet and a phone.
pub const screen_sizes: List<(Int, Int)> = [(1200, 900), (820, 1180), (390, 800)]

pub fn press_repeatedly(tab: BrowserTab, target: Str, times: Int, gap: Duration = 800ms) {
  _ = tab.bounding_box(target)  // This moves the test to Chromium, which has a layout.
  tab.hover(target)
  for _ in 0..times { press_again(tab, gap: gap) }
}

// Presses wherever the pointer is, and then waits.
pub fn press_again(tab: BrowserTab, gap: Duration = 800ms) {
  tab.pointer_down()
  tab.pointer_up()
  wait(gap)
}

// From the narrowest phone to a wide desktop, with some on each side of where a layout changes.
pub const screen_widths: List<Int> = [320, 390, 480, 560, 600, 700, 820, 1200, 1920]

// The button that says yes to the question that's open.
pub fn accepting_button() -> Text { css("dialog[open] button:last-child") }

pub fn places_of(tab: BrowserTab, target: Str) -> List<BoundingBox> {
  if tab.is_visible(target) { tab.bounding_boxes(target) } else { [] }
}

// No scrolling, and nothing that comes or goes above them, can put one where the other was.
pub fn are_side_by_side(one: BoundingBox, other: BoundingBox) -> Bool {
  one.x + one.width <= other.x or other.x + other.width <= one.x
}
