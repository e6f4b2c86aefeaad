// Presses that land on one spot of a real screen, whatever the first of them has put there.
import test_tabs { BrowserTab }
import server/scenarios { wait }

// A desktop, a tablet and a phone.
pub const screen_sizes: List<(Int, Int)> = [(1200, 900), (820, 1180), (390, 800)]

pub fn press_repeatedly(tab: BrowserTab, target: Str, times: Int, gap: Duration = 800ms) {
  _ = tab.bounding_box(target)  // This moves the test to Chromium, which has a layout.
  tab.hover(target)
  for _ in 0..times {
    tab.pointer_down()
    tab.pointer_up()
    wait(gap)
  }
}
