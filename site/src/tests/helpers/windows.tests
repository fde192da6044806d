// Opens the page at a given size, and measures what's in view.
import test_tabs { BoundingBox, BrowserTab, css, open_blank_tab }

pub const upright = (360, 740)
pub const on_its_side = (800, 380)
pub const laptop = (1280, 800)

// Cave 11 is the widest and tallest. A touch screen has larger buttons than a mouse's.
pub fn open_window(size: (Int, Int), cave: Str = "11", has_touch: Bool = true) -> BrowserTab {
  tab = open_blank_tab()
  if has_touch { tab.add_touch_screen() }
  tab.resize(size.0, size.1)
  tab.visit("/?cave={cave}")
  tab
}

pub fn bottom(box: BoundingBox) -> F64 { box.y + box.height }

// Whether the box is on the screen, and ends above this height.
pub fn is_above(box: BoundingBox, limit: F64, width: Int) -> Bool {
  box.x >= 0.0 and box.x + box.width <= F64(width) and box.y >= 0.0 and bottom(box) <= limit
}

// The slider is the highest thing in a phone's dock.
pub fn dock_top(tab: BrowserTab) -> F64 { tab.bounding_box(css(".timeline")).y }

// In a larger window, the dock has just the tools.
pub fn tools_top(tab: BrowserTab) -> F64 { tab.bounding_box(css(".tools")).y }
