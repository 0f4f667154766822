// Helpers for the page tests, which name places on the canvas in the room's own millimeters.
import test_tabs { BrowserTab, TestColor, css, open_blank_tab, wait }

pub const canvas = css("canvas")

// At this size a millimeter of the wall is one pixel, and the wall's origin is at (700, 520).
pub fn open_room() -> BrowserTab {
  tab = open_blank_tab()
  tab.resize(1400, 890)
  tab.set_frame_rate(10)
  tab.visit("/")
  wait(200ms)
  tab
}

pub fn color(tab: BrowserTab, x: F64, y: F64) -> TestColor {
  tab.color_at(canvas, 700.0 + x, 520.0 - y)
}

// The slats are cream, and the sky behind them is blue.
pub fn is_slat(tab: BrowserTab, x: F64, y: F64) -> Bool {
  found = color(tab, x, y)
  found.r > found.b
}
