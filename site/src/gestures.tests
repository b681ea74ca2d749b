// What the page tests do to the poster, and read from it, all in the poster's own units.
import test_tabs { BrowserTab, TestColor, css, open_tab, wait }

pub fn open_circus(browser: Str = "tab") -> BrowserTab {
  tab = open_tab("/", browser: browser)
  tab.set_frame_rate(5)
  tab
}

pub fn scale_of(tab: BrowserTab) -> F64 { tab.bounding_box(css(".poster")).width / 1200.0 }

pub fn color_on(tab: BrowserTab, layer: Str, x: F64, y: F64) -> TestColor {
  scale = scale_of(tab)
  tab.color_at(css("canvas.{layer}"), x * scale, y * scale)
}

pub const crimson = TestColor { r: 204, g: 24, b: 46, a: 255 }
pub const uninked = TestColor { r: 250, g: 240, b: 216, a: 255 }

pub fn point_to(tab: BrowserTab, x: F64, y: F64) {
  scale = scale_of(tab)
  tab.point_at(css(".poster"), x * scale, y * scale)
}

pub fn click_at(tab: BrowserTab, x: F64, y: F64) {
  point_to(tab, x, y)
  tab.pointer_down()
  tab.pointer_up()
}

// Draws a level line from left to right, in this much time.
pub fn draw_line(tab: BrowserTab, x: F64, y: F64, length: F64, time: Duration) {
  point_to(tab, x, y)
  tab.pointer_down()
  wait(time)
  point_to(tab, x + length, y)
  tab.pointer_up()
}

pub fn vessel_count(tab: BrowserTab) -> Int? {
  tab.name_of(css(".poster")).words().list().filter_map(word => word.to_int()).first()
}

pub fn announcement(tab: BrowserTab) -> Text { tab.texts(css(".ringmaster"))[0] }

pub fn click_all(tab: BrowserTab, buttons: [Str]) {
  for button in buttons { tab.click(button) }
}

pub fn readout(tab: BrowserTab) -> Text { tab.texts(css(".picked"))[0] }
