// What the page tests do to the poster, and read from it, all in the poster's own units.
import test_tabs { BrowserTab, TestColor, css, open_tab }

pub fn open_circus() -> BrowserTab {
  tab = open_tab("/")
  tab.set_frame_rate(5)
  tab
}

pub fn scale_of(tab: BrowserTab) -> F64 { tab.bounding_box(css(".poster")).width / 1200.0 }

pub fn color_on(tab: BrowserTab, layer: Str, x: F64, y: F64) -> TestColor {
  scale = scale_of(tab)
  tab.color_at(css("canvas.{layer}"), x * scale, y * scale)
}
