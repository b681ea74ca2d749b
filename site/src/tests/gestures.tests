// What the page tests share. Places on the poster are in its own units, and not in pixels.
import json
import test_tabs { BrowserTab, TestColor, css, open_blank_tab, open_tab, wait }
import ../rules/acts { Act }
import ../rules/stroke { Stroke }

pub const banner = "Words on the banner"
pub const house_words = "200 red cells ★ one heart ★ no intermission"
pub const full_device = "Your changes couldn't be saved on this device."
pub const unpicked = "No vessel is picked. Click one on the poster."

pub fn open_circus(browser: Str = "tab") -> BrowserTab {
  tab = open_tab("/", browser: browser)
  tab.set_frame_rate(5)
  tab
}

pub fn open_touch_screen() -> BrowserTab {
  tab = open_blank_tab()
  tab.add_touch_screen()
  tab.visit("/")
  tab.set_frame_rate(5)
  tab
}

pub fn open_with(strokes: List<Stroke>) -> BrowserTab {
  tab = open_circus()
  store_poster(tab, strokes)
  tab
}

// Opens the page on a Lion and a banner that an earlier version saved.
pub fn open_older_lion(words: Str = "Leo tonight", is_full: Bool = false) -> BrowserTab {
  tab = open_blank_tab()
  tab.store(:local, "poster", save_of(Act.lion.strokes()))
  tab.store(:local, "billing", "\"{words}\"")
  tab.set_storage_full(is_full)
  tab.visit("/")
  tab.set_frame_rate(5)
  tab
}

// This doesn't use the page's own type for a save, so a change to that can't go unnoticed.
pub fn save_of(strokes: List<Stroke>) -> Text { "\{\"strokes\":{json.encode(strokes)}}" }

// Saves a poster as another tab would. A tab that's frozen doesn't hear of it.
pub fn store_poster(tab: BrowserTab, strokes: List<Stroke>, is_heard: Bool = true) {
  tab.store(:unsent, "poster", save_of(strokes), is_heard: is_heard)
}

pub fn stored_poster(tab: BrowserTab) -> Text? { tab.stored(:unsent, "poster") }

pub fn scale_of(tab: BrowserTab) -> F64 { tab.bounding_box(css(".poster")).width / 1200.0 }

pub fn color_on(tab: BrowserTab, layer: Str, x: F64, y: F64) -> TestColor {
  scale = scale_of(tab)
  tab.color_at(css("canvas.{layer}"), x * scale, y * scale)
}

// The colors across a vessel that runs along y = 300, and across its wash.
pub fn cross_section(tab: BrowserTab) -> List<TestColor> {
  List.filled_by(8, i => color_on(tab, "drawing", 250, 300.0 + F64(i) * 5.0))
}

pub const crimson = TestColor { r: 204, g: 24, b: 46, a: 255 }
pub const gold = TestColor { r: 236, g: 164, b: 10, a: 255 }
pub const uninked = TestColor { r: 250, g: 240, b: 216, a: 255 }

pub fn point_to(tab: BrowserTab, x: F64, y: F64) {
  scale = scale_of(tab)
  tab.point_at(css(".poster"), x * scale, y * scale)
}

pub fn click_at(tab: BrowserTab, x: F64, y: F64) {
  point_to(tab, x, y)
  tab.pointer_down()
  tab.pointer_up()
}

// Draws a level line from left to right, in this much time.
pub fn draw_line(tab: BrowserTab, x: F64, y: F64, length: F64, time: Duration) {
  point_to(tab, x, y)
  tab.pointer_down()
  wait(time)
  point_to(tab, x + length, y)
  tab.pointer_up()
}

pub fn vessel_count(tab: BrowserTab) -> Int? {
  tab.name_of(css(".poster")).words().list().filter_map(word => word.to_int()).first()
}

pub fn announcement(tab: BrowserTab) -> Text { tab.texts(css(".ringmaster"))[0] }

pub fn click_all(tab: BrowserTab, buttons: [Str]) {
  for button in buttons { tab.click(button) }
}

pub fn clear_poster(tab: BrowserTab) { click_all(tab, ["Clear", "Clear it"]) }

// The keys are separated by spaces, as in "tab space shift+right".
pub fn press_keys(tab: BrowserTab, keys: Str) {
  for key in keys.split(' ') { tab.press(key) }
}

// Draws 120 units to the right with the nib, at the width that this key sets. It leaves the nib
// below the start, where the next dash won't touch this one.
pub fn draw_dash(tab: BrowserTab, width: Int) {
  tab.focus(css(".poster"))
  press_keys(tab, "{width} space shift+right shift+right shift+right space")
  press_keys(tab, "shift+left shift+left shift+left shift+down shift+down")
}

// The line under Retouch.
pub fn readout(tab: BrowserTab) -> Text { tab.texts(css(".picked"))[0] }
