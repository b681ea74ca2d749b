// How the page fits a touch screen, and what a finger can do on it.
import test_tabs { BoundingBox, BrowserTab, css, open_blank_tab }
import ./gestures { vessel_count }

with test_tabs

const poster = css(".poster")
const panel = css(".panel")

data Phone { tab: BrowserTab, screen: BoundingBox }

fn sized(tab: BrowserTab, width: Int, height: Int) -> Phone {
  tab.resize(width, height)
  Phone { tab, screen: BoundingBox { x: 0, y: 0, width: F64(width), height: F64(height) } }
}

fn open_phone(width: Int, height: Int) -> Phone {
  tab = open_blank_tab()
  tab.add_touch_screen()
  tab.visit("/")
  tab.set_frame_rate(5)
  sized(tab, width, height)
}

fn is_within(inner: BoundingBox, outer: BoundingBox) -> Bool {
  outer.x <= inner.x <= outer.x + outer.width - inner.width
    and outer.y <= inner.y <= outer.y + outer.height - inner.height
}

// The part of the panel that's on the screen.
fn Phone.strip(self) -> BoundingBox {
  box = @tab.bounding_box(panel)
  y = max(box.y, 0.0)
  BoundingBox { ..box, y, height: min(box.y + box.height, @screen.height) - y }
}

fn Phone.expect_to_fit(self) {
  (paper, strip) = (@tab.bounding_box(poster), @strip())
  expect is_within(paper, @screen) and paper.width >= 240.0
  expect (paper.height / paper.width).is_near(0.75, 0.001)
  expect is_within(strip, @screen) and strip.height >= 44.0 and not strip.overlaps(paper)
  expect not @tab.overflows_horizontally(css("html")) and not @tab.overflows_horizontally(panel)
}

// Swipes along the panel, until the whole of a control shows in it.
fn Phone.swipe_to(self, control: Str) {
  for _ in 0..40 {
    (box, strip) = (@tab.bounding_box(control), @strip())
    if is_within(box, strip) { return }
    top = strip.y - @tab.bounding_box(panel).y
    off_center = box.y + box.height / 2.0 - strip.y - strip.height / 2.0
    reach = (off_center / 2.0).clamp(4.0 - strip.height / 2.0, strip.height / 2.0 - 4.0)
    @tab.finger_down(panel, strip.width / 2.0, top + strip.height / 2.0 + reach)
    @tab.finger_move(panel, strip.width / 2.0, top + strip.height / 2.0 - reach)
    @tab.finger_up()
  }

  panic("no swipe brings {control} into view")
}

fn Phone.swipe_and_tap(self, control: Str) {
  @swipe_to(control)
  @tab.tap(control)
}

test "on a small phone held sideways, the panel scrolls and the poster draws" {
  set_time_limit(120s)
  (width, height) = each((640, 360), (640, 280), (568, 320), (600, 440))
  phone = open_phone(width, height)
  tab = phone.tab
  phone.expect_to_fit()
  phone.swipe_and_tap("Lion")
  for control in ["Save poster", "Undo"] { phone.swipe_to(control) }
  expect vessel_count(tab) == 36
  phone.expect_to_fit()

  before = [poster, "Undo"].map(part => tab.bounding_box(part))
  tab.finger_down(poster, 200, 150)
  tab.finger_move(poster, 200, 60)
  tab.finger_up()
  expect vessel_count(tab) == 37 and [poster, "Undo"].map(part => tab.bounding_box(part)) == before
  tab.tap("Undo")
  expect vessel_count(tab) == 36
}

test "a phone that's turned sideways shows its whole poster, and a finger can reach Undo" {
  set_time_limit(120s)
  upright = open_phone(360, 640)
  upright.swipe_and_tap("Seal")
  (width, height) = each((640, 360), (500, 400), (320, 280))
  turned = sized(upright.tab, width, height)
  turned.expect_to_fit()
  expect vessel_count(turned.tab) == 14
  turned.swipe_and_tap("Undo")
  expect vessel_count(turned.tab) == 0
  turned.expect_to_fit()
}
