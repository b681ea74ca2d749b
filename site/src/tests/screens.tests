// How the page fits each size of screen, and what a finger can reach on it.
import random
import test_tabs { BoundingBox, BrowserTab, TestColor, css, wait }
import ./gestures { color_on, draw_line, open_circus, open_touch_screen, readout, vessel_count }

with test_tabs

const poster = css(".poster")
const panel = css(".panel")

// A finger slides this many pixels before the browser starts to scroll.
const longest_tap = 15.0

data Phone { tab: BrowserTab, screen: BoundingBox }

fn sized(tab: BrowserTab, width: Int, height: Int) -> Phone {
  tab.resize(width, height)
  Phone { tab, screen: BoundingBox { x: 0, y: 0, width: F64(width), height: F64(height) } }
}

fn open_phone(width: Int, height: Int) -> Phone { sized(open_touch_screen(), width, height) }

fn is_within(inner: BoundingBox, outer: BoundingBox) -> Bool {
  outer.x <= inner.x <= outer.x + outer.width - inner.width
    and outer.y <= inner.y <= outer.y + outer.height - inner.height
}

// The part of the panel that's on the screen.
fn Phone.strip(self) -> BoundingBox {
  box = @tab.bounding_box(panel)
  y = max(box.y, 0.0)
  BoundingBox { ..box, y, height: min(box.y + box.height, @screen.height) - y }
}

fn Phone.expect_to_fit(self) {
  (paper, strip) = (@tab.bounding_box(poster), @strip())
  expect is_within(paper, @screen) and paper.width >= 240.0
  expect (paper.height / paper.width).is_near(0.75, 0.001)
  expect is_within(strip, @screen) and strip.height >= 44.0 and not strip.overlaps(paper)
  expect not @tab.overflows_horizontally(css("html"))
}

// Swipes along the panel, until the whole of a control shows in it.
fn Phone.swipe_to(self, control: Str, nth: Int = 0) {
  for _ in 0..40 {
    (box, strip) = (@tab.bounding_boxes(control)[nth], @strip())
    if is_within(box, BoundingBox { ..strip, x: 0, width: @screen.width }) { return }
    middle = strip.y + strip.height / 2.0
    off_center = box.y + box.height / 2.0 - middle
    length = min(off_center.abs() + longest_tap, strip.height - 8.0)
    rise = if off_center > 0.0 { length } else { -length }
    start = middle + rise / 2.0 - @tab.bounding_box(panel).y
    @tab.finger_down(panel, strip.width / 2.0, start)
    @tab.finger_move(panel, strip.width / 2.0, start - rise)
    @tab.finger_up()
  }

  panic("no swipe brings the control into view")
}

fn Phone.swipe_and_tap(self, control: Str) {
  @swipe_to(control)
  @tab.tap(control)
}

test "on a small phone held sideways, the panel scrolls and the poster draws" {
  set_time_limit(120s)
  (width, height) = each((640, 360), (640, 280), (568, 320), (600, 440))
  phone = open_phone(width, height)
  tab = phone.tab
  phone.expect_to_fit()
  phone.swipe_and_tap("Lion")
  for control in ["Save poster", "Undo"] { phone.swipe_to(control) }
  expect vessel_count(tab) == 36
  phone.expect_to_fit()

  before = [poster, "Undo"].map(part => tab.bounding_box(part))
  tab.finger_down(poster, 200, 150)
  tab.finger_move(poster, 200, 60)
  tab.finger_up()
  expect vessel_count(tab) == 37 and [poster, "Undo"].map(part => tab.bounding_box(part)) == before
  tab.tap("Undo")
  expect vessel_count(tab) == 36
}

test "a phone that's turned sideways shows its whole poster, and a finger can reach Undo" {
  set_time_limit(120s)
  upright = open_phone(360, 640)
  upright.swipe_and_tap("Seal")
  (width, height) = each((640, 360), (500, 400), (320, 280))
  turned = sized(upright.tab, width, height)
  turned.expect_to_fit()
  expect vessel_count(turned.tab) == 14
  turned.swipe_and_tap("Undo")
  expect vessel_count(turned.tab) == 0
  turned.expect_to_fit()
}

// These have the least sizes, common ones, and each side of the sizes where the layout changes.
const widths = [320, 390, 500, 567, 568, 640, 641, 780, 1024, 1900, 3840]
const heights = [280, 320, 440, 567, 568, 640, 641, 780, 781, 840, 1024, 2160]

test "the whole poster and some of the panel show at any size" {
  set_time_limit(120s)
  var rng = random.new(1)
  sizes = if each(true, false) {
    widths.flat_map(width => heights.map(height => (width, height)))
  } else {
    List.filled_by(120, i => (320 + rng.below(400 + i * 10), 280 + rng.below(400 + i * 5)))
  }

  // A hidden tab is still laid out, and doesn't stop to repaint the poster at each size.
  tab = open_phone(320, 280).tab
  tab.hide()
  for (width, height) in sizes { sized(tab, width, height).expect_to_fit() }
}

test "in each layout, a finger reaches every control and gets back, and draws nothing" {
  set_time_limit(120s)
  (width, height) = each((320, 280), (320, 320), (567, 280), (568, 280), (641, 280), (1900, 781))
  phone = open_phone(width, height)
  controls = css("button, input")
  for nth in 0..phone.tab.bounding_boxes(controls).size { phone.swipe_to(controls, nth: nth) }
  phone.swipe_to("Undo")
  expect vessel_count(phone.tab) == 0
}

test "the poster fits the window, and is painted again when that's resized" {
  tab = open_circus()
  for (width, height) in [(1280, 800), (390, 800), (844, 390), (1900, 700)] {
    tab.resize(width, height)
    wait(400ms)
    paper = tab.bounding_box(poster)
    expect paper.y + paper.height <= F64(height) and not tab.overflows_horizontally(css("html"))
    expect color_on(tab, "trim", 1194.0, 450.0) == TestColor { r: 200, g: 32, b: 47, a: 255 }
  }
}

test "the poster, Hurry, the inks and the controls for retouching are in view together" {
  (width, is_touched) = each((1280, false), (1280, true), (390, true))
  tab = if is_touched { open_touch_screen() } else { open_circus() }
  tab.resize(width, 800)
  draw_line(tab, 100, 300, 300, 200ms)
  for control in ["Retouch", "Busiest", "Teal", "Re-ink", "Hurry"] { tab.tap(control) }
  expect readout(tab) == "Vessel 1 of 1: a teal hairline with 100%"
  for part in [".poster", ".tools", ".retouching", ".inks"] {
    box = tab.bounding_box(css(part))
    expect box.y >= 0.0
      and box.y + box.height <= 800.0
      and not tab.overflows_horizontally(css(part))
  }
}
