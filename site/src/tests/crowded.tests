// A poster that's full, or so crowded that its repaints rest.
import test_tabs { BrowserTab, TestColor, becomes_true, css, wait }
import ../rules/ringmaster
import ../rules/samples { line }
import ../rules/stroke { Stroke }
import ./gestures {
  announcement, click_all, color_on, crimson, cross_section, open_with, vessel_count,
}

with test_tabs

// The largest poster there can be, with 200 strokes of 60 dabs.
fn full_poster() -> List<Stroke> {
  List.filled_by(200, i => {
    (x, y) = (F64(50 + i * 37 % 360 + i % 2 * 730), F64(180 + i * 53 % 300))
    line(x, y, x + 10.0, y + 356.0, width: F64(3 + i % 7))
  })
}

test "a full poster refuses a stroke, until something is undone" {
  set_time_limit(120s)
  tab = open_with(full_poster())
  tab.click("Fat shortcut")
  expect vessel_count(tab) == 200 and announcement(tab) == ringmaster.full_house
  tab.click("Undo")
  tab.click("Fat shortcut")
  wait(1s)
  expect vessel_count(tab) == 200 and tab.is_disabled("Fat shortcut")
}

test "a full poster refuses an interrupted stroke too" {
  set_time_limit(120s)
  tab = open_with(full_poster())
  tab.finger_down(css(".poster"), 80, 200)
  tab.finger_move(css(".poster"), 280, 200)
  tab.cancel_touch()
  expect vessel_count(tab) == 200 and announcement(tab) == ringmaster.full_house
}

// A lane along y = 300, with 190 hairlines across the ring from it. That many dabs make the drawing
// rest for 16 frames after each repaint. Here a second has five, and each click or wait adds three.
fn open_crowded() -> BrowserTab {
  crowd = List.filled_by(190, i => line(F64(776 + i * 2), 200, F64(776 + i * 2), 560, width: 2.2))
  tab = open_with([line(100, 300, 400, 300, width: 8.0)] + crowd)
  wait(400ms)
  tab
}

test "a crowded poster shows its old color at once after Undo, though its repaints are resting" {
  set_time_limit(120s)
  tab = open_crowded()
  before = cross_section(tab)
  expect before[0] == crimson

  // This stops waiting just after a repaint, so the next rest has only begun.
  tab.click("Fat shortcut")
  expect becomes_true(6s, () => cross_section(tab)[0] != crimson)
  expect color_on(tab, "drawing", 600, 230).a == 255
  tab.click("Pause")
  tab.click("Undo")
  expect cross_section(tab) == before and color_on(tab, "drawing", 600, 230).a == 0
  wait(3s)
  expect cross_section(tab) == before
}

test "a crowded poster catches up with color that changed during a rest, and Redo brings that back" {
  set_time_limit(120s)
  tab = open_crowded()
  before = cross_section(tab)
  tab.click("Fat shortcut")
  wait(1s)
  tab.click("Pause")
  stale = cross_section(tab)
  wait(3s)
  drained = cross_section(tab)
  expect drained != stale and drained != before

  tab.click("Undo")
  expect cross_section(tab) == before
  tab.click("Redo")
  expect cross_section(tab) == drained
}

test "a crowded poster is painted again as soon as the browser hands back its canvas" {
  set_time_limit(120s)
  tab = open_crowded()
  tab.click("Fat shortcut")
  wait(400ms)
  tab.click("Pause")
  stale = cross_section(tab)
  tab.fire_event(css("canvas.drawing"), "contextrestored")
  repainted = cross_section(tab)
  wait(4s)
  expect repainted != stale and repainted == cross_section(tab)
}

test "a crowded poster shows each retouch and its Undo at once, even while paused" {
  set_time_limit(120s)
  tab = open_crowded()
  click_all(tab, ["Pause", "Retouch", "Next", "Teal"])
  var seen = List<List<TestColor>>()
  for button in ["Widen", "Widen", "Re-ink"] {
    seen.push(cross_section(tab))
    tab.click(button)
    expect not seen.has(cross_section(tab))
  }

  while seen.pop() is some(earlier) {
    tab.click("Undo")
    expect cross_section(tab) == earlier
  }
}
