// Drawing with a mouse or a finger, and what interrupts that. The keyboard's is in nib.tests.
import test_tabs { BrowserTab, TestColor, css, wait }
import ../rules/ringmaster
import ./gestures {
  announcement, click_all, color_on, crimson, draw_line, open_circus, point_to, scale_of,
  stored_poster, uninked, vessel_count,
}

with test_tabs

test "a stroke becomes an empty vessel, which the cells then color" {
  tab = open_circus()
  draw_line(tab, 100, 300, 300, 1s)
  wait(400ms)
  expect vessel_count(tab) == 1 and color_on(tab, "drawing", 250, 300) == uninked
  expect color_on(tab, "drawing", 250, 322).a == 0
  wait(8s)
  expect color_on(tab, "drawing", 250, 300) == crimson
  expect color_on(tab, "drawing", 250, 322).a == 255
}

test "a slow stroke is wide, and a quick one is fine" {
  tab = open_circus()
  draw_line(tab, 100, 300, 120, 2s)
  draw_line(tab, 100, 500, 120, 50ms)
  wait(400ms)
  expect color_on(tab, "drawing", 160, 310) == uninked
  expect color_on(tab, "drawing", 160, 500).a > 0 and color_on(tab, "drawing", 160, 505).a == 0
}

test "a vessel is inked in the chosen color" {
  tab = open_circus()
  tab.click("Teal")
  draw_line(tab, 100, 300, 300, 1s)
  wait(8s)
  expect color_on(tab, "drawing", 250, 300) == TestColor { r: 8, g: 132, b: 122, a: 255 }
}

test "the hints show only while the poster is blank" {
  tab = open_circus()
  wait(400ms)
  expect color_on(tab, "troupe", 120, 500).a > 0
  tab.click("Fat shortcut")
  wait(400ms)
  expect color_on(tab, "troupe", 120, 500).a == 0
}

test "a stroke shows while it's drawn, and may be let go outside the poster" {
  tab = open_circus()
  point_to(tab, 900, 300)
  tab.pointer_down()
  wait(1s)
  point_to(tab, 1215, 300)
  wait(400ms)
  expect vessel_count(tab) == 0 and color_on(tab, "troupe", 1000, 300) == uninked
  tab.pointer_up()
  expect vessel_count(tab) == 1
}

test "Escape drops the stroke in hand, and one inside the ring is refused" {
  tab = open_circus()
  point_to(tab, 100, 300)
  tab.pointer_down()
  point_to(tab, 300, 300)
  tab.press("escape")
  tab.pointer_up()
  draw_line(tab, 520, 500, 150, 200ms)
  expect vessel_count(tab) == 0 and announcement(tab) == ringmaster.too_short
}

test "a second finger doesn't steal the brush" {
  tab = open_circus()
  poster = css(".poster")
  tab.finger_down(poster, 80, 200)
  tab.finger_down(poster, 80, 400, finger: 2)
  tab.finger_move(poster, 200, 400, finger: 2)
  tab.finger_up(finger: 2)
  expect vessel_count(tab) == 0
  tab.finger_move(poster, 200, 200)
  tab.finger_up()
  expect vessel_count(tab) == 1
}

test "cells are seen in the busy vessel, and hardly ever in its starved twin" {
  tab = open_circus()
  draw_line(tab, 100, 700, 200, 3s)
  draw_line(tab, 100, 780, 200, 100ms)
  wait(9s)
  covered = [700.0, 780.0].map(y => {
    List.filled_by(20, i => color_on(tab, "troupe", 125.0 + F64(i) * 8.0, y)).count(it => it.a > 0)
  })

  expect covered[0] >= 8 and covered[1] <= 2
}

test "a hairline blushes with dark cuts on a pale wash" {
  tab = open_circus()
  draw_line(tab, 100, 300, 300, 100ms)
  wait(8s)
  greens = List.filled_by(12, i => color_on(tab, "drawing", 200.0 + F64(i), 321).g)
  expect greens.any(green => green > 210) and greens.any(green => green < 180)
}

test "on a phone, a tap on a cell picks it even if the finger slips five pixels" {
  tab = open_circus()
  tab.resize(390, 800)
  tab.click("Fat shortcut")
  wait(9s)
  tab.finger_down(css(".poster"), 187, 72)
  tab.finger_move(css(".poster"), 192, 72)
  tab.finger_up()
  expect vessel_count(tab) == 1 and tab.is_visible("Lights up")
}

test "on any screen, a touch that stays within ten pixels is a click, and a longer one draws" {
  set_time_limit(120s)
  tab = open_circus()
  tab.resize(each(320, 700, 1280), 800)
  var strokes = 0
  for slip in [0.0, 4.0, 9.0, 14.0] {
    for comes_back in [false, true] {
      if tab.is_visible("Follow a cell") { tab.click("Follow a cell") }
      (x, y) = (100.0 * scale_of(tab), F64(700 - 400 * strokes) * scale_of(tab))
      tab.finger_down(css(".poster"), x, y)
      tab.finger_move(css(".poster"), x + slip, y)
      if comes_back { tab.finger_move(css(".poster"), x, y) }
      tab.finger_up()

      // A click on bare paper brings the lights up.
      if slip > 10.0 { strokes += 1 }
      expect vessel_count(tab) == strokes and tab.is_visible("Follow a cell") == (slip <= 10.0)
    }
  }
}

test "a tiny detail can be drawn on a phone, where a click would have nothing to do" {
  tab = open_circus()
  tab.resize(390, 800)
  draw_line(tab, 100, 700, 25, 200ms)
  expect vessel_count(tab) == 1
}

type Interruption = cancel | blur | cancel_then_blur | blur_then_cancel

fn lose_focus(tab: BrowserTab) {
  tab.hide()
  tab.show()
}

// A finger that's still down afterward moves on, and lifts.
fn interrupt_finger(tab: BrowserTab, how: Interruption) {
  if how is :blur | :blur_then_cancel {
    lose_focus(tab)
    tab.finger_move(css(".poster"), 40, 40)
  }

  if how == :blur { tab.finger_up() } else { tab.cancel_touch() }
  if how == :cancel_then_blur { lose_focus(tab) }
}

// Slides 200 pixels in two seconds, speeding up on the way, and stays down.
fn slide_finger(tab: BrowserTab) {
  tab.finger_down(css(".poster"), 80, 200)
  for (time, x) in [(1600ms, 140.0), (400ms, 280.0)] {
    wait(time)
    tab.finger_move(css(".poster"), x, 200)
  }
}

test "an interrupted stroke is the same vessel as one that's lifted there, and is saved" {
  set_time_limit(120s)
  how = each(Interruption.all)
  lifted = open_circus(browser: "other")
  slide_finger(lifted)
  lifted.finger_up()

  tab = open_circus()
  slide_finger(tab)
  interrupt_finger(tab, how)
  expect vessel_count(tab) == 1 and announcement(tab) == announcement(lifted)
  expect stored_poster(tab) == stored_poster(lifted)
  tab.reload()
  expect vessel_count(tab) == 1
}

test "an interrupted stroke is one step, even with a palm down, and Undo restores the color" {
  set_time_limit(120s)
  tab = open_circus()
  draw_line(tab, 100, 700, 300, 1s)
  wait(8s)
  expect color_on(tab, "drawing", 250, 700) == crimson

  // A finger's eight moves come all at once, so a slow stroke takes many small slides.
  tab.finger_down(css(".poster"), 80, 200)
  for x in 85..=160 by 5 {
    wait(100ms)
    tab.finger_move(css(".poster"), F64(x), 200)
  }

  tab.finger_down(css(".poster"), 80, 400, finger: 2)
  tab.finger_move(css(".poster"), 200, 400, finger: 2)
  tab.cancel_touch()
  wait(5s)
  expect vessel_count(tab) == 2 and color_on(tab, "drawing", 250, 700) != crimson
  click_all(tab, ["Pause", "Undo"])
  expect vessel_count(tab) == 1 and color_on(tab, "drawing", 250, 700) == crimson
}

test "losing the focus ends the mouse's stroke for good, unless Escape has dropped it" {
  escapes = each(false, true)
  tab = open_circus()
  tab.point_at(css(".poster"), 80, 200)
  tab.pointer_down()
  wait(1s)
  tab.point_at(css(".poster"), 280, 200)
  if escapes { tab.press("escape") }
  lose_focus(tab)
  vessels = if escapes { 0 } else { 1 }
  expect vessel_count(tab) == vessels

  saved = stored_poster(tab)
  tab.point_at(css(".poster"), 280, 400)
  tab.pointer_up()
  expect vessel_count(tab) == vessels and stored_poster(tab) == saved
}

// On a phone, the first of these would pick a cell if it lifted, and the second would draw a speck.
test "an interrupted press that has stayed within ten pixels does nothing at all" {
  set_time_limit(120s)
  (x, y, slip) = each((187.0, 72.0, 5.0), (40.0, 150.0, 9.0))
  (how, is_spotlit) = (each(Interruption.cancel, Interruption.blur), each(false, true))
  tab = open_circus()
  tab.resize(390, 800)
  tab.click("Fat shortcut")
  draw_line(tab, 100, 700, 200, 200ms)
  tab.click("Undo")
  wait(9s)
  if is_spotlit { tab.click("Follow a cell") }
  tab.click("Pause")
  before = tab.screen()

  tab.finger_down(css(".poster"), x, y)
  tab.finger_move(css(".poster"), x + slip, y)
  interrupt_finger(tab, how)
  expect vessel_count(tab) == 1 and tab.is_enabled("Redo") and tab.screen() == before

  tab.finger_down(css(".poster"), x, y)
  tab.finger_move(css(".poster"), x + slip, y)
  tab.finger_up()
  expect tab.screen() != before
}
