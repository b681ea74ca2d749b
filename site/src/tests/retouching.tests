// Picking a vessel, and squeezing, widening, re-inking or removing it.
import test_tabs { BrowserTab, TestColor, becomes_true, css, wait }
import ../rules/acts { Act }
import ../rules/samples { line }
import ../rules/stroke { Stroke }
import ./gestures {
  announcement, click_all, click_at, color_on, draw_dash, draw_line, gold, open_circus, open_with,
  press_keys, readout, scale_of, uninked, unpicked, vessel_count,
}

with test_tabs

const limelight = TestColor { r: 61, g: 245, b: 255, a: 255 }

fn open_retouching(strokes: List<Stroke>) -> BrowserTab {
  tab = open_with(strokes)
  tab.click("Retouch")
  tab
}

test "a click picks a vessel under the ring, which shows across it but not in the saved picture" {
  set_time_limit(120s)
  tab = open_retouching(Act.lion.strokes() + [line(600, 310, 600, 690, width: 28.0)])
  tab.click("Pause")
  for saves, x in [600.0, 1000.0] {
    remark = announcement(tab)
    click_at(tab, x, 500)
    expect vessel_count(tab) == 37 and announcement(tab) == remark
    expect readout(tab).starts_with(if saves == 0 { "Vessel 37 of 37:" } else { unpicked })
    expect (color_on(tab, "pick", 618.7, 500) == limelight) == (saves == 0)
    tab.click("Save poster")
    expect becomes_true(10s, () => tab.downloads().size > saves)
  }

  expect tab.downloads()[0].body == tab.downloads()[1].body
  click_at(tab, 760, 500)
  expect tab.is_visible("While Retouch is on, a click picks a vessel and not a cell.")
  tab.click("Retouch")
  click_at(tab, 760, 500)
  expect tab.is_visible("Lights up")
}

test "on any screen, a tap reaches 24 pixels to a wall and never draws, and a drag still does" {
  tab = open_retouching([line(100, 300, 400, 300, width: 28.0)])
  tab.resize(each(390, 1280), 800)
  (x, wall) = (200.0 * scale_of(tab), 314.0 * scale_of(tab))
  for gap in [25.0, 23.0] {
    tab.finger_down(css(".poster"), x, wall + gap)
    tab.finger_move(css(".poster"), x + 9.0, wall + gap)
    tab.finger_up()
    expect vessel_count(tab) == 1 and (readout(tab) == unpicked) == (gap > 24.0)
  }

  draw_line(tab, 100, 700, 300, 100ms)
  expect readout(tab) == "Vessel 1 of 2: a crimson highway with over 99%"
}

test "Previous and Next go round, and the nib's Enter picks from any distance" {
  tab = open_retouching([
    line(900, 200, 1100, 200), line(900, 500, 1100, 500), line(900, 800, 1100, 800),
  ])
  for (button, number) in [("Previous", 3), ("Next", 1), ("Next", 2), ("Busiest", 3)] {
    tab.click(button)
    expect readout(tab) == "Vessel {number} of 3: a crimson lane with 33%"
  }

  tab.press_in(css(".poster"), "enter")
  expect readout(tab).starts_with("Vessel 2 of 3:") and tab.is_visible("Follow a cell")
}

type Ending = escape | switch_off | undo | other_tab

test "a pick ends for good with Escape, the switch, its vessel's going, or another tab's change" {
  set_time_limit(120s)
  tab = open_retouching([line(100, 700, 400, 700), line(100, 300, 400, 300)])
  tab.click("Previous")
  expect color_on(tab, "pick", 250, 308.7) == limelight
  match each(Ending.all) {
    :escape => tab.press("escape")
    :switch_off => click_all(tab, ["Retouch", "Retouch"])
    :undo => click_all(tab, ["Undo", "Redo"])
    :other_tab => open_circus().click("Fat shortcut")
  }

  wait(400ms)
  expect readout(tab) == unpicked and color_on(tab, "pick", 250, 308.7).a == 0
}

const pickers: List<Text> = ["Previous", "Busiest", "Next"]
const tools: List<Text> = ["Squeeze", "Widen", "Re-ink", "Remove"]

test "the buttons wait for Retouch, for a vessel and for a pick" {
  tab = open_retouching([])
  click_at(tab, 200, 300)
  expect (pickers + tools).all(it => tab.is_disabled(it))
  expect readout(tab) == "There's no vessel to pick yet."
  tab.click("Seal")
  expect pickers.all(it => tab.is_enabled(it)) and tools.all(it => tab.is_disabled(it))
  tab.click("Next")
  expect tools.all(it => tab.is_enabled(it))
  tab.click("Retouch")
  expect (pickers + tools).all(it => tab.is_disabled(it))
}

test "Busiest finds the shortcut, which is squeezed to a hairline and widened back" {
  set_time_limit(120s)
  tab = open_circus()
  click_all(tab, ["Lion", "Fat shortcut", "Retouch", "Busiest"])
  first = "Vessel 37 of 37: a plum highway with 88%"
  expect readout(tab) == first and tab.is_disabled("Widen")
  for share in ["highway with 75%", "highway with 55%", "lane with 34%"] {
    tab.click("Squeeze")
    expect readout(tab) == "Vessel 37 of 37: a plum {share}"
  }

  expect announcement(tab) == "Squeezed! Vessel 37 is 3 notches in: a plum lane with 34%."
  for _ in 3..12 { tab.click("Squeeze") }
  expect readout(tab).ends_with("a plum hairline with under 1%") and tab.is_disabled("Squeeze")
  for _ in 0..12 { tab.click("Widen") }
  expect readout(tab) == first and announcement(tab).starts_with("Widened! Vessel 37 is back as")
  tab.click("Next")
  expect readout(tab).starts_with("Vessel 1 of 37:")
}

test "Remove reels in just the picked vessel, and a pick keeps to its own through Undo and Redo" {
  set_time_limit(120s)
  tab = open_retouching(Act.shortcut.strokes() + Act.lion.strokes())
  click_all(tab, ["Pause", "Next"])
  plum = color_on(tab, "drawing", 548, 242)
  tab.click("Remove")
  expect vessel_count(tab) == 36 and readout(tab) == unpicked
  expect announcement(tab) == "Vessel 1 is removed! Reeled in, with 0 passengers sent home."
  expect color_on(tab, "drawing", 548, 242).a == 0 and color_on(tab, "troupe", 548, 242).a == 255

  click_all(tab, ["Next", "Undo"])
  expect readout(tab).starts_with("Vessel 2 of 37:") and color_on(tab, "drawing", 548, 242) == plum
  tab.click("Redo")
  expect readout(tab).starts_with("Vessel 1 of 36:") and color_on(tab, "troupe", 548, 242).a == 255
}

test "a re-inked vessel is bare until cells turn it gold, and picking is no Undo step" {
  set_time_limit(120s)
  back = Act.seal.strokes()[0].dabs[30].at
  tab = open_retouching(Act.seal.strokes())
  click_all(tab, ["Pause", "Next", "Gold"])
  cobalt = color_on(tab, "drawing", back.x, back.y)
  picked = readout(tab)
  tab.click("Re-ink")
  expect color_on(tab, "drawing", back.x, back.y) == uninked and tab.is_disabled("Re-ink")
  expect readout(tab) == picked.replace("cobalt", "gold")
  expect announcement(tab) == "Re-inked! Vessel 1 is bare until my troupe brings the gold."

  tab.click("Undo")
  expect color_on(tab, "drawing", back.x, back.y) == cobalt and readout(tab) == picked
  click_all(tab, ["Next", "Redo", "Play"])
  expect becomes_true(30s, () => color_on(tab, "drawing", back.x, back.y) == gold)
}

test "a button that disables itself keeps the focus, and further presses do nothing" {
  set_time_limit(120s)
  tab = open_retouching([line(100, 300, 400, 300, width: 2.5)])
  click_all(tab, ["Pause", "Next", "Teal"])
  for button in tools + ["Undo", "Redo", "Seal"] {
    tab.focus(button)
    while tab.is_enabled(button) { tab.press("enter") }
    before = tab.screen()
    press_keys(tab, "enter space")
    expect tab.is_focused(button) and tab.screen() == before
  }
}

test "the keyboard alone can retouch, and its shortcuts work from the switch" {
  tab = open_circus()
  tab.press_in("Fat shortcut", "enter")
  tab.focus("Pause")
  press_keys(tab, "tab space tab enter tab tab tab enter")
  expect announcement(tab) == "Squeezed! Vessel 1 is 1 notch in: a plum highway with 100%."
  tab.press_in("Retouch", "ctrl+z")
  tab.press("p")
  expect tab.is_disabled("Widen") and tab.is_visible("Play")
  tab.press_in("Busiest", "ctrl+z")
  expect tab.is_disabled("Busiest") and tab.is_focused("Busiest")
}

test "a lane is widened to a highway at four notches, and no further than six" {
  set_time_limit(120s)
  tab = open_circus()
  draw_dash(tab, 2)
  expect readout(tab) == "Switch on to pick a vessel and correct it."
  click_all(tab, ["Retouch", "Next", "Orange", "Re-ink"])
  for (notches, gauge) in [
    ("1 notch", "lane"),
    ("2 notches", "lane"),
    ("3 notches", "lane"),
    ("4 notches", "highway"),
    ("5 notches", "highway"),
    ("6 notches", "highway"),
  ] {
    expect tab.is_enabled("Widen")
    tab.click("Widen")
    expect announcement(tab) == "Widened! Vessel 1 is {notches} out: an orange {gauge} with 100%."
  }

  expect tab.is_disabled("Widen")
}
