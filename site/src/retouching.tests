import json
import test_tabs { BrowserTab, TestColor, becomes_true, css, wait }
import ./gestures {
  announcement, click_at, color_on, draw_line, open_circus, scale_of, vessel_count,
}
import ./rules/acts { Act }
import ./rules/samples { line }
import ./rules/stroke { Stroke }

with test_tabs

const unpicked = "No vessel is picked. Click one on the poster."
const limelight = TestColor { r: 61, g: 245, b: 255, a: 255 }

fn save_of(strokes: List<Stroke>) -> Text { "\{\"strokes\":{json.encode(strokes)}}" }

// Opens a poster with these strokes, and turns Retouch on.
fn open_with(strokes: List<Stroke>) -> BrowserTab {
  tab = open_circus()
  tab.store(:unsent, "poster", save_of(strokes))
  tab.click("Retouch")
  tab
}

fn click_all(tab: BrowserTab, buttons: [Str]) {
  for button in buttons { tab.click(button) }
}

fn readout(tab: BrowserTab) -> Text { tab.texts(css(".picked"))[0] }

test "a click picks a vessel under the ring, which shows across it but not in the saved picture" {
  set_time_limit(120s)
  tab = open_with(Act.lion.strokes() + [line(600, 310, 600, 690, width: 28.0)])
  tab.click("Pause")
  for saves, x in [600.0, 1000.0] {
    remark = announcement(tab)
    click_at(tab, x, 500)
    expect vessel_count(tab) == 37 and announcement(tab) == remark
    expect readout(tab).starts_with(if saves == 0 { "Vessel 37 of 37:" } else { unpicked })
    expect (color_on(tab, "pick", 618.7, 500) == limelight) == (saves == 0)
    tab.click("Save poster")
    expect becomes_true(10s, () => tab.downloads().size > saves)
  }

  expect tab.downloads()[0].body == tab.downloads()[1].body
  click_at(tab, 760, 500)
  expect tab.is_visible("Follow a cell")
  tab.click("Retouch")
  click_at(tab, 760, 500)
  expect tab.is_visible("Lights up")
}

test "on any screen, a tap reaches 24 pixels to a wall and never draws, and a drag still does" {
  tab = open_with([line(100, 300, 400, 300, width: 28.0)])
  tab.resize(each(390, 1280), 800)
  (x, wall) = (200.0 * scale_of(tab), 314.0 * scale_of(tab))
  for gap in [25.0, 23.0] {
    tab.finger_down(css(".poster"), x, wall + gap)
    tab.finger_move(css(".poster"), x + 9.0, wall + gap)
    tab.finger_up()
    expect vessel_count(tab) == 1 and (readout(tab) == unpicked) == (gap > 24.0)
  }

  draw_line(tab, 100, 700, 300, 100ms)
  expect readout(tab) == "Vessel 1 of 2: a crimson highway with over 99%"
}

test "Previous and Next go round, and the nib's Enter picks from any distance" {
  tab = open_with([line(900, 200, 1100, 200), line(900, 500, 1100, 500), line(900, 800, 1100, 800)])
  for (button, number) in [("Previous", 3), ("Next", 1), ("Next", 2), ("Busiest", 3)] {
    tab.click(button)
    expect readout(tab) == "Vessel {number} of 3: a crimson lane with 33%"
  }

  tab.press_in(css(".poster"), "enter")
  expect readout(tab).starts_with("Vessel 2 of 3:") and tab.is_visible("Follow a cell")
}

type Ending = escape | switch_off | undo | other_tab

test "a pick ends for good with Escape, the switch, its vessel's going, or another tab's change" {
  set_time_limit(120s)
  tab = open_with([line(100, 700, 400, 700), line(100, 300, 400, 300)])
  tab.click("Previous")
  expect color_on(tab, "pick", 250, 308.7) == limelight
  match each(Ending.all) {
    :escape => tab.press("escape")
    :switch_off => click_all(tab, ["Retouch", "Retouch"])
    :undo => click_all(tab, ["Undo", "Redo"])
    :other_tab => open_circus().click("Fat shortcut")
  }

  wait(400ms)
  expect readout(tab) == unpicked and color_on(tab, "pick", 250, 308.7).a == 0
}
