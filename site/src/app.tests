import test_tabs { TestColor, css, wait }
import ./tests/gestures {
  announcement, banner, color_on, draw_line, open_circus, open_touch_screen, press_keys, readout,
  vessel_count,
}

with test_tabs

test "the poster fits the window, and is painted again when that's resized" {
  tab = open_circus()
  for (width, height) in [(1280, 800), (390, 800), (844, 390), (1900, 700)] {
    tab.resize(width, height)
    wait(400ms)
    poster = tab.bounding_box(css(".poster"))
    expect poster.y + poster.height <= F64(height) and not tab.overflows_horizontally(css("html"))
    expect color_on(tab, "trim", 1194.0, 450.0) == TestColor { r: 200, g: 32, b: 47, a: 255 }
  }
}

test "the poster, Hurry, the inks and the controls for retouching are in view together" {
  (width, is_touched) = each((1280, false), (1280, true), (390, true))
  tab = if is_touched { open_touch_screen() } else { open_circus() }
  tab.resize(width, 800)
  draw_line(tab, 100, 300, 300, 200ms)
  for control in ["Retouch", "Busiest", "Teal", "Re-ink", "Hurry"] { tab.tap(control) }
  expect readout(tab) == "Vessel 1 of 1: a teal hairline with 100%"
  for part in [".poster", ".tools", ".retouching", ".inks"] {
    box = tab.bounding_box(css(part))
    expect box.y >= 0.0
      and box.y + box.height <= 800.0
      and not tab.overflows_horizontally(css(part))
  }
}

test "the hints show only while the poster is blank" {
  tab = open_circus()
  wait(400ms)
  expect color_on(tab, "troupe", 120, 500).a > 0
  tab.click("Fat shortcut")
  wait(400ms)
  expect color_on(tab, "troupe", 120, 500).a == 0
}

test "the keys work again once you go from the banner's field back to drawing" {
  tab = open_circus()
  tab.type(banner, "Tonight only")
  draw_line(tab, 100, 300, 300, 200ms)
  expect vessel_count(tab) == 1
  tab.press("ctrl+z")
  tab.press("p")
  expect vessel_count(tab) == 0 and tab.is_visible("Play")
  expect tab.value(banner) == "Tonight only"
}

test "holding P pauses the show once, and the next press plays it" {
  tab = open_circus()
  tab.key_down("p")
  expect tab.is_visible("Play")
  for _ in 0..3 {
    tab.key_repeat("p")
    expect tab.is_visible("Play")
  }

  tab.key_up("p")
  tab.press("p")
  expect tab.is_visible("Pause")
}

test "each key that works a switch does so once a press, in either direction" {
  set_time_limit(120s)
  (key, control, sign) = each(
    ("p", css(".poster"), "Play"),
    ("enter", css(".tools button:last-child"), "Play"),
    ("space", css(".tools button:last-child"), "Play"),
    ("enter", css(".spotlight button"), "Lights up"),
    ("space", css(".spotlight button"), "Lights up"),
    ("space", css("[role=switch]"), css("[role=switch]:checked")),
    ("space", css(".poster"), css(".nib.down")),
  )
  tab = open_circus()
  tab.focus(control)
  for presses, repeats in [1, 1, 2, 2] {
    tab.key_down(key)
    for _ in 0..repeats { tab.key_repeat(key) }
    tab.key_up(key)
    expect tab.is_visible(sign) == (presses % 2 == 0)
  }
}

test "the keys for Undo and Redo take a step for each repeat" {
  tab = open_circus()
  tab.click("Seal")
  tab.reload()
  for key in ["ctrl", "z"] { tab.key_down(key) }
  for _ in 0..3 { tab.key_repeat("z") }
  tab.key_up("z")
  expect vessel_count(tab) == 10
  for key in ["shift", "z"] { tab.key_down(key) }
  for _ in 0..2 { tab.key_repeat("z") }
  expect vessel_count(tab) == 13
}

test "the page survives being prodded at random" {
  set_time_limit(120s)
  tab = open_circus()
  tab.click("Seal")
  tab.run_random_steps(30)
}

test "the keyboard alone can draw a vessel" {
  tab = open_circus()
  press_keys(tab, "tab space right right right right space")
  expect vessel_count(tab) == 1
}

// The keys' nib starts at (240, 500). An arrow moves it by 10, or with Shift by 40.
test "keys draw each kind of vessel, in any direction, and in the chosen ink" {
  set_time_limit(120s)
  (width, gauge, arrow, x, y) = each(
    ("1", "hairline", "left", 140.0, 500.0),
    ("2", "lane", "up", 240.0, 400.0),
    ("3", "highway", "right", 340.0, 500.0),
    ("3", "highway", "down", 240.0, 600.0),
  )
  tab = open_circus()
  tab.press_in("Teal", "enter")
  tab.focus(css(".poster"))
  press_keys(tab, "{width} space shift+{arrow} shift+{arrow} shift+{arrow}")
  expect vessel_count(tab) == 0 and color_on(tab, "troupe", x, y).a == 255
  tab.press("space")
  expect announcement(tab).starts_with("A {gauge},")
  tab.reload()
  wait(400ms)
  ink = color_on(tab, "drawing", x, y)
  expect ink.a == 255 and ink.g > 2 * ink.r
}

test "two arrows draw a slant, Escape drops a stroke, and leaving the poster keeps it" {
  tab = open_circus()
  press_keys(tab, "tab space shift+left shift+right escape space")
  expect vessel_count(tab) == 0
  for arrow in ["left", "up"] { tab.key_down(arrow) }
  for _ in 0..5 { tab.key_repeat("up") }
  tab.press("tab")
  expect vessel_count(tab) == 1 and color_on(tab, "drawing", 190, 460).a == 255
}

test "keys pick the same cell that a click there would" {
  tab = open_circus()
  tab.press("tab")
  for _ in 0..13 { tab.press("shift+right") }
  tab.press("enter")
  expect tab.texts(css(".spotlight p")) == ["Little Cerise waits ringside, on trip 1."]
}

test "the nib and its legend show for the keyboard, and not for the pointer" {
  tab = open_circus()
  tab.press("tab")
  expect tab.is_visible(css(".nib")) and tab.is_visible(css(".legend"))
  draw_line(tab, 100, 300, 300, 200ms)
  tab.press("p")
  expect not tab.is_visible(css(".nib")) and not tab.is_visible(css(".legend"))
}
