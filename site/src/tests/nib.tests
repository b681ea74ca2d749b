// Drawing and picking a cell with the keyboard's nib.
import test_tabs { css, wait }
import ./gestures { announcement, color_on, draw_line, open_circus, press_keys, vessel_count }

with test_tabs

test "the keyboard alone can draw a vessel" {
  tab = open_circus()
  press_keys(tab, "tab space right right right right space")
  expect vessel_count(tab) == 1
}

// The keys' nib starts at (240, 500). An arrow moves it by 10, or with Shift by 40.
test "keys draw each kind of vessel, in any direction, and in the chosen ink" {
  set_time_limit(120s)
  (width, gauge, arrow, x, y) = each(
    ("1", "hairline", "left", 140.0, 500.0),
    ("2", "lane", "up", 240.0, 400.0),
    ("3", "highway", "right", 340.0, 500.0),
    ("3", "highway", "down", 240.0, 600.0),
  )
  tab = open_circus()
  tab.press_in("Teal", "enter")
  tab.focus(css(".poster"))
  press_keys(tab, "{width} space shift+{arrow} shift+{arrow} shift+{arrow}")
  expect vessel_count(tab) == 0 and color_on(tab, "troupe", x, y).a == 255
  tab.press("space")
  expect announcement(tab).starts_with("A {gauge},")
  tab.reload()
  wait(400ms)
  ink = color_on(tab, "drawing", x, y)
  expect ink.a == 255 and ink.g > 2 * ink.r
}

test "two arrows draw a slant, Escape drops a stroke, and leaving the poster keeps it" {
  tab = open_circus()
  press_keys(tab, "tab space shift+left shift+right escape space")
  expect vessel_count(tab) == 0
  for arrow in ["left", "up"] { tab.key_down(arrow) }
  for _ in 0..5 { tab.key_repeat("up") }
  tab.press("tab")
  expect vessel_count(tab) == 1 and color_on(tab, "drawing", 190, 460).a == 255
}

test "keys pick the same cell that a click there would" {
  tab = open_circus()
  tab.press("tab")
  for _ in 0..13 { tab.press("shift+right") }
  tab.press("enter")
  expect tab.texts(css(".spotlight p")) == ["Little Cerise waits ringside, on trip 1."]
}

test "the nib and its legend show for the keyboard, and not for the pointer" {
  tab = open_circus()
  tab.press("tab")
  expect tab.is_visible(css(".nib")) and tab.is_visible(css(".legend"))
  draw_line(tab, 100, 300, 300, 200ms)
  tab.press("p")
  expect not tab.is_visible(css(".nib")) and not tab.is_visible(css(".legend"))
}

test "the legend says what Enter does, which changes with Retouch" {
  tab = open_circus()
  tab.press("tab")
  expect tab.texts(css(".legend"))[0].ends_with("Enter follows a cell.")
  tab.click("Retouch")
  tab.focus("Undo")
  tab.press("shift+tab")
  expect tab.texts(css(".legend"))[0].ends_with("Enter picks a vessel.")
}
