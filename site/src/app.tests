import test_tabs { TestColor, css, wait }
import ./gestures { color_on, draw_line, open_circus, vessel_count }

with test_tabs

test "the poster fits the window, and is painted again when that's resized" {
  tab = open_circus()
  for (width, height) in [(1280, 800), (390, 800), (844, 390), (1900, 700)] {
    tab.resize(width, height)
    wait(400ms)
    poster = tab.bounding_box(css(".poster"))
    expect poster.y + poster.height <= F64(height) and not tab.overflows_horizontally(css("html"))
    expect color_on(tab, "trim", 1194.0, 450.0) == TestColor { r: 200, g: 32, b: 47, a: 255 }
  }
}

test "the hints show only while the poster is blank" {
  tab = open_circus()
  wait(400ms)
  expect color_on(tab, "troupe", 120, 500).a > 0
  tab.click("Fat shortcut")
  wait(400ms)
  expect color_on(tab, "troupe", 120, 500).a == 0
}

test "the keys work again once you go from the banner's field back to drawing" {
  tab = open_circus()
  tab.type("Words on the banner", "Tonight only")
  draw_line(tab, 100, 300, 300, 200ms)
  expect vessel_count(tab) == 1
  tab.press("ctrl+z")
  tab.press("p")
  expect vessel_count(tab) == 0 and tab.is_visible("Play")
  expect tab.value("Words on the banner") == "Tonight only"
}

test "the page survives being prodded at random" {
  set_time_limit(120s)
  tab = open_circus()
  tab.click("Seal")
  tab.run_random_steps(30)
}

test "the keyboard alone can draw a vessel" {
  tab = open_circus()
  for key in ["tab", "space", "right", "right", "right", "right", "space"] { tab.press(key) }
  expect vessel_count(tab) == 1
}
