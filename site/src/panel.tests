import test_tabs { TestColor, wait }
import ./gestures { color_on, draw_line, open_circus, vessel_count }

with test_tabs

test "a vessel is inked in the chosen color" {
  tab = open_circus()
  tab.click("Teal")
  draw_line(tab, 100, 300, 300, 1s)
  wait(8s)
  expect color_on(tab, "drawing", 250, 300) == TestColor { r: 8, g: 132, b: 122, a: 255 }
}

test "an act can't be brought on twice" {
  tab = open_circus()
  tab.double_click("Fat shortcut")
  expect vessel_count(tab) == 1 and tab.is_disabled("Fat shortcut") and tab.is_enabled("Lion")
}

test "the banner goes when it has no words, and typing a P there doesn't pause the show" {
  tab = open_circus()
  tab.type("Words on the banner", "p")
  wait(400ms)
  expect color_on(tab, "trim", 300, 845).a == 255 and tab.is_visible("Pause")
  tab.type("Words on the banner", " ")
  wait(400ms)
  expect color_on(tab, "trim", 300, 845).a == 0
}
