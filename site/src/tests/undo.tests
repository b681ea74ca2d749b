// Undo, Redo and Clear. What a reload leaves of them is in saving.tests.
import test_tabs { wait }
import ./gestures {
  announcement, clear_poster, click_all, color_on, crimson, cross_section, draw_line, open_circus,
  vessel_count,
}

with test_tabs

test "a fat shortcut drains a vessel, and Undo brings back the very same color" {
  tab = open_circus()
  draw_line(tab, 100, 300, 300, 1s)
  wait(9s)
  before = cross_section(tab)
  expect before[0] == crimson

  draw_line(tab, 850, 300, 110, 2s)
  expect announcement(tab)
    == "That highway gets over 99% of the traffic. Scandalous! Watch the rest go pale."
  wait(5s)
  expect cross_section(tab)[0].g > 200

  tab.click("Pause")
  tab.click("Undo")
  wait(400ms)
  expect cross_section(tab) == before and color_on(tab, "drawing", 860, 300).a == 0

  // The shortcut is wound in from its far end.
  expect color_on(tab, "troupe", 870, 310).a == 255
  wait(1s)
  expect color_on(tab, "troupe", 870, 320).a == 0
}

test "an act and a Clear are each undone in one step, and Undo stops at the blank poster" {
  tab = open_circus()
  expect ["Undo", "Redo", "Clear"].all(button => tab.is_disabled(button))
  tab.click("Seal")
  expect vessel_count(tab) == 14
  clear_poster(tab)
  expect vessel_count(tab) == 0 and announcement(tab) == "Reeled in, with 0 passengers sent home."
  tab.press("ctrl+z")
  expect vessel_count(tab) == 14
  for _ in 0..3 { tab.press("ctrl+z") }
  expect vessel_count(tab) == 0 and tab.is_disabled("Undo") and tab.is_enabled("Seal")
  tab.press("ctrl+shift+z")
  expect vessel_count(tab) == 14
  draw_line(tab, 100, 300, 300, 100ms)
  expect tab.is_disabled("Redo")
}

test "one stray click on Clear, and then a reload, doesn't lose the poster" {
  tab = open_circus()
  click_all(tab, ["Seal", "Clear"])
  tab.reload()
  expect vessel_count(tab) == 14
}

test "a Clear does nothing if it's declined, or if another tab gets there first" {
  (first, second) = (open_circus(), open_circus())
  click_all(first, ["Seal", "Clear", "Cancel"])
  expect vessel_count(first) == 14
  first.click("Clear")
  clear_poster(second)
  first.click("Clear it")
  expect vessel_count(first) == 0 and first.is_disabled("Undo")
}
