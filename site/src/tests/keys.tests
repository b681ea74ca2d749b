// Shortcuts, and keys that are held down. H is in hurrying.tests.
import test_tabs { css }
import ./gestures { banner, draw_line, open_circus, vessel_count }

with test_tabs

test "the keys work again once you go from the banner's field back to drawing" {
  tab = open_circus()
  tab.type(banner, "Tonight only")
  draw_line(tab, 100, 300, 300, 200ms)
  expect vessel_count(tab) == 1
  tab.press("ctrl+z")
  tab.press("p")
  expect vessel_count(tab) == 0 and tab.is_visible("Play")
  expect tab.value(banner) == "Tonight only"
}

test "holding P pauses the show once, and the next press plays it" {
  tab = open_circus()
  tab.key_down("p")
  expect tab.is_visible("Play")
  for _ in 0..3 {
    tab.key_repeat("p")
    expect tab.is_visible("Play")
  }

  tab.key_up("p")
  tab.press("p")
  expect tab.is_visible("Pause")
}

test "each key that works a switch does so once a press, in either direction" {
  set_time_limit(120s)
  (key, control, sign) = each(
    ("p", css(".poster"), "Play"),
    ("enter", css(".tools button:last-child"), "Play"),
    ("space", css(".tools button:last-child"), "Play"),
    ("enter", css(".spotlight button"), "Lights up"),
    ("space", css(".spotlight button"), "Lights up"),
    ("space", css("[role=switch]"), css("[role=switch]:checked")),
    ("space", css(".poster"), css(".nib.down")),
  )
  tab = open_circus()
  tab.focus(control)
  for presses, repeats in [1, 1, 2, 2] {
    tab.key_down(key)
    for _ in 0..repeats { tab.key_repeat(key) }
    tab.key_up(key)
    expect tab.is_visible(sign) == (presses % 2 == 0)
  }
}

test "the keys for Undo and Redo take a step for each repeat" {
  tab = open_circus()
  tab.click("Seal")
  tab.reload()
  for key in ["ctrl", "z"] { tab.key_down(key) }
  for _ in 0..3 { tab.key_repeat("z") }
  tab.key_up("z")
  expect vessel_count(tab) == 10
  for key in ["shift", "z"] { tab.key_down(key) }
  for _ in 0..2 { tab.key_repeat("z") }
  expect vessel_count(tab) == 13
}
