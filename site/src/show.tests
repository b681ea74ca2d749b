import test_tabs { wait }
import ./tests/gestures {
  announcement, color_on, crimson, draw_line, open_circus, point_to, uninked, vessel_count,
}

with test_tabs

test "two equal vessels get half of the traffic each" {
  tab = open_circus()
  draw_line(tab, 100, 300, 303, 1s)
  draw_line(tab, 100, 700, 303, 1s)
  expect announcement(tab).starts_with("That lane gets 50% of the traffic.")
}

test "Escape drops the stroke in hand, and one inside the ring is refused" {
  tab = open_circus()
  point_to(tab, 100, 300)
  tab.pointer_down()
  point_to(tab, 300, 300)
  tab.press("escape")
  tab.pointer_up()
  draw_line(tab, 520, 500, 150, 200ms)
  expect vessel_count(tab) == 0 and announcement(tab) == ringmaster.too_short
}

test "the show waits while its tab is hidden, and doesn't race to catch up" {
  tab = open_circus()
  draw_line(tab, 100, 300, 300, 1s)
  tab.hide()
  wait(1m)
  tab.show()
  wait(400ms)
  expect color_on(tab, "drawing", 250, 300) == uninked
  wait(8s)
  expect color_on(tab, "drawing", 250, 300) == crimson
}
