// The page as a whole, when it's left hidden or prodded at random.
import test_tabs { wait }
import ./gestures { color_on, crimson, draw_line, open_circus, uninked }

with test_tabs

test "the show waits while its tab is hidden, and doesn't race to catch up" {
  tab = open_circus()
  draw_line(tab, 100, 300, 300, 1s)
  tab.hide()
  wait(1m)
  tab.show()
  wait(400ms)
  expect color_on(tab, "drawing", 250, 300) == uninked
  wait(8s)
  expect color_on(tab, "drawing", 250, 300) == crimson
}

test "the page survives being prodded at random" {
  set_time_limit(120s)
  tab = open_circus()
  tab.click("Seal")
  tab.run_random_steps(30)
}
