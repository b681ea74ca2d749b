// What the ringmaster says of strokes, acts, Redo and Save poster. His greeting is in
// damaged_saves.tests.
import test_tabs { becomes_true }
import ./gestures { announcement, click_all, draw_dash, draw_line, open_circus }

with test_tabs

test "two equal vessels get half of the traffic each" {
  tab = open_circus()
  draw_line(tab, 100, 300, 303, 1s)
  draw_line(tab, 100, 700, 303, 1s)
  expect announcement(tab).starts_with("That lane gets 50% of the traffic.")
}

test "he gives each new stroke's share, with a verdict to suit it" {
  set_time_limit(120s)
  tab = open_circus()
  for (width, remark) in [
    (2, "A lane, with the whole troupe to itself. Draw another, and they'll have to share."),
    (2, "That lane gets 50% of the traffic. Slow down for more, or speed up for less."),
    (3, "That highway gets 98% of the traffic. Scandalous! Watch the rest go pale."),
    (1, "That hairline gets under 1% of the traffic. Only the most daring go that way."),
  ] {
    draw_dash(tab, width)
    expect announcement(tab) == remark
  }
}

test "he counts an act's vessels, and hails a Redo and a saved picture" {
  set_time_limit(120s)
  tab = open_circus()
  tab.click("Pause")
  for (act, vessels) in [("Lion", 36), ("Seal", 14)] {
    tab.click(act)
    expect announcement(tab)
      == "Behold, {vessels} vessels! Now see what one slow, fat stroke does to them."
  }

  click_all(tab, ["Undo", "Redo"])
  expect announcement(tab) == "Back by popular demand!"
  tab.click("Save poster")
  expect becomes_true(10s, () => announcement(tab) == "Hot off the press! Look in your downloads.")
}
