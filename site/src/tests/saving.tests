// What a reload keeps and forgets, and saving on a full device.
import test_tabs { wait }
import ./gestures {
  banner, clear_poster, click_all, cross_section, draw_line, full_device, open_circus, vessel_count,
}

with test_tabs

test "a reload keeps the poster and its banner, and Undo still works" {
  tab = open_circus()
  draw_line(tab, 100, 300, 300, 1s)
  wait(9s)
  before = cross_section(tab)
  tab.click("Fat shortcut")
  tab.type(banner, "Pip's poster")
  tab.reload()
  expect vessel_count(tab) == 2 and tab.value(banner) == "Pip's poster"
  expect tab.is_disabled("Fat shortcut")
  tab.click("Undo")
  wait(400ms)
  expect cross_section(tab) == before
}

test "after a reload, an act is undone a stroke at a time, and Redo and a Clear are forgotten" {
  tab = open_circus()
  click_all(tab, ["Seal", "Fat shortcut", "Undo"])
  expect tab.is_enabled("Redo")
  tab.reload()
  expect tab.is_disabled("Redo")
  tab.click("Undo")
  expect vessel_count(tab) == 13
  clear_poster(tab)
  expect tab.is_enabled("Undo")
  tab.reload()
  expect vessel_count(tab) == 0 and tab.is_disabled("Undo")
}

test "an Undo and a Redo are each saved" {
  tab = open_circus()
  click_all(tab, ["Seal", "Undo", "Redo"])
  tab.reload()
  expect vessel_count(tab) == 14
  tab.click("Undo")
  tab.reload()
  expect vessel_count(tab) == 13
}

test "strokes that a full device couldn't save stay up, and are saved once there's room" {
  tab = open_circus()
  tab.click("Fat shortcut")
  tab.set_storage_full(true)
  for y in [300.0, 400.0] { draw_line(tab, 100, y, 100, 200ms) }
  expect vessel_count(tab) == 3 and tab.is_visible(full_device)
  tab.set_storage_full(false)
  tab.click("Seal")
  tab.reload()
  expect vessel_count(tab) == 17
}
