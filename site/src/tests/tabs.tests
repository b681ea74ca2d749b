// Tabs that share a poster, and a tab that has slept through another's change.
import test_tabs { wait }
import ../rules/acts { Act }
import ../rules/ringmaster
import ../rules/stroke { Stroke }
import ./gestures {
  announcement, banner, clear_poster, click_all, draw_line, open_circus, open_older_lion, open_with,
  readout, save_of, store_poster, stored_poster, unpicked, vessel_count,
}

with test_tabs

test "two tabs share one poster, even while its cells are out" {
  (first, second) = (open_circus(), open_circus())
  first.click("Seal")
  wait(7s)
  second.click("Fat shortcut")
  wait(1s)
  expect vessel_count(first) == 15 and vessel_count(second) == 15
  first.click("Undo")
  expect vessel_count(second) == 14
}

test "tabs share the banner's words, which are kept where they outlast a crash" {
  (first, second) = (open_older_lion(), open_circus())
  first.type(banner, "Pip")
  expect second.value(banner) == "Pip" and first.stored(:unsent, "billing") == `"Pip"`
}

test "only the tab that cleared the poster can undo that" {
  (first, second) = (open_circus(), open_circus())
  first.click("Seal")
  clear_poster(second)
  expect vessel_count(first) == 0 and first.is_disabled("Undo")
  second.click("Undo")
  expect vessel_count(first) == 14
}

test "a tab that slept through another's Seal doesn't erase it by drawing" {
  tab = open_circus()
  store_poster(tab, Act.seal.strokes(), is_heard: false)
  tab.click("Fat shortcut")
  tab.reload()
  expect vessel_count(tab) == 15
}

test "no change takes away work that its tab hasn't shown, and a new stroke goes on top of it" {
  set_time_limit(120s)
  button = each("Fat shortcut", "Undo", "Redo", "Clear")
  theirs = Act.seal.strokes()[..each(0, 1, 3)]
  tab = open_circus()
  for y in [300.0, 400.0] { draw_line(tab, 100, y, 100, 200ms) }
  tab.click("Undo")
  store_poster(tab, theirs, is_heard: false)

  if button == "Clear" { clear_poster(tab) } else { tab.click(button) }
  var strokes: List<Stroke> = copy theirs
  if button == "Fat shortcut" { strokes += Act.shortcut.strokes() }
  expect vessel_count(tab) == strokes.size
  expect stored_poster(tab) == save_of(strokes)
}

test "a tab that slept through some or all of another's Seal adds no second copy of it" {
  theirs = Act.seal.strokes()[..each(11, 14)]
  tab = open_circus()
  store_poster(tab, theirs, is_heard: false)
  tab.click("Seal")
  expect stored_poster(tab) == save_of(Act.seal.strokes())
  expect (announcement(tab) == ringmaster.caught_up) == (theirs.size == 14)

  // With nothing to add, the button leaves no empty step for Undo.
  tab.click("Undo")
  expect vessel_count(tab) == if theirs.size == 14 { 13 } else { 11 }
}

test "tabs share a retouch, and one that slept through it catches up and skips its own" {
  set_time_limit(120s)
  (first, awake) = (open_with(Act.seal.strokes()), open_circus())
  click_all(first, ["Retouch", "Next", "Next", "Remove"])
  expect vessel_count(awake) == 13
  theirs = stored_poster(first) else panic("it was saved")

  asleep = open_circus(browser: "other")
  click_all(asleep, ["Seal", "Retouch", "Next", "Next", "Next", "Next", "Next"])
  asleep.store(:unsent, "poster", theirs, is_heard: false)
  asleep.click(each("Remove", "Squeeze"))
  expect vessel_count(asleep) == 13 and readout(asleep) == unpicked
  expect announcement(asleep) == ringmaster.caught_up and stored_poster(asleep) == theirs
}
