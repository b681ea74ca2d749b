// Posters and banners that an earlier version saved. Damaged ones are in damaged_saves.tests.
import test_tabs
import ../rules/acts { Act }
import ./gestures {
  banner, clear_poster, click_all, color_on, full_device, house_words, open_circus, open_older_lion,
  save_of, store_poster, stored_poster, vessel_count,
}

with test_tabs

test "an older poster and banner open as they are, reload after reload, even on a full device" {
  set_time_limit(120s)
  words = each("Leo tonight", "")
  tab = open_older_lion(words: words, is_full: each(false, true))
  for visit in 0..3 {
    if visit > 0 { tab.reload() }
    expect vessel_count(tab) == 36 and tab.is_disabled("Lion") and tab.value(banner) == words
    expect (color_on(tab, "trim", 300, 845).a == 0) == words.is_empty()
    expect not tab.is_visible(full_device)
  }
}

test "an older poster outlasts a change to its banner, even to no words or the usual ones" {
  words = each("", house_words)
  tab = open_older_lion()
  tab.type(banner, words)
  tab.reload()
  expect vessel_count(tab) == 36 and tab.value(banner) == words
}

test "an older poster is saved whole with its next stroke, and keeps its banner" {
  tab = open_older_lion()
  tab.click("Fat shortcut")
  tab.reload()
  expect vessel_count(tab) == 37 and tab.value(banner) == "Leo tonight"
  strokes = Act.lion.strokes() + Act.shortcut.strokes()
  expect stored_poster(tab) == save_of(strokes)
}

test "an older poster that's cleared stays cleared, in every tab" {
  set_time_limit(120s)
  (first, second) = (open_older_lion(), open_circus())
  clear_poster(first)
  first.reload()
  expect [first, second, open_circus()].all(tab => vessel_count(tab) == 0)
}

test "an older poster isn't brought back by a tab that slept through its Clear" {
  tab = open_older_lion()
  store_poster(tab, [], is_heard: false)
  tab.click("Fat shortcut")
  expect vessel_count(tab) == 1
}

test "an older poster isn't lost to changes that a full device couldn't save" {
  tab = open_older_lion(is_full: true)
  click_all(tab, ["Fat shortcut", "Seal"])
  expect vessel_count(tab) == 51
  expect tab.is_visible(full_device)
  tab.reload()
  expect vessel_count(tab) == 36
}

test "an older poster follows a tab that still runs the earlier version, until a later save" {
  is_heard = each(true, false)
  tab = open_older_lion()
  tab.store(:local, "poster", save_of(Act.seal.strokes()), is_heard: is_heard)
  expect vessel_count(tab) == if is_heard { 14 } else { 36 }
  tab.click("Fat shortcut")
  expect vessel_count(tab) == 15

  tab.click("Undo")
  tab.store(:local, "poster", save_of([]), is_heard: is_heard)
  tab.click("Redo")
  expect vessel_count(tab) == 15
}
