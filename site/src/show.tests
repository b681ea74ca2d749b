import test_tabs { BrowserTab, TestColor, becomes_true, css, open_blank_tab, wait }
import ./gestures {
  announcement, banner, clear_poster, click_all, color_on, crimson, cross_section, draw_line,
  full_device, house_words, open_circus, open_with, point_to, save_of, store_poster, stored_poster,
  uninked, vessel_count,
}
import ./rules/samples { line, specks }

with test_tabs

test "a fat shortcut drains a vessel, and Undo brings back the very same color" {
  tab = open_circus()
  draw_line(tab, 100, 300, 300, 1s)
  wait(9s)
  before = cross_section(tab)
  expect before[0] == crimson

  draw_line(tab, 850, 300, 110, 2s)
  expect announcement(tab)
    == "That highway gets over 99% of the traffic. Scandalous! Watch the rest go pale."
  wait(5s)
  expect cross_section(tab)[0].g > 200

  tab.click("Pause")
  tab.click("Undo")
  wait(400ms)
  expect cross_section(tab) == before and color_on(tab, "drawing", 860, 300).a == 0

  // The shortcut is wound in from its far end.
  expect color_on(tab, "troupe", 870, 310).a == 255
  wait(1s)
  expect color_on(tab, "troupe", 870, 320).a == 0
}

test "two equal vessels get half of the traffic each" {
  tab = open_circus()
  draw_line(tab, 100, 300, 303, 1s)
  draw_line(tab, 100, 700, 303, 1s)
  expect announcement(tab).starts_with("That lane gets 50% of the traffic.")
}

test "an act and a Clear are each undone in one step, and Undo stops at the blank poster" {
  tab = open_circus()
  expect ["Undo", "Redo", "Clear"].all(button => tab.is_disabled(button))
  tab.click("Seal")
  expect vessel_count(tab) == 14
  clear_poster(tab)
  expect vessel_count(tab) == 0 and announcement(tab) == "Reeled in, with 0 passengers sent home."
  tab.press("ctrl+z")
  expect vessel_count(tab) == 14
  for _ in 0..3 { tab.press("ctrl+z") }
  expect vessel_count(tab) == 0 and tab.is_disabled("Undo") and tab.is_enabled("Seal")
  tab.press("ctrl+shift+z")
  expect vessel_count(tab) == 14
  draw_line(tab, 100, 300, 300, 100ms)
  expect tab.is_disabled("Redo")
}

test "Escape drops the stroke in hand, and one inside the ring is refused" {
  tab = open_circus()
  point_to(tab, 100, 300)
  tab.pointer_down()
  point_to(tab, 300, 300)
  tab.press("escape")
  tab.pointer_up()
  draw_line(tab, 520, 500, 150, 200ms)
  expect vessel_count(tab) == 0 and announcement(tab) == ringmaster.too_short
}

test "a reload keeps the poster and its banner, and Undo still works" {
  tab = open_circus()
  draw_line(tab, 100, 300, 300, 1s)
  wait(9s)
  before = cross_section(tab)
  tab.click("Fat shortcut")
  tab.type(banner, "Pip's poster")
  tab.reload()
  expect vessel_count(tab) == 2 and tab.value(banner) == "Pip's poster"
  expect tab.is_disabled("Fat shortcut")
  tab.click("Undo")
  wait(400ms)
  expect cross_section(tab) == before
}

test "after a reload, an act is undone a stroke at a time, and Redo and a Clear are forgotten" {
  tab = open_circus()
  click_all(tab, ["Seal", "Fat shortcut", "Undo"])
  expect tab.is_enabled("Redo")
  tab.reload()
  expect tab.is_disabled("Redo")
  tab.click("Undo")
  expect vessel_count(tab) == 13
  clear_poster(tab)
  expect tab.is_enabled("Undo")
  tab.reload()
  expect vessel_count(tab) == 0 and tab.is_disabled("Undo")
}

test "one stray click on Clear, and then a reload, doesn't lose the poster" {
  tab = open_circus()
  click_all(tab, ["Seal", "Clear"])
  tab.reload()
  expect vessel_count(tab) == 14
}

test "a Clear does nothing if it's declined, or if another tab gets there first" {
  (first, second) = (open_circus(), open_circus())
  click_all(first, ["Seal", "Clear", "Cancel"])
  expect vessel_count(first) == 14
  first.click("Clear")
  clear_poster(second)
  first.click("Clear it")
  expect vessel_count(first) == 0 and first.is_disabled("Undo")
}

test "an Undo and a Redo are each saved" {
  tab = open_circus()
  click_all(tab, ["Seal", "Undo", "Redo"])
  tab.reload()
  expect vessel_count(tab) == 14
  tab.click("Undo")
  tab.reload()
  expect vessel_count(tab) == 13
}

test "the show waits while its tab is hidden, and doesn't race to catch up" {
  tab = open_circus()
  draw_line(tab, 100, 300, 300, 1s)
  tab.hide()
  wait(1m)
  tab.show()
  wait(400ms)
  expect color_on(tab, "drawing", 250, 300) == uninked
  wait(8s)
  expect color_on(tab, "drawing", 250, 300) == crimson
}

test "only the tab that cleared the poster can undo that" {
  (first, second) = (open_circus(), open_circus())
  first.click("Seal")
  clear_poster(second)
  expect vessel_count(first) == 0 and first.is_disabled("Undo")
  second.click("Undo")
  expect vessel_count(first) == 14
}

test "two tabs share one poster, even while its cells are out" {
  (first, second) = (open_circus(), open_circus())
  first.click("Seal")
  wait(7s)
  second.click("Fat shortcut")
  wait(1s)
  expect vessel_count(first) == 15 and vessel_count(second) == 15
  first.click("Undo")
  expect vessel_count(second) == 14
}

test "a tab that slept through another's Seal doesn't erase it by drawing" {
  tab = open_circus()
  store_poster(tab, Act.seal.strokes(), is_heard: false)
  tab.click("Fat shortcut")
  tab.reload()
  expect vessel_count(tab) == 15
}

test "no change takes away work that its tab hasn't shown, and a new stroke goes on top of it" {
  set_time_limit(120s)
  button = each("Fat shortcut", "Undo", "Redo", "Clear")
  theirs = Act.seal.strokes()[..each(0, 1, 3)]
  tab = open_circus()
  for y in [300.0, 400.0] { draw_line(tab, 100, y, 100, 200ms) }
  tab.click("Undo")
  store_poster(tab, theirs, is_heard: false)

  if button == "Clear" { clear_poster(tab) } else { tab.click(button) }
  var strokes: List<Stroke> = copy theirs
  if button == "Fat shortcut" { strokes += Act.shortcut.strokes() }
  expect vessel_count(tab) == strokes.size
  expect stored_poster(tab) == save_of(strokes)
}

test "a tab that slept through some or all of another's Seal adds no second copy of it" {
  theirs = Act.seal.strokes()[..each(11, 14)]
  tab = open_circus()
  store_poster(tab, theirs, is_heard: false)
  tab.click("Seal")
  expect stored_poster(tab) == save_of(Act.seal.strokes())
  expect (announcement(tab) == ringmaster.caught_up) == (theirs.size == 14)

  // With nothing to add, the button leaves no empty step for Undo.
  tab.click("Undo")
  expect vessel_count(tab) == if theirs.size == 14 { 13 } else { 11 }
}

// The colors across the seal's neck.
fn neck_colors(tab: BrowserTab) -> List<TestColor> {
  List.filled_by(12, i => color_on(tab, "drawing", 886.0 + F64(i) * 10.0, 438))
}

test "a mended Seal is the same as a new one, and Undo brings back the color that its part had" {
  set_time_limit(120s)
  tab = open_with(Act.seal.strokes()[..11])
  wait(400ms)
  before = neck_colors(tab)
  tab.click("Seal")
  expect stored_poster(tab) == save_of(Act.seal.strokes())
  wait(5s)
  expect neck_colors(tab) != before
  click_all(tab, ["Pause", "Undo"])
  expect vessel_count(tab) == 11 and neck_colors(tab) == before
}

test "only an act's missing strokes have to fit, and they go on top, all or none" {
  set_time_limit(120s)
  others = each(186, 187)
  drawn = Act.seal.strokes()[..11] + specks(others)
  tab = open_with(drawn)
  tab.click("Seal")
  if others == 186 {
    strokes = drawn + Act.seal.strokes()[11..]
    expect vessel_count(tab) == 200 and tab.is_disabled("Seal")
    expect stored_poster(tab) == save_of(strokes)
  } else {
    expect vessel_count(tab) == 198 and tab.is_enabled("Seal")
    expect announcement(tab) == ringmaster.full_house
  }
}

test "strokes that a full device couldn't save stay up, and are saved once there's room" {
  tab = open_circus()
  tab.click("Fat shortcut")
  tab.set_storage_full(true)
  for y in [300.0, 400.0] { draw_line(tab, 100, y, 100, 200ms) }
  expect vessel_count(tab) == 3 and tab.is_visible(full_device)
  tab.set_storage_full(false)
  tab.click("Seal")
  tab.reload()
  expect vessel_count(tab) == 17
}

test "a tab keeps its poster when the save is damaged behind its back, and saves it again" {
  tab = open_circus()
  tab.click("Seal")
  tab.store(:unsent, "poster", "junk", is_heard: each(true, false))
  tab.click("Fat shortcut")
  tab.reload()
  expect vessel_count(tab) == 15
}

test "a damaged save opens as a blank poster" {
  tab = open_circus()
  tab.store(:unsent, "poster", `{"strokes":[{"pigment":"teal","dabs":[]}]}`)
  tab.reload()
  draw_line(tab, 100, 300, 300, 200ms)
  expect vessel_count(tab) == 1
}

test "no save that has lost or changed one character reads as a blank poster" {
  sound = save_of([line(100, 200, 130, 200)])
  for at in 0..sound.size {
    for stray in ["", "7", "x", " ", "]", "}", `"`] {
      expect read_poster("{sound[..at]}{stray}{sound[at + 1..]}") != Saved {}
    }
  }

  expect read_poster(save_of([])) == Saved {}
}

test "a save whose pins describe no circulation opens as a blank poster too" {
  set_time_limit(120s)
  var retouched = Circus([
    line(100, 200, 400, 200),
    line(130, 208, 370, 208),
    line(250, 214, 250, 400),
  ])
  retouched.apply(:retouch(0, :squeeze))
  sound = save_of(retouched.poster.strokes)
  tab = open_circus()
  for (from, to) in [
    (`"id":0`, `"id":0`),
    (`"id":2`, `"id":1`),
    (`"index":45`, `"index":51`),
    (`"index":45`, `"index":5`),
    (`"index":20`, `"index":0`),
    (`"host":1`, `"host":2`),
    (`"notches":-1`, `"notches":-13`),
  ] {
    tab.store(:unsent, "poster", sound.replace(from, to))
    tab.reload()
    expect vessel_count(tab) == if from == to { 3 } else { 0 }
  }
}

// Opens the page on a Lion and a banner that an earlier version saved.
fn open_older_lion(words: Str = "Leo tonight", is_full: Bool = false) -> BrowserTab {
  tab = open_blank_tab()
  tab.store(:local, "poster", save_of(Act.lion.strokes()))
  tab.store(:local, "billing", "\"{words}\"")
  tab.set_storage_full(is_full)
  tab.visit("/")
  tab.set_frame_rate(5)
  tab
}

test "an older poster and banner open as they are, reload after reload, even on a full device" {
  set_time_limit(120s)
  words = each("Leo tonight", "")
  tab = open_older_lion(words: words, is_full: each(false, true))
  for visit in 0..3 {
    if visit > 0 { tab.reload() }
    expect vessel_count(tab) == 36 and tab.is_disabled("Lion") and tab.value(banner) == words
    expect (color_on(tab, "trim", 300, 845).a == 0) == words.is_empty()
    expect not tab.is_visible(full_device)
  }
}

test "an older poster outlasts a change to its banner, even to no words or the usual ones" {
  words = each("", house_words)
  tab = open_older_lion()
  tab.type(banner, words)
  tab.reload()
  expect vessel_count(tab) == 36 and tab.value(banner) == words
}

test "an older poster is saved whole with its next stroke, and keeps its banner" {
  tab = open_older_lion()
  tab.click("Fat shortcut")
  tab.reload()
  expect vessel_count(tab) == 37 and tab.value(banner) == "Leo tonight"
  strokes = Act.lion.strokes() + Act.shortcut.strokes()
  expect stored_poster(tab) == save_of(strokes)
}

test "an older poster that's cleared stays cleared, in every tab" {
  set_time_limit(120s)
  (first, second) = (open_older_lion(), open_circus())
  clear_poster(first)
  first.reload()
  expect [first, second, open_circus()].all(tab => vessel_count(tab) == 0)
}

test "an older poster isn't brought back by a tab that slept through its Clear" {
  tab = open_older_lion()
  store_poster(tab, [], is_heard: false)
  tab.click("Fat shortcut")
  expect vessel_count(tab) == 1
}

test "an older poster and banner don't come back when the later saves are damaged" {
  tab = open_older_lion()
  for key in ["poster", "billing"] { tab.store(:unsent, key, "junk") }
  tab.reload()
  expect vessel_count(tab) == 0 and tab.value(banner) == house_words
}

test "an older poster isn't lost to changes that a full device couldn't save" {
  tab = open_older_lion(is_full: true)
  click_all(tab, ["Fat shortcut", "Seal"])
  expect vessel_count(tab) == 51
  expect tab.is_visible(full_device)
  tab.reload()
  expect vessel_count(tab) == 36
}

test "an older poster follows a tab that still runs the earlier version, until a later save" {
  is_heard = each(true, false)
  tab = open_older_lion()
  tab.store(:local, "poster", save_of(Act.seal.strokes()), is_heard: is_heard)
  expect vessel_count(tab) == if is_heard { 14 } else { 36 }
  tab.click("Fat shortcut")
  expect vessel_count(tab) == 15

  tab.click("Undo")
  tab.store(:local, "poster", save_of([]), is_heard: is_heard)
  tab.click("Redo")
  expect vessel_count(tab) == 15
}

test "tabs share the banner's words, which are kept where they outlast a crash" {
  (first, second) = (open_older_lion(), open_circus())
  first.type(banner, "Pip")
  expect second.value(banner) == "Pip" and first.stored(:unsent, "billing") == `"Pip"`
}

// The largest poster there can be, with 200 strokes of 60 dabs.
fn full_poster() -> List<Stroke> {
  List.filled_by(200, i => {
    (x, y) = (F64(50 + i * 37 % 360 + i % 2 * 730), F64(180 + i * 53 % 300))
    line(x, y, x + 10.0, y + 356.0, width: F64(3 + i % 7))
  })
}

test "a full poster refuses a stroke, until something is undone" {
  set_time_limit(120s)
  tab = open_with(full_poster())
  tab.click("Fat shortcut")
  expect vessel_count(tab) == 200 and announcement(tab) == ringmaster.full_house
  tab.click("Undo")
  tab.click("Fat shortcut")
  wait(1s)
  expect vessel_count(tab) == 200 and tab.is_disabled("Fat shortcut")
}

test "a full poster refuses an interrupted stroke too" {
  set_time_limit(120s)
  tab = open_with(full_poster())
  tab.finger_down(css(".poster"), 80, 200)
  tab.finger_move(css(".poster"), 280, 200)
  tab.cancel_touch()
  expect vessel_count(tab) == 200 and announcement(tab) == ringmaster.full_house
}

// A lane along y = 300, with 190 hairlines across the ring from it. That many dabs make the drawing
// rest for 16 frames after each repaint. Here a second has five, and each click or wait adds three.
fn open_crowded() -> BrowserTab {
  crowd = List.filled_by(190, i => line(F64(776 + i * 2), 200, F64(776 + i * 2), 560, width: 2.2))
  tab = open_with([line(100, 300, 400, 300, width: 8.0)] + crowd)
  wait(400ms)
  tab
}

test "a crowded poster shows its old color at once after Undo, though its repaints are resting" {
  set_time_limit(120s)
  tab = open_crowded()
  before = cross_section(tab)
  expect before[0] == crimson

  // This stops waiting just after a repaint, so the next rest has only begun.
  tab.click("Fat shortcut")
  expect becomes_true(6s, () => cross_section(tab)[0] != crimson)
  expect color_on(tab, "drawing", 600, 230).a == 255
  tab.click("Pause")
  tab.click("Undo")
  expect cross_section(tab) == before and color_on(tab, "drawing", 600, 230).a == 0
  wait(3s)
  expect cross_section(tab) == before
}

test "a crowded poster catches up with color that changed during a rest, and Redo brings that back" {
  set_time_limit(120s)
  tab = open_crowded()
  before = cross_section(tab)
  tab.click("Fat shortcut")
  wait(1s)
  tab.click("Pause")
  stale = cross_section(tab)
  wait(3s)
  drained = cross_section(tab)
  expect drained != stale and drained != before

  tab.click("Undo")
  expect cross_section(tab) == before
  tab.click("Redo")
  expect cross_section(tab) == drained
}

test "a crowded poster is painted again as soon as the browser hands back its canvas" {
  set_time_limit(120s)
  tab = open_crowded()
  tab.click("Fat shortcut")
  wait(400ms)
  tab.click("Pause")
  stale = cross_section(tab)
  tab.fire_event(css("canvas.drawing"), "contextrestored")
  repainted = cross_section(tab)
  wait(4s)
  expect repainted != stale and repainted == cross_section(tab)
}

test "a crowded poster shows each retouch and its Undo at once, even while paused" {
  set_time_limit(120s)
  tab = open_crowded()
  click_all(tab, ["Pause", "Retouch", "Next", "Teal"])
  var seen = List<List<TestColor>>()
  for button in ["Widen", "Widen", "Re-ink"] {
    seen.push(cross_section(tab))
    tab.click(button)
    expect not seen.has(cross_section(tab))
  }

  while seen.pop() is some(earlier) {
    tab.click("Undo")
    expect cross_section(tab) == earlier
  }
}
