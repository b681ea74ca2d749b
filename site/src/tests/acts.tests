// The ready-made acts, and mending one that has lost some of its vessels.
import test_tabs { BrowserTab, TestColor, wait }
import ../rules/acts { Act }
import ../rules/ringmaster
import ../rules/samples { specks }
import ./gestures {
  announcement, click_all, color_on, open_circus, open_with, readout, save_of, stored_poster,
  vessel_count,
}

with test_tabs

test "an act can't be brought on twice" {
  tab = open_circus()
  tab.double_click("Fat shortcut")
  expect vessel_count(tab) == 1 and tab.is_disabled("Fat shortcut") and tab.is_enabled("Lion")
}

test "a partly undone act is made whole by its button, in one step" {
  tab = open_circus()
  tab.click("Seal")
  tab.reload()
  for _ in 0..3 { tab.click("Undo") }
  tab.reload()
  expect vessel_count(tab) == 11 and tab.is_enabled("Seal")
  tab.click("Seal")
  expect vessel_count(tab) == 14 and tab.is_disabled("Seal")
  tab.click("Undo")
  expect vessel_count(tab) == 11 and tab.is_enabled("Seal")
}

// The colors across the seal's neck.
fn neck_colors(tab: BrowserTab) -> List<TestColor> {
  List.filled_by(12, i => color_on(tab, "drawing", 886.0 + F64(i) * 10.0, 438))
}

test "a mended Seal is the same as a new one, and Undo brings back the color that its part had" {
  set_time_limit(120s)
  tab = open_with(Act.seal.strokes()[..11])
  wait(400ms)
  before = neck_colors(tab)
  tab.click("Seal")
  expect stored_poster(tab) == save_of(Act.seal.strokes())
  wait(5s)
  expect neck_colors(tab) != before
  click_all(tab, ["Pause", "Undo"])
  expect vessel_count(tab) == 11 and neck_colors(tab) == before
}

test "only an act's missing strokes have to fit, and they go on top, all or none" {
  set_time_limit(120s)
  others = each(186, 187)
  drawn = Act.seal.strokes()[..11] + specks(others)
  tab = open_with(drawn)
  tab.click("Seal")
  if others == 186 {
    strokes = drawn + Act.seal.strokes()[11..]
    expect vessel_count(tab) == 200 and tab.is_disabled("Seal")
    expect stored_poster(tab) == save_of(strokes)
  } else {
    expect vessel_count(tab) == 198 and tab.is_enabled("Seal")
    expect announcement(tab) == ringmaster.full_house
  }
}

test "a retouched Seal is still whole, and a removed vessel leaves just the room to bring it back" {
  set_time_limit(120s)
  tab = open_with(Act.seal.strokes() + specks(186))
  tab.click("Retouch")
  click_all(tab, ["Next", "Squeeze", "Squeeze", "Squeeze", "Squeeze", "Next", "Re-ink"])
  expect tab.is_disabled("Seal")
  tab.reload()
  expect tab.is_disabled("Seal")
  click_all(tab, ["Retouch", "Next", "Next", "Next", "Remove", "Seal", "Previous"])
  for vessel in [
    "200 of 200: a cobalt lane",
    "1 of 200: a cobalt hairline",
    "2 of 200: a crimson",
  ] {
    expect readout(tab).starts_with("Vessel {vessel}") and tab.is_disabled("Seal")
    tab.click("Next")
  }
}
