// Hurry, its key, and what calls it off.
import test_tabs { BrowserTab, TestColor, becomes_true, css, wait }
import ../rules/acts { Act }
import ../rules/ringmaster
import ../rules/samples { hatching, line }
import ../rules/stroke { Stroke }
import ./gestures {
  announcement, banner, click_all, gold, open_circus, open_with, press_keys, readout, scale_of,
  store_poster, stored_poster, uninked, vessel_count,
}

with test_tabs

// The color that's painted in the middle of each of these vessels.
fn colors_of(tab: BrowserTab, strokes: [Stroke]) -> List<TestColor> {
  scale = scale_of(tab)
  strokes.map(stroke => {
    middle = stroke.dabs[stroke.dabs.size / 2].at * scale
    tab.color_at(css("canvas.drawing"), middle.x, middle.y)
  })
}

fn finishes_in_time(tab: BrowserTab) -> Bool {
  becomes_true(2s, () => announcement(tab) == ringmaster.color_is_in) and tab.is_disabled("Hurry")
}

test "on a blank poster, Hurry is disabled and H does nothing" {
  tab = open_circus()
  tab.press("h")
  wait(1s)
  expect tab.is_disabled("Hurry") and announcement(tab) == ringmaster.welcome
}

test "playing or paused, Hurry gives the Lion a reload's color, keeps the focus, and is no step" {
  set_time_limit(120s)
  is_paused = each(false, true)
  tab = open_circus()
  if is_paused { tab.click("Pause") }
  click_all(tab, ["Lion", "Hurry"])
  expect finishes_in_time(tab) and tab.is_focused("Hurry") and tab.is_visible("Play") == is_paused
  wait(400ms)
  hurried = colors_of(tab, Act.lion.strokes())
  counts = tab.texts(css(".count"))
  wait(1s)
  expect (tab.texts(css(".count")) == counts) == is_paused

  tab.click("Undo")
  expect vessel_count(tab) == 0 and tab.is_disabled("Undo")
  tab.click("Redo")
  tab.reload()
  expect colors_of(tab, Act.lion.strokes()) == hurried and not hurried.has(uninked)
}

test "after a Hurry, color arrives at its usual pace" {
  set_time_limit(120s)
  tab = open_circus()
  click_all(tab, ["Seal", "Hurry"])
  expect finishes_in_time(tab)
  tab.click("Lion")
  wait(4s)
  expect tab.is_enabled("Hurry")
}

test "Hurry goes dim if you wait, and then H has the shortcut drain the Lion" {
  set_time_limit(120s)
  strokes = Act.lion.strokes() + Act.shortcut.strokes()
  tab = open_circus()
  tab.click("Lion")
  remark = announcement(tab)
  expect tab.is_enabled("Hurry")
  wait(30s)
  expect tab.is_disabled("Hurry") and announcement(tab) == remark

  tab.click("Fat shortcut")
  expect tab.is_enabled("Hurry")
  tab.press("h")
  expect finishes_in_time(tab)
  wait(400ms)
  hurried = colors_of(tab, strokes)
  expect hurried.last() == TestColor { r: 126, g: 42, b: 132, a: 255 }
  click_all(tab, ["Retouch", "Busiest"])
  expect readout(tab) == "Vessel 37 of 37: a plum highway with 88%"
  tab.reload()
  expect colors_of(tab, strokes) == hurried and tab.is_disabled("Hurry")
}

test "a re-inked vessel is hurried to gold, and the pick and the spotlight stay" {
  set_time_limit(120s)
  tab = open_circus()
  tab.click("Seal")
  tab.reload()
  before = colors_of(tab, Act.seal.strokes())
  click_all(tab, ["Follow a cell", "Retouch", "Next", "Gold", "Re-ink"])
  star = tab.texts(css(".spotlight strong"))[0]
  tab.click("Hurry")
  expect finishes_in_time(tab)
  wait(400ms)

  after = colors_of(tab, Act.seal.strokes())
  expect after[0] == gold and after[1..] == before[1..]
  expect readout(tab) == "Vessel 1 of 14: a gold lane with 22%"
  expect tab.texts(css(".spotlight strong")) == [star]
}

test "Undo still brings back a partial color after a Hurry, and a Hurry leaves Redo" {
  set_time_limit(120s)
  tab = open_circus()
  tab.click("Lion")
  wait(8s)
  tab.click("Pause")
  wait(400ms)
  partial = colors_of(tab, Act.lion.strokes())
  click_all(tab, ["Fat shortcut", "Play", "Hurry"])
  expect finishes_in_time(tab)
  click_all(tab, ["Pause", "Undo"])
  expect colors_of(tab, Act.lion.strokes()) == partial

  click_all(tab, ["Play", "Hurry"])
  expect finishes_in_time(tab) and tab.is_enabled("Redo")
  expect colors_of(tab, Act.lion.strokes()) != partial
}

test "the Lion and 160 hairlines show their settled color within two seconds" {
  set_time_limit(180s)
  strokes = hatching() + Act.lion.strokes()
  tab = open_with(hatching())
  click_all(tab, ["Lion", "Hurry"])
  expect becomes_true(1800ms, () => announcement(tab) == ringmaster.color_is_in)
  wait(200ms)
  hurried = colors_of(tab, strokes)
  tab.reload()
  expect vessel_count(tab) == 196
    and colors_of(tab, strokes) == hurried
    and not hurried.has(uninked)
}

test "a poster that's too full to paint often still shows the end of a Hurry promptly" {
  set_time_limit(120s)
  rules = List.filled_by(60, i => line(50, F64(60 + i * 13), 1150, F64(60 + i * 13), width: 2.2))
  tab = open_with(rules)
  click_all(tab, ["Fat shortcut", "Hurry"])
  expect finishes_in_time(tab)
  wait(400ms)
  hurried = colors_of(tab, Act.shortcut.strokes())
  tab.reload()
  expect colors_of(tab, Act.shortcut.strokes()) == hurried and hurried != [uninked]
}

test "a Hurry saves nothing, and another tab keeps its pick" {
  set_time_limit(120s)
  (first, second) = (open_circus(), open_circus())
  click_all(first, ["Seal", "Pause"])
  click_all(second, ["Retouch", "Next", "Next", "Next", "Next", "Next"])
  saved = stored_poster(first) else panic("it was saved")
  click_all(first, ["Play", "Hurry"])
  expect finishes_in_time(first) and stored_poster(first) == saved
  expect readout(second).starts_with("Vessel 5 of 14:")
}

test "an H in the banner's words hurries nothing" {
  tab = open_circus()
  tab.click("Lion")
  remark = announcement(tab)
  tab.type(banner, "")
  press_keys(tab, "h o o p")
  wait(2s)
  expect tab.value(banner) == "hoop"
  expect tab.is_enabled("Hurry") and announcement(tab) == remark
}

test "holding H hurries once" {
  set_time_limit(120s)
  tab = open_circus()
  tab.click("Seal")
  tab.key_down("h")
  expect finishes_in_time(tab)
  tab.click("Lion")
  tab.key_repeat("h")
  wait(2s)
  expect tab.is_enabled("Hurry")
  tab.key_up("h")
  tab.press("h")
  expect finishes_in_time(tab)
}

type Interruption = escape | pause | play | act | retouch | undo | other_tab

test "Escape, switching Pause, or any change to the poster calls off a Hurry" {
  set_time_limit(120s)
  interruption = each(Interruption.all)
  tab = open_circus()
  if interruption == :play { tab.click("Pause") }
  click_all(tab, ["Seal", "Lion", "Retouch", "Next", "Hurry"])
  expect announcement(tab) == ringmaster.hurrying and tab.is_enabled("Hurry")
  match interruption {
    :escape => tab.press("escape")
    :pause | :play => tab.press("p")
    :act => tab.click("Fat shortcut")
    :retouch => tab.click("Squeeze")
    :undo => tab.click("Undo")
    :other_tab => store_poster(tab, [])
  }

  // A change in this tab has a remark of its own.
  remark = announcement(tab)
  expect (remark == ringmaster.called_off) == (interruption is not :act | :retouch | :undo)
  wait(1500ms)
  expect announcement(tab) == remark and tab.is_enabled("Hurry") == (interruption != :other_tab)
}

test "new words on the banner, or a second press, don't call off a Hurry" {
  set_time_limit(120s)
  tab = open_circus()
  click_all(tab, ["Seal", "Lion", "Hurry"])
  expect announcement(tab) == ringmaster.hurrying and tab.is_enabled("Hurry")
  if each(true, false) {
    tab.type(banner, "Pip")
    expect tab.value(banner) == "Pip"
  } else {
    tab.click("Hurry")
  }

  expect finishes_in_time(tab)
}
