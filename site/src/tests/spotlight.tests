// The roll call, and the spotlight that follows a cell.
import test_tabs { BrowserTab, becomes_true, css, wait }
import ./gestures {
  announcement, click_all, click_at, color_on, draw_line, open_circus, vessel_count,
}

with test_tabs

fn counts(tab: BrowserTab) -> List<Int> { tab.texts(css(".count")).filter_map(it => it.to_int()) }

fn marked_stops(tab: BrowserTab) -> List<Text> { tab.texts(css("[aria-current=step]")) }

fn lists_chute(tab: BrowserTab) -> Bool { tab.texts(css(".stop")).has("chute") }

test "the roll call finds all 200, and Undo sends home just those who were out" {
  tab = open_circus()
  expect tab.texts(css(".stage")) == ["Right heart", "Lungs", "Left heart", "Drawing"]
  wait(6s)
  expect counts(tab) == [176, 0, 24, 0]

  draw_line(tab, 100, 300, 300, 1s)
  wait(7s)
  tab.click("Pause")
  paused = counts(tab)
  wait(1s)
  expect counts(tab) == paused and paused.sum() == 200 and paused.all(count => count > 0)

  tab.click("Undo")
  expect announcement(tab) == "Reeled in, with {paused[3]} passengers sent home."
  tab.click("Play")
  wait(2s)
  expect counts(tab).sum() == 200 and counts(tab)[3] == 0
}

test "the spotlight follows a cell chamber by chamber, and round again" {
  set_time_limit(120s)
  tab = open_circus()
  tab.click("Fat shortcut")
  tab.click("Follow a cell")
  wait(400ms)
  var stops = List<Text>()
  while not tab.has_text(css(".spotlight p"), "on trip 2") {
    stop = marked_stops(tab)[0]
    if stops.last() != stop { stops.push(stop) }
    wait(400ms)
  }

  expect stops == ["atrium", "ventricle", "tent", "atrium", "ventricle", "flight", "vessel", "vein"]
  expect tab.texts(css(".spotlight p"))
    == ["The Great Globina files into the right atrium, on trip 2."]
}

test "a click on a cell lights it and dims the rest, and a click on bare paper ends that" {
  tab = open_circus()

  // Cell 99 sits in the back row on the right, 160 from the ring's center.
  click_at(tab, 760, 500)
  wait(400ms)
  expect tab.texts(css(".spotlight p")) == ["Little Cerise waits ringside, on trip 1."]
  expect color_on(tab, "troupe", 805, 510).a == 0 and color_on(tab, "troupe", 900, 510).a > 100

  click_at(tab, 1000, 700)
  wait(400ms)
  expect tab.is_visible("Follow a cell") and color_on(tab, "troupe", 900, 510).a == 0
  expect vessel_count(tab) == 0
}

// What the spotlight says of its cell, without the name or the trip.
fn news(tab: BrowserTab) -> Text {
  name = tab.texts(css(".spotlight strong"))[0]
  tab.texts(css(".spotlight p"))[0][name.size + 1..].cut(',').0
}

test "through the lungs, the words say in turn where the cell is going, is and has been" {
  set_time_limit(120s)
  tab = open_circus()
  click_all(tab, ["Pause", "Lion"])

  // Cells 0 and 1 sit on either side of the gate, and go to different tents.
  (x, name) = each((591.0, "The Great Globina"), (609.0, "Madame Ruby"))
  click_at(tab, x, 648)
  expect tab.texts(css(".spotlight strong")) == [name]
  tab.click("Play")
  expect becomes_true(9s, () => news(tab) == "drops through the right ventricle")
  var heard = List<Text>()
  while heard.last() != "bounds into the left atrium" {
    wait(200ms)
    words = news(tab)
    if heard.last() != words { heard.push(words) }
    is_in_lungs = not words.contains("ventricle") and not words.contains("atrium")
    expect (marked_stops(tab) == ["tent"]) == is_in_lungs
    if is_in_lungs { expect counts(tab)[1] > 0 }
  }

  expect heard == [
    "drops through the right ventricle",
    "is on its way to a lung tent",
    "collects oxygen in a lung tent",
    "is carrying oxygen to the left heart",
    "bounds into the left atrium",
  ]
}

test "out of the ring, the words and the roll call go from flight to vessel to vein" {
  set_time_limit(120s)
  tab = open_circus()
  click_all(tab, ["Fat shortcut", "Follow a cell"])
  var heard = List<(Text, Text)>()
  while not tab.has_text(css(".spotlight p"), "on trip 2") {
    expect not lists_chute(tab)
    now = (marked_stops(tab)[0], news(tab))
    if heard.last() != now { heard.push(now) }
    wait(200ms)
  }

  expect heard[heard.size - 3..] == [
    ("flight", "is fired from the cannon"),
    ("vessel", "spends its load inking your line"),
    ("vein", "takes a vein home"),
  ]
}

test "a cell whose vessel is undone parachutes, and the roll call lists a chute just for that" {
  set_time_limit(120s)
  tab = open_circus()
  click_all(tab, ["Fat shortcut", "Follow a cell"])
  while marked_stops(tab) != ["vessel"] { wait(200ms) }
  tab.press("p")
  expect marked_stops(tab) == ["vessel"] and not lists_chute(tab)

  tab.click("Undo")
  expect tab.has_text(css(".spotlight p"), "parachutes back to its seat, on trip 1.")
  expect marked_stops(tab) == ["chute"] and lists_chute(tab)

  tab.click("Play")
  expect becomes_true(3s, () => marked_stops(tab) != ["chute"])
  expect tab.has_text(css(".spotlight p"), "waits ringside, on trip 1.")
  expect marked_stops(tab) == ["seat"] and not lists_chute(tab)
}
