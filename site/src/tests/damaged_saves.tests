// Saves that can't be read, and what the ringmaster says as the page opens.
import test_tabs { BrowserTab, TabStorageArea, open_blank_tab, wait }
import ../rules/circus { Circus }
import ../rules/ringmaster { welcome }
import ../rules/samples { line }
import ../rules/save { Saved, read_poster }
import ./gestures {
  announcement, banner, clear_poster, draw_line, house_words, open_circus, open_older_lion, save_of,
  stored_poster, vessel_count,
}

with test_tabs

const no_poster = "Alas! The saved poster couldn't be read, so this one is blank."
const no_words = "Alas! The banner's words couldn't be read, so it has the usual ones."

test "a Seal that's cut short is owned up to at each opening, until it has been replaced" {
  tab = open_circus()
  tab.click("Seal")
  sound = stored_poster(tab) else panic("the Seal was saved")
  damaged = sound.first_bytes(sound.size - 200)
  tab.store(:unsent, "poster", damaged)
  for _ in 0..2 {
    tab.reload()
    wait(1s)
    expect vessel_count(tab) == 0 and announcement(tab) == no_poster
    expect stored_poster(tab) == damaged and tab.stored_keys(:unsent) == ["poster"]
  }

  tab.click("Fat shortcut")
  tab.reload()
  expect vessel_count(tab) == 1 and announcement(tab) == welcome
}

test "a first visit gets the usual welcome, and so does a reload after Clear" {
  tab = open_circus()
  expect announcement(tab) == welcome
  tab.click("Seal")
  clear_poster(tab)
  tab.reload()
  expect vessel_count(tab) == 0 and announcement(tab) == welcome
}

test "an earlier version's damaged poster is owned up to" {
  tab = open_blank_tab()
  tab.store(:local, "poster", `{"strokes":[{"pig`)
  tab.visit("/")
  expect vessel_count(tab) == 0 and announcement(tab) == no_poster
}

test "damaged words for the banner are owned up to, unless the poster is damaged too" {
  tab = open_circus()
  tab.click("Seal")
  tab.store(:unsent, "billing", `"Leo ton`)
  tab.reload()
  expect vessel_count(tab) == 14 and tab.value(banner) == house_words
  expect announcement(tab) == no_words
  tab.store(:unsent, "poster", "junk")
  tab.reload()
  expect vessel_count(tab) == 0 and announcement(tab) == no_poster
}

type Save = missing | sound | damaged

// A poster with one vessel.
const dash = `{"strokes":[{"pigment":"teal","dabs":[{"at":{"x":90,"y":90},"width":8},{"at":{"x":96,"y":90},"width":8}]}]}`

fn keep(tab: BrowserTab, area: TabStorageArea, key: Str, save: Save) {
  whole = if key == "poster" { dash } else { `"Pip"` }
  text: Str? = match save {
    :missing => none
    :sound => whole
    :damaged => whole.first_bytes(4)
  }

  tab.store(area, key, text)
}

test "he speaks of just the saves that would have opened, and of the poster first" {
  set_time_limit(120s)
  (key, other_key) = each(("poster", "billing"), ("billing", "poster"))
  other = each(Save.sound, :damaged)
  tab = open_circus()
  keep(tab, :unsent, other_key, other)
  for (later, older) in Save.all.flat_map(a => Save.all.map(b => (a, b))) {
    keep(tab, :unsent, key, later)
    keep(tab, :local, key, older)
    tab.reload()

    // An earlier version's save opens only if there's no later one.
    opened = if later == :missing { older } else { later }
    (poster, words) = if key == "poster" { (opened, other) } else { (other, opened) }
    expect vessel_count(tab) == if poster == :sound { 1 } else { 0 }
    expect tab.value(banner) == if words == :sound { "Pip" } else { house_words }
    expect announcement(tab) == match (poster, words) {
      (:damaged, _) => no_poster
      (_, :damaged) => no_words
      else => welcome
    }
  }
}

test "wherever a save is cut short or garbled, the page never opens blank without a word" {
  set_time_limit(120s)
  (area, is_cut) = each<(TabStorageArea, Bool)>((:unsent, true), (:unsent, false), (:local, false))
  tab = open_circus()
  for at in 0..dash.size by 7 {
    damaged: Text = if is_cut { dash[..at] } else { "{dash[..at]}7{dash[at + 1..]}" }
    tab.store(area, "poster", damaged)
    tab.reload()
    expect announcement(tab) == if vessel_count(tab) == 0 { no_poster } else { welcome }
    expect tab.stored(area, "poster") == damaged
  }
}

test "he stops saying so when a readable save arrives" {
  set_time_limit(120s)
  (area, arrives_in) =
    each<(TabStorageArea, TabStorageArea)>((:unsent, :unsent), (:local, :local), (:local, :unsent))
  tab = open_circus()
  for key in ["poster", "billing"] { keep(tab, area, key, :damaged) }
  tab.reload()
  expect announcement(tab) == no_poster
  (poster, vessels) = each((dash, 1), (save_of([]), 0))
  tab.store(arrives_in, "poster", poster)
  expect vessel_count(tab) == vessels and announcement(tab) == no_words
  keep(tab, arrives_in, "billing", :sound)
  expect tab.value(banner) == "Pip" and announcement(tab) == welcome
}

test "new words replace damaged ones, in every tab that spoke of them" {
  first = open_circus()
  keep(first, :unsent, "billing", :damaged)
  first.reload()
  second = open_circus()
  expect [first, second].all(tab => announcement(tab) == no_words)
  first.type(banner, "Pip")
  expect [first, second].all(tab => announcement(tab) == welcome)
}

test "a tab that's already open keeps its poster and its words, and reports no loss" {
  area = each(TabStorageArea.unsent, :local)
  tab = open_circus()
  for key in ["poster", "billing"] { keep(tab, area, key, :sound) }
  tab.reload()
  for key in ["poster", "billing"] { keep(tab, area, key, :damaged) }
  expect vessel_count(tab) == 1 and tab.value(banner) == "Pip" and announcement(tab) == welcome
}

test "a damaged save opens as a blank poster" {
  tab = open_circus()
  tab.store(:unsent, "poster", `{"strokes":[{"pigment":"teal","dabs":[]}]}`)
  tab.reload()
  draw_line(tab, 100, 300, 300, 200ms)
  expect vessel_count(tab) == 1
}

test "no save that has lost or changed one character reads as a blank poster" {
  sound = save_of([line(100, 200, 130, 200)])
  for at in 0..sound.size {
    for stray in ["", "7", "x", " ", "]", "}", `"`] {
      expect read_poster("{sound[..at]}{stray}{sound[at + 1..]}") != Saved {}
    }
  }

  expect read_poster(save_of([])) == Saved {}
}

test "a save whose pins describe no circulation opens as a blank poster too" {
  set_time_limit(120s)
  var retouched = Circus([
    line(100, 200, 400, 200),
    line(130, 208, 370, 208),
    line(250, 214, 250, 400),
  ])
  retouched.apply(:retouch(0, :squeeze))
  sound = save_of(retouched.poster.strokes)
  tab = open_circus()
  for (from, to) in [
    (`"id":0`, `"id":0`),
    (`"id":2`, `"id":1`),
    (`"index":45`, `"index":51`),
    (`"index":45`, `"index":5`),
    (`"index":20`, `"index":0`),
    (`"host":1`, `"host":2`),
    (`"notches":-1`, `"notches":-13`),
  ] {
    tab.store(:unsent, "poster", sound.replace(from, to))
    tab.reload()
    expect vessel_count(tab) == if from == to { 3 } else { 0 }
  }
}

test "an older poster and banner don't come back when the later saves are damaged" {
  tab = open_older_lion()
  for key in ["poster", "billing"] { tab.store(:unsent, key, "junk") }
  tab.reload()
  expect vessel_count(tab) == 0 and tab.value(banner) == house_words
}

test "a tab keeps its poster when the save is damaged behind its back, and saves it again" {
  tab = open_circus()
  tab.click("Seal")
  tab.store(:unsent, "poster", "junk", is_heard: each(true, false))
  tab.click("Fat shortcut")
  tab.reload()
  expect vessel_count(tab) == 15
}
