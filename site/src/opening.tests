// What the ringmaster says as the page opens, on saves that are sound and saves that aren't.
import test_tabs { open_blank_tab, wait }
import ./gestures { announcement, click_all, open_circus, vessel_count }
import ./rules/ringmaster { welcome }

with test_tabs

const banner = "Words on the banner"
const house_words = "200 red cells ★ one heart ★ no intermission"
const no_poster = "Alas! The saved poster couldn't be read, so this one is blank."
const no_words = "Alas! The banner's words couldn't be read, so it has the usual ones."

test "a Seal that's cut short is owned up to at each opening, until it has been replaced" {
  tab = open_circus()
  tab.click("Seal")
  sound = tab.stored(:unsent, "poster") else panic("the Seal was saved")
  damaged = sound.first_bytes(sound.size - 200)
  tab.store(:unsent, "poster", damaged)
  for _ in 0..2 {
    tab.reload()
    wait(1s)
    expect vessel_count(tab) == 0 and announcement(tab) == no_poster
    expect tab.stored(:unsent, "poster") == damaged and tab.stored_keys(:unsent) == ["poster"]
  }

  tab.click("Fat shortcut")
  tab.reload()
  expect vessel_count(tab) == 1 and announcement(tab) == welcome
}

test "a first visit gets the usual welcome, and so does a reload after Clear" {
  tab = open_circus()
  expect announcement(tab) == welcome
  click_all(tab, ["Seal", "Clear", "Clear it"])
  tab.reload()
  expect vessel_count(tab) == 0 and announcement(tab) == welcome
}

test "an earlier version's damaged poster is owned up to" {
  tab = open_blank_tab()
  tab.store(:local, "poster", `{"strokes":[{"pig`)
  tab.visit("/")
  expect vessel_count(tab) == 0 and announcement(tab) == no_poster
}

test "damaged words for the banner are owned up to, unless the poster is damaged too" {
  tab = open_circus()
  tab.click("Seal")
  tab.store(:unsent, "billing", `"Leo ton`)
  tab.reload()
  expect vessel_count(tab) == 14 and tab.value(banner) == house_words
  expect announcement(tab) == no_words
  tab.store(:unsent, "poster", "junk")
  tab.reload()
  expect vessel_count(tab) == 0 and announcement(tab) == no_poster
}
