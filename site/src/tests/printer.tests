// The banner's words, and Save poster.
import test_tabs { becomes_true, wait }
import ./gestures { banner, color_on, open_circus }

with test_tabs

test "the banner goes when it has no words, and typing a P there doesn't pause the show" {
  tab = open_circus()
  tab.type(banner, "p")
  wait(400ms)
  expect color_on(tab, "trim", 300, 845).a == 255 and tab.is_visible("Pause")
  tab.type(banner, " ")
  wait(400ms)
  expect color_on(tab, "trim", 300, 845).a == 0
}

test "the saved poster is a large PNG, which has the drawing but not the spotlight" {
  set_time_limit(120s)
  tab = open_circus()
  tab.click("Pause")
  for saves, button in ["Crimson", "Follow a cell", "Lion"] {
    tab.click(button)
    tab.click("Save poster")
    expect becomes_true(10s, () => tab.downloads().size > saves)
  }

  [blank, spotlit, lion] = tab.downloads() else panic("there were three saves")
  expect lion.name == "circulating-circus.png" and lion.body[1..4] == "PNG".bytes
  expect lion.body.be32(16) == 2400 and lion.body.be32(20) == 1800
  expect blank.body == spotlit.body and blank.body != lion.body
}

test "the banner keeps the first 60 of the letters that are pasted, after a reload too" {
  letters = "abcdefg".repeat(10)
  tab = open_circus()
  tab.type(banner, "")
  tab.paste(banner, letters)
  expect tab.value(banner) == letters[..60]
  tab.reload()
  expect tab.value(banner) == letters[..60]
}
