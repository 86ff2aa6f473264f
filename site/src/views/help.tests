import test_tabs { role }
import ../audience { keep_scene, open_theater }

with test_tabs

test "the help lists the keys" {
  tab = open_theater()
  tab.click("Help")
  expect tab.has_text(role(:dialog), "Toward the lamps")
  tab.click("On with the show")
  expect tab.count(role(:dialog)) == 0
}

test "the help explains the playbill and the show, and closing it leaves a show running" {
  tab = open_theater()
  keep_scene(tab)
  for button in ["Play show", "Help"] { tab.click(button) }
  for words in ["Keep scene", "put it on stage", "Play from here", "Next puppet", "stop the show"] {
    expect tab.has_text(role(:dialog), words)
  }

  tab.press("escape")
  expect tab.count(role(:dialog)) == 0 and tab.is_visible("Stop")
}
