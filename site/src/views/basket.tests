import test_tabs { css }
import ../audience { cast_in, light_at, open_theater, screen, wait_for_paint }

with test_tabs

test "a puppet comes on once, however often it's picked" {
  tab = open_theater()
  tab.click("Fox")
  tab.click("Fox")
  expect tab.name_of(screen()) == "The cotton screen, with 6 shadows"
  expect cast_in(tab) == ["Fox on stage", "Hare on stage", "Dragon recorded"]
  expect tab.texts(css(".puppet-panel h2")) == ["Fox"]
}

test "the controls pass to whoever is left, until the stage is empty" {
  tab = open_theater()
  tab.click("Put Hare away")
  wait_for_paint()
  expect light_at(tab, 395, -100) == :both
  expect tab.texts(css(".puppet-panel h2")) == ["Dragon"]
  expect tab.is_disabled("Turn round") and tab.is_disabled("Distance from the screen")
  tab.click("Put Dragon away")
  expect tab.is_visible("Nobody is on stage.")
  expect tab.name_of(screen()) == "The cotton screen, with 0 shadows"
}

test "a puppet in the basket shows whether it has a recording" {
  tab = open_theater()
  for button in ["Put Hare away", "Put Dragon away"] { tab.click(button) }
  expect tab.texts("Hare") == ["Hare in the basket"]
  expect tab.texts("Dragon") == ["Dragon in basket, recorded"]
}
