import test_tabs { BrowserTab, css, wait }
import ../audience { open_by_touch, open_first_visit }

with test_tabs

fn hint_in(tab: BrowserTab) -> Text { tab.texts(css("#hint")).join("") }

test "the hint leads through a take, and an empty stage has nobody to record" {
  set_time_limit(120s)
  tab = open_first_visit()
  tab.click("Record Hare")
  expect hint_in(tab) == "Places, please! Take hold of Hare."
  wait(3.4s)
  expect hint_in(tab) == "Recording Hare’s rods. Act your part, and then press Finish."
  for button in ["Cancel", "Put Hare away", "Put Dragon away"] { tab.click(button) }
  expect hint_in(tab) == "Pick a puppet from the basket." and tab.is_disabled("Record")
  before = tab.screen()
  tab.press("r")
  expect tab.screen() == before
}

test "on a touch screen, the hint names the slider in place of the wheel" {
  expect hint_in(open_by_touch(390, 844))
    == "Drag Hare’s shadow, or its ringed hand. Slide it toward the lamps to make it loom."
}
