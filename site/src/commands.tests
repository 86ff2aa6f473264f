import test_tabs { role, wait }
import ./audience { light_at, open_theater }

with test_tabs

test "held keys walk the chosen puppet, and lead its hand the way that they point" {
  tab = open_theater()
  tab.click("Put Dragon away")
  tab.key_down("right")
  for _ in 0..4 { tab.key_repeat("right") }
  tab.key_up("right")
  for key in ["up", "d", "w", "w", "w"] { tab.press(key) }
  wait(1.4s)
  expect (light_at(tab, 595, -140), light_at(tab, 442, -130)) == (:neither, :neither)
  expect light_at(tab, 400, -10) == :both
}

test "holding R or T does it once" {
  tab = open_theater()
  tab.click("Hare")
  for key in ["r", "t"] {
    tab.key_down(key)
    tab.key_repeat(key)
    tab.key_up(key)
  }

  expect tab.is_visible("Finish") and tab.value("Turn") == "180"
  tab.press("escape")
  expect tab.is_visible("Record Hare")
}

test "holding Escape to close the help leaves a take running" {
  tab = open_theater()
  for button in ["Record Hare", "Help"] { tab.click(button) }
  tab.key_down("escape")
  tab.key_repeat("escape")
  tab.key_up("escape")
  expect tab.count(role(:dialog)) == 0 and tab.is_visible("Finish")
}

test "no key repeats, unless it moves a rod along" {
  set_time_limit(120s)
  command =
    each(commands.filter(command => command.id is not :body(_, _) | :hand(_, _) | :depth(_)))
  is_recording = each(false, true)
  tab = open_theater()
  if is_recording { tab.click("Record Hare") }

  // The dialog takes the first press, so the page hears only the repeat.
  tab.click("Help")
  tab.key_down(command.keys)
  if tab.count(role(:dialog)) > 0 { tab.click("On with the show") }
  before = tab.screen()
  tab.key_repeat(command.keys)
  expect tab.screen() == before
}

test "P pauses only while Pause is enabled" {
  tab = open_theater()
  tab.click("Put Dragon away")
  tab.press("p")
  expect tab.is_disabled("Pause")
  tab.click("Dragon")
  tab.press("p")
  expect tab.is_enabled("Play")
}

test "with the lights down, N goes round the puppets on stage, except during a take" {
  tab = open_theater()
  for button in ["Fox", "Lights down"] { tab.click(button) }
  for name in ["Hare", "Dragon", "Fox", "Hare"] {
    tab.press("n")
    expect tab.is_visible("Record {name}")
  }

  for key in ["r", "n", "e"] { tab.press(key) }
  expect tab.is_disabled("Hare: change puppets") and tab.value("Distance from the screen") == "50"
}
