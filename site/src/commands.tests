import json
import test_tabs { BrowserTab, open_tab, role, wait }
import ./audience { keep_scene, light_at, open_first_visit, open_theater, saved_lengths }
import ./rules/keepsake { Arrangement }

with test_tabs

test "held keys walk the chosen puppet, and lead its hand the way that they point" {
  tab = open_theater()
  tab.click("Put Dragon away")
  tab.key_down("right")
  for _ in 0..4 { tab.key_repeat("right") }
  tab.key_up("right")
  for key in ["up", "d", "w", "w", "w"] { tab.press(key) }
  wait(1.4s)
  expect (light_at(tab, 595, -140), light_at(tab, 442, -130)) == (:neither, :neither)
  expect light_at(tab, 400, -10) == :both
}

test "holding R or T does it once" {
  tab = open_theater()
  tab.click("Hare")
  for key in ["r", "t"] {
    tab.key_down(key)
    tab.key_repeat(key)
    tab.key_up(key)
  }

  expect tab.is_visible("Finish") and tab.value("Turn") == "180"
  tab.press("escape")
  expect tab.is_visible("Record Hare")
}

test "a slider keeps its arrow keys, and passes on the rest" {
  tab = open_theater()
  tab.press_in("Distance from the screen", "right")
  expect tab.value("Distance from the screen") == "20"
  for key in ["e", "e", "q"] { tab.press(key) }
  expect tab.value("Distance from the screen") == "60"
}

test "the help lists the keys" {
  tab = open_theater()
  tab.click("Help")
  expect tab.has_text(role(:dialog), "Toward the lamps")
  tab.click("On with the show")
  expect tab.count(role(:dialog)) == 0
}

test "the help explains the playbill and the show, and closing it leaves a show running" {
  tab = open_theater()
  keep_scene(tab)
  for button in ["Play show", "Help"] { tab.click(button) }
  for words in ["Keep scene", "put it on stage", "Play from here", "Next puppet", "stop the show"] {
    expect tab.has_text(role(:dialog), words)
  }

  tab.press("escape")
  expect tab.count(role(:dialog)) == 0 and tab.is_visible("Stop")
}

test "holding Escape to close the help leaves a take running" {
  tab = open_theater()
  for button in ["Record Hare", "Help"] { tab.click(button) }
  tab.key_down("escape")
  tab.key_repeat("escape")
  tab.key_up("escape")
  expect tab.count(role(:dialog)) == 0 and tab.is_visible("Finish")
}

test "no key repeats, unless it moves a rod along" {
  set_time_limit(120s)
  command =
    each(commands.filter(command => command.id is not :body(_, _) | :hand(_, _) | :depth(_)))
  is_recording = each(false, true)
  tab = open_theater()
  if is_recording { tab.click("Record Hare") }

  // The dialog takes the first press, so the page hears only the repeat.
  tab.click("Help")
  tab.key_down(command.keys)
  if tab.count(role(:dialog)) > 0 { tab.click("On with the show") }
  before = tab.screen()
  tab.key_repeat(command.keys)
  expect tab.screen() == before
}

test "P pauses only while Pause is enabled" {
  tab = open_theater()
  tab.click("Put Dragon away")
  tab.press("p")
  expect tab.is_disabled("Pause")
  tab.click("Dragon")
  tab.press("p")
  expect tab.is_enabled("Play")
}

test "with the lights down, N goes round the puppets on stage, except during a take" {
  tab = open_theater()
  for button in ["Fox", "Lights down"] { tab.click(button) }
  for name in ["Hare", "Dragon", "Fox", "Hare"] {
    tab.press("n")
    expect tab.is_visible("Record {name}")
  }

  for key in ["r", "n", "e"] { tab.press(key) }
  expect tab.is_disabled("Hare: change puppets") and tab.value("Distance from the screen") == "50"
}

fn choose_by_mouse(tab: BrowserTab, scenery: Str) {
  tab.click("Scenery")
  tab.type("Scenery", scenery)
  tab.press("escape")
}

fn hare_across(tab: BrowserTab) -> Int {
  saved = json.decode<Arrangement>(tab.stored(:local, "arrangement") else panic("nothing is saved"))
  (saved.places[0].rods else panic("Hare is recorded")).x
}

test "the keys work the puppets after scenery is chosen by the mouse" {
  set_time_limit(120s)
  tab = open_first_visit()
  choose_by_mouse(tab, "High seas")
  for key in ["p", "left", "shift+left"] { tab.press(key) }
  expect tab.is_visible(role(:button, "Play")) and hare_across(tab) == 290
  tab.press("r")
  expect tab.is_visible("Finish") and tab.value("Scenery") == "sea"
  wait(3.4s)
  choose_by_mouse(tab, "Palace")
  tab.press("r")
  expect saved_lengths(tab) == ["Hare 0.4", "Dragon 9.9"] and tab.value("Scenery") == "palace"
}

test "the scenery list has the arrows from when it's reached by Tab until it's clicked" {
  set_time_limit(120s)
  tab = open_first_visit()
  (start, key) = each(("Keep scene", "tab"), ("Sound", "shift+tab"))
  tab.press_in(start, key)
  for (arrow, scenery) in [
    ("down", "palace"), ("right", "sea"), ("down", "bare"), ("up", "sea"), ("left", "palace"),
    ("up", "forest"),
  ] {
    tab.press(arrow)
    expect tab.value("Scenery") == scenery and hare_across(tab) == 330
  }

  for button in ["Play", "Pause"] {
    tab.press("p")
    expect tab.is_visible(role(:button, button)) and tab.value("Scenery") == "forest"
  }

  choose_by_mouse(tab, "High seas")
  tab.press("right")
  expect tab.value("Scenery") == "sea" and hare_across(tab) == 370
}

// There's one of each kind of control that isn't typed in.
test "whichever control has the focus, a letter does just what it does when none has" {
  set_time_limit(240s)
  control = each("Scenery", "Sound", "Silver lamp", "Brass lamp across")
  (tab, unfocused) = (open_tab("/"), open_tab("/", browser: "other"))
  tab.focus(control)
  for letter in "zyxwvutsrqponmlkjihgfedcba".chars {
    for key in ["{letter}", "shift+{letter}"] {
      for either in [tab, unfocused] { either.press(key) }
    }

    expect tab.screen() == unfocused.screen()
    expect tab.stored(:local, "arrangement") == unfocused.stored(:local, "arrangement")
  }
}
