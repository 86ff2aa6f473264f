import json
import test_tabs { BrowserTab, open_tab, role, wait }
import ../audience { open_first_visit, open_theater, saved_lengths }
import ../rules/keepsake { Arrangement }

with test_tabs

test "a slider keeps its arrow keys, and passes on the rest" {
  tab = open_theater()
  tab.press_in("Distance from the screen", "right")
  expect tab.value("Distance from the screen") == "20"
  for key in ["e", "e", "q"] { tab.press(key) }
  expect tab.value("Distance from the screen") == "60"
}

fn choose_by_mouse(tab: BrowserTab, scenery: Str) {
  tab.click("Scenery")
  tab.type("Scenery", scenery)
  tab.press("escape")
}

fn hare_across(tab: BrowserTab) -> Int {
  saved = json.decode<Arrangement>(tab.stored(:local, "arrangement") else panic("nothing is saved"))
  (saved.places[0].rods else panic("Hare is recorded")).x
}

test "the keys work the puppets after scenery is chosen by the mouse" {
  set_time_limit(120s)
  tab = open_first_visit()
  choose_by_mouse(tab, "High seas")
  for key in ["p", "left", "shift+left"] { tab.press(key) }
  expect tab.is_visible(role(:button, "Play")) and hare_across(tab) == 290
  tab.press("r")
  expect tab.is_visible("Finish") and tab.value("Scenery") == "sea"
  wait(3.4s)
  choose_by_mouse(tab, "Palace")
  tab.press("r")
  expect saved_lengths(tab) == ["Hare 0.4", "Dragon 9.9"] and tab.value("Scenery") == "palace"
}

test "the scenery list has the arrows from when it's reached by Tab until it's clicked" {
  set_time_limit(120s)
  tab = open_first_visit()
  (start, key) = each(("Keep scene", "tab"), ("Sound", "shift+tab"))
  tab.press_in(start, key)
  for (arrow, scenery) in [
    ("down", "palace"), ("right", "sea"), ("down", "bare"), ("up", "sea"), ("left", "palace"),
    ("up", "forest"),
  ] {
    tab.press(arrow)
    expect tab.value("Scenery") == scenery and hare_across(tab) == 330
  }

  for button in ["Play", "Pause"] {
    tab.press("p")
    expect tab.is_visible(role(:button, button)) and tab.value("Scenery") == "forest"
  }

  choose_by_mouse(tab, "High seas")
  tab.press("right")
  expect tab.value("Scenery") == "sea" and hare_across(tab) == 370
}

// There's one of each kind of control that isn't typed in.
test "whichever control has the focus, a letter does just what it does when none has" {
  set_time_limit(240s)
  control = each("Scenery", "Sound", "Silver lamp", "Brass lamp across")
  (tab, unfocused) = (open_tab("/"), open_tab("/", browser: "other"))
  tab.focus(control)
  for letter in "zyxwvutsrqponmlkjihgfedcba".chars {
    for key in ["{letter}", "shift+{letter}"] {
      for either in [tab, unfocused] { either.press(key) }
    }

    expect tab.screen() == unfocused.screen()
    expect tab.stored(:local, "arrangement") == unfocused.stored(:local, "arrangement")
  }
}
