import json
import random
import test_tabs { BrowserTab, css, role, wait }
import ./audience {
  cast_in, enter_seconds, fox_scene, keep_scene, open_first_visit, open_playbill,
  open_reworked_stage, open_theater, open_two_scenes, playbill_in, record, red_in_picture,
  saved_lengths, saved_scene, undo,
}

with test_tabs

test "kept scenes are listed with their titles and lengths, after a reload too" {
  set_time_limit(120s)
  tab = open_two_scenes()
  for _ in 0..2 {
    expect playbill_in(tab) == ["The dragon comes, 9.9 s", "Scene 2, 5.0 s"]
    tab.reload()
  }
}

test "a scene's picture shows its opening, whenever it was kept" {
  set_time_limit(120s)
  tab = open_theater()
  wait(5s)
  keep_scene(tab)
  tab.click("Put Dragon away")
  keep_scene(tab)

  // Dragon's neck is here only at the start of its dance.
  expect red_in_picture(tab, "Scene 1", -290, -115) < 90
  expect red_in_picture(tab, "Scene 2", -290, -115) > 150
}

test "a title stops at 40 characters, and typing one works no puppet" {
  set_time_limit(120s)
  tab = open_theater()
  keep_scene(tab, title: "part".repeat(11))
  expect playbill_in(tab) == ["{"part".repeat(10)}, 9.9 s"]
  expect tab.is_visible("Record Hare") and tab.is_visible("Pause") and tab.value("Turn") == "0"
  tab.type("Title of scene 1", "")
  expect playbill_in(tab) == ["Scene 1, 9.9 s"]
}

const long_title = "Hare and the Dragon go to see the King"

// Titles a scene, and puts the caret after this many of its characters.
fn open_title(title: Str, caret: Int) -> BrowserTab {
  tab = open_playbill([fox_scene(1)])
  tab.type("Title of scene 1", title)
  tab.press("ctrl+home")
  for _ in 0..caret { tab.press("right") }
  tab
}

fn press_each(tab: BrowserTab, text: Str) {
  for letter in text.chars {
    tab.press(if letter == ' ' { "space" } else { "{letter}" })
  }
}

test "what doesn't fit is left out of what's typed or pasted at a title's start" {
  set_time_limit(120s)
  tab = open_title(long_title, 0)
  if each(true, false) {
    press_each(tab, "Brave ")
  } else {
    tab.paste("Title of scene 1", "Brave ")
  }

  expect playbill_in(tab) == ["Br{long_title}, 0.1 s"]

  // The caret is still after what was taken.
  for key in ["backspace", "y"] { tab.press(key) }
  tab.reload()
  expect playbill_in(tab) == ["By{long_title}, 0.1 s"]
}

test "a word that's typed over another has that one's room" {
  set_time_limit(120s)
  tab = open_title(long_title, 13)
  for _ in 0..6 { tab.press("shift+right") }
  press_each(tab, each("Elephant", "Elephants"))
  expect playbill_in(tab) == ["Hare and the Elephant go to see the King, 0.1 s"]
}

test "wherever a title is edited, it loses only what was selected, and takes all that fits" {
  set_time_limit(240s)
  var dice = random.new(1)
  alphabet: List<Text> = ["a", "b", " ", "é", "🐉", "👩‍👧", "🇫🇷"]
  var title = List.filled_by(38, _ => alphabet[dice.below(alphabet.size)])
  tab = open_playbill([fox_scene(1)])
  tab.paste("Title of scene 1", title.join(""))
  for _ in 0..20 {
    (skipped, selected, is_from_start) = (dice.below(4), dice.below(4), dice.below(2) == 0)
    (end, arrow) = if is_from_start { ("ctrl+home", "right") } else { ("ctrl+end", "left") }
    tab.press(end)
    for step in 0..skipped + selected {
      tab.press(if step < skipped { arrow } else { "shift+{arrow}" })
    }

    pasted = List.filled_by(1 + dice.below(4), _ => alphabet[dice.below(alphabet.size)])
    tab.paste("Title of scene 1", pasted.join(""))

    var caret = if is_from_start { skipped } else { title.size - skipped - selected }
    title.remove_range(caret, caret + selected)
    for character in pasted {
      if title.size == 40 { break }
      title.insert(caret, character)
      caret += 1
    }

    expect tab.value("Title of scene 1") == title.join("")

    // Backspace shows where the caret is.
    tab.press("backspace")
    _ = title.remove(caret - 1)
    expect tab.value("Title of scene 1") == title.join("")
  }
}

test "a long title shows whole on its card, and takes no line break" {
  set_time_limit(120s)
  tab = open_playbill([fox_scene(1)])
  field = "Title of scene 1"
  one_line = tab.bounding_box(field).height
  for width in [1280, 360] {
    tab.resize(width, 800)
    for title in ["Hare begs the King for help", "W".repeat(40)] {
      tab.type(field, title)
      expect tab.value(field) == title and not tab.overflows_horizontally(field)
      expect not tab.overflows_horizontally(css("html"))
    }

    // Forty of the widest letter need three lines.
    expect tab.bounding_box(field).height > 1.8 * one_line
  }

  tab.type(field, "")
  tab.paste(field, "Hare\nbegs")
  for key in ["enter", "shift+enter"] { tab.press(key) }
  expect playbill_in(tab) == ["Hare begs, 0.1 s"]
}

test "a double click keeps one scene, and none is kept during a take" {
  tab = open_theater()
  expect playbill_in(tab) == []
  tab.double_click("Keep scene")
  expect playbill_in(tab) == ["Scene 1, 9.9 s"]
  tab.click("Record Hare")
  expect tab.is_disabled("Keep scene")
}

test "scenes that are kept in two tabs are all there, in the order that they were kept" {
  set_time_limit(120s)
  (first, second) = (open_first_visit(), open_first_visit())
  keep_scene(first)
  second.type("Scenery", "Palace")
  keep_scene(second)
  for tab in [first, second] {
    tab.reload()
    expect playbill_in(tab) == ["Scene 1, 9.9 s", "Scene 2, 9.9 s"]

    // The wood has open sky here, and the palace has its arch.
    expect red_in_picture(tab, "Scene 1", 200, -420) > 150
    expect red_in_picture(tab, "Scene 2", 200, -420) < 90
  }
}

test "the page says if the playbill couldn't be saved, and saves it with the next change" {
  set_time_limit(120s)
  tab = open_theater()
  tab.set_storage_full(true)
  tab.click("Keep scene")
  expect tab.has_text(css(".playbill"), "The playbill couldn’t be saved")
  tab.set_storage_full(false)
  tab.click("Keep scene")
  expect not tab.has_text(css(".playbill"), "The playbill couldn’t be saved")
  tab.reload()
  expect playbill_in(tab) == ["Scene 1, 9.9 s", "Scene 2, 9.9 s"]
}

test "a damaged scene costs only itself, and a damaged label only its title and place" {
  set_time_limit(120s)
  tab = open_theater()
  keep_scene(tab, title: "Sound")
  bare = `{"arrangement":{"places":[]},"performances":[]}`
  tab.store_file("scenes/cut", bare.first_bytes(20))
  tab.store_file("scenes/wolf", bare.replace("[]}", `[{"animal":"wolf"}]}`))
  tab.store_file("scenes/whole", bare)
  tab.store_file("labels/whole", `{"title":7}`)
  tab.reload()
  expect playbill_in(tab) == ["Scene 1, 5.0 s", "Sound, 9.9 s"]
  expect tab.is_visible("2 scenes couldn’t be read.")
  keep_scene(tab)
  expect playbill_in(tab) == ["Scene 1, 5.0 s", "Sound, 9.9 s", "Scene 3, 9.9 s"]
}

test "a blank title follows its scene's place when that's moved" {
  set_time_limit(120s)
  tab = open_two_scenes()
  tab.click(each("Move Scene 2 earlier", "Move The dragon comes later"))
  for _ in 0..2 {
    expect playbill_in(tab) == ["Scene 1, 5.0 s", "The dragon comes, 9.9 s"]
    expect tab.is_disabled("Move Scene 1 earlier")
      and tab.is_disabled("Move The dragon comes later")
    tab.reload()
  }
}

test "a scene can be moved by its handle, with the mouse, a finger or keys that work no puppet" {
  set_time_limit(120s)
  tab = open_theater()
  for title in ["A", "B", "C"] { keep_scene(tab, title: title) }
  stage_before = tab.stored(:local, "arrangement")
  tab.drag("Move A", "Move B")
  expect playbill_in(tab) == ["B, 9.9 s", "A, 9.9 s", "C, 9.9 s"]
  for handle in ["Move C", "Move B"] { tab.tap(handle) }
  expect playbill_in(tab) == ["C, 9.9 s", "B, 9.9 s", "A, 9.9 s"]
  tab.focus("Move C")
  for key in ["space", "right", "right", "space"] { tab.press(key) }
  expect playbill_in(tab) == ["B, 9.9 s", "A, 9.9 s", "C, 9.9 s"]
  expect tab.stored(:local, "arrangement") == stage_before
}

test "a double click removes one scene, and not the one that takes its place too" {
  tab = open_playbill([fox_scene(1), fox_scene(2)])
  tab.double_click("Remove Scene 1")
  expect playbill_in(tab) == ["Scene 1, 0.2 s"]
}

test "two tabs that take turns at the playbill keep each other's work" {
  set_time_limit(120s)
  first = open_playbill([fox_scene(1), fox_scene(2), fox_scene(3)])
  second = open_first_visit()
  first.click("Replace Scene 1 by the stage")
  second.type("Title of scene 1", "A")
  first.press_in("Remove Scene 2", "enter")
  second.click("Move A later")
  second.click("Put Dragon away")
  second.click("Keep scene")
  undo(first, "“Scene 2” was removed.")
  for tab in [first, second] {
    tab.reload()
    expect playbill_in(tab) == ["Scene 1, 0.3 s", "Scene 2, 0.2 s", "A, 9.9 s", "Scene 4, 5.0 s"]
  }
}

test "a scene that's put on stage gives its cast their recordings, and leaves everyone else's" {
  set_time_limit(180s)
  tab = open_reworked_stage()
  tab.press_in("Put Scene 1 on stage", "enter")
  expect cast_in(tab) == ["Hare on stage", "Dragon recorded"]
  expect tab.texts("Fox") == ["Fox in basket, recorded"]
  expect saved_lengths(tab) == ["Fox 4.0", "Dragon 9.9"]
    and tab.texts(role(:timer)) == ["0.0 of 9.9 s"]
  expect tab.value("Scenery") == "forest" and tab.is_checked("Silver lamp")
}

test "a scene stays as it was kept while it's reworked on stage" {
  set_time_limit(120s)
  tab = open_playbill([fox_scene(1)])
  tab.click("Put Scene 1 on stage")
  tab.reload()
  expect cast_in(tab) == ["Fox recorded"]
  tab.click("Erase Fox’s recording")
  record(tab, "Fox", 0.4s)
  expect saved_scene(tab, 0) == fox_scene(1) and playbill_in(tab) == ["Scene 1, 0.1 s"]
}

test "if two tabs each keep a twelfth scene at the same moment, both stay, and can be moved" {
  set_time_limit(120s)
  tab = open_playbill(List.filled_by(12, place => fox_scene(place + 1)))
  tab.store_file("scenes/other", json.encode(fox_scene(20)))
  tab.store_file("labels/other", `{"rank":11}`)
  expect playbill_in(tab)[11..] == ["Scene 12, 1.2 s", "Scene 13, 2.0 s"]
  for button in ["Move Scene 13 earlier", "Keep scene"] { tab.click(button) }
  tab.reload()
  expect playbill_in(tab)[11..] == ["Scene 12, 2.0 s", "Scene 13, 1.2 s"]
}

test "an entry for Seconds that can't be used is refused with the reason, and works no puppet" {
  set_time_limit(120s)
  tab = open_first_visit()
  tab.click("Put Dragon away")
  keep_scene(tab)
  stage_before = tab.stored(:local, "arrangement")
  enter_seconds(tab, 1, "120")
  for typed in ["0", "121", "-3", "2.5", "ten"] {
    for way_out in ["enter", "tab"] {
      tab.type("Seconds for scene 1", typed)
      tab.press(way_out)
      expect tab.is_visible("Seconds takes a whole number from 1 to 120, or can be left blank.")
      expect playbill_in(tab) == ["Scene 1, 120.0 s"] and tab.value("Seconds for scene 1") == "120"
      tab.click("Dismiss")
    }
  }

  expect tab.stored(:local, "arrangement") == stage_before

  // Nothing is taken until the field is left.
  tab.type("Seconds for scene 1", "")
  expect playbill_in(tab) == ["Scene 1, 120.0 s"]
  tab.press("tab")
  for _ in 0..2 {
    expect playbill_in(tab) == ["Scene 1, 5.0 s"] and tab.value("Seconds for scene 1") == ""
    tab.reload()
  }
}

test "Seconds that are too few for a scene's recordings are refused" {
  set_time_limit(120s)
  tab = open_first_visit()
  keep_scene(tab)
  for typed in ["10", "9"] { enter_seconds(tab, 1, typed) }
  expect tab.is_visible("“Scene 1” needs at least 10 seconds to play its recordings.")
  expect playbill_in(tab) == ["Scene 1, 10.0 s"] and tab.value("Seconds for scene 1") == "10"
}

test "Seconds from one tab and a title from another are both kept, whichever comes first" {
  set_time_limit(120s)
  first = open_first_visit()
  keep_scene(first)
  second = open_first_visit()
  expect playbill_in(second) == ["Scene 1, 9.9 s"]
  order = each("seconds first", "title first", "title while the seconds are half entered")
  if order == "title first" { second.type("Title of scene 1", "Night") }
  first.type("Seconds for scene 1", "25")
  if order == "seconds first" { first.press("enter") }
  if order != "title first" { second.type("Title of scene 1", "Night") }
  if order != "seconds first" { first.press("enter") }
  for tab in [first, second] {
    tab.reload()
    expect playbill_in(tab) == ["Night, 25.0 s"]
  }
}
