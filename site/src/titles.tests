// Typing a scene's title on its card.
import random
import test_tabs { BrowserTab, css }
import ./audience { fox_scene, keep_scene, open_playbill, open_theater, playbill_in }

with test_tabs

test "a title stops at 40 characters, and typing one works no puppet" {
  set_time_limit(120s)
  tab = open_theater()
  keep_scene(tab, title: "part".repeat(11))
  expect playbill_in(tab) == ["{"part".repeat(10)}, 9.9 s"]
  expect tab.is_visible("Record Hare") and tab.is_visible("Pause") and tab.value("Turn") == "0"
  tab.type("Title of scene 1", "")
  expect playbill_in(tab) == ["Scene 1, 9.9 s"]
}

const long_title = "Hare and the Dragon go to see the King"

// Titles a scene, and puts the caret after this many of its characters.
fn open_title(title: Str, caret: Int) -> BrowserTab {
  tab = open_playbill([fox_scene(1)])
  tab.type("Title of scene 1", title)
  tab.press("ctrl+home")
  for _ in 0..caret { tab.press("right") }
  tab
}

fn press_each(tab: BrowserTab, text: Str) {
  for letter in text.chars {
    tab.press(if letter == ' ' { "space" } else { "{letter}" })
  }
}

test "what doesn't fit is left out of what's typed or pasted at a title's start" {
  set_time_limit(120s)
  tab = open_title(long_title, 0)
  if each(true, false) {
    press_each(tab, "Brave ")
  } else {
    tab.paste("Title of scene 1", "Brave ")
  }

  expect playbill_in(tab) == ["Br{long_title}, 0.1 s"]

  // The caret is still after what was taken.
  for key in ["backspace", "y"] { tab.press(key) }
  tab.reload()
  expect playbill_in(tab) == ["By{long_title}, 0.1 s"]
}

test "a word that's typed over another has that one's room" {
  set_time_limit(120s)
  tab = open_title(long_title, 13)
  for _ in 0..6 { tab.press("shift+right") }
  press_each(tab, each("Elephant", "Elephants"))
  expect playbill_in(tab) == ["Hare and the Elephant go to see the King, 0.1 s"]
}

test "wherever a title is edited, it loses only what was selected, and takes all that fits" {
  set_time_limit(240s)
  var dice = random.new(1)
  alphabet: List<Text> = ["a", "b", " ", "é", "🐉", "👩‍👧", "🇫🇷"]
  var title = List.filled_by(38, _ => alphabet[dice.below(alphabet.size)])
  tab = open_playbill([fox_scene(1)])
  tab.paste("Title of scene 1", title.join(""))
  for _ in 0..20 {
    (skipped, selected, is_from_start) = (dice.below(4), dice.below(4), dice.below(2) == 0)
    (end, arrow) = if is_from_start { ("ctrl+home", "right") } else { ("ctrl+end", "left") }
    tab.press(end)
    for step in 0..skipped + selected {
      tab.press(if step < skipped { arrow } else { "shift+{arrow}" })
    }

    pasted = List.filled_by(1 + dice.below(4), _ => alphabet[dice.below(alphabet.size)])
    tab.paste("Title of scene 1", pasted.join(""))

    var caret = if is_from_start { skipped } else { title.size - skipped - selected }
    title.remove_range(caret, caret + selected)
    for character in pasted {
      if title.size == 40 { break }
      title.insert(caret, character)
      caret += 1
    }

    expect tab.value("Title of scene 1") == title.join("")

    // Backspace shows where the caret is.
    tab.press("backspace")
    _ = title.remove(caret - 1)
    expect tab.value("Title of scene 1") == title.join("")
  }
}

test "a long title shows whole on its card, and takes no line break" {
  set_time_limit(120s)
  tab = open_playbill([fox_scene(1)])
  field = "Title of scene 1"
  one_line = tab.bounding_box(field).height
  for width in [1280, 360] {
    tab.resize(width, 800)
    for title in ["Hare begs the King for help", "W".repeat(40)] {
      tab.type(field, title)
      expect tab.value(field) == title and not tab.overflows_horizontally(field)
      expect not tab.overflows_horizontally(css("html"))
    }

    // Forty of the widest letter need three lines.
    expect tab.bounding_box(field).height > 1.8 * one_line
  }

  tab.type(field, "")
  tab.paste(field, "Hare\nbegs")
  for key in ["enter", "shift+enter"] { tab.press(key) }
  expect playbill_in(tab) == ["Hare begs, 0.1 s"]
}
