import test_tabs { BrowserTab, css }
import ./audience {
  keep_scene, open_first_visit, playbill_in, record, saved_in, saved_lengths, undo,
}

with test_tabs

// The notices that have an Undo, from the top.
fn offers_in(tab: BrowserTab) -> List<Text> {
  tab.texts(css(".toast")).filter_map(text => {
    (notice, buttons) = text.cut_text(" Undo ")
    buttons.map(_ => Text(notice))
  })
}

fn expect_waiting(tab: BrowserTab, notice: Str, deed: Str) {
  expect offers_in(tab).has("{notice} First undo what came later: {deed}.")
}

test "of two scenes that were put on stage, the later is undone first, and no take is lost" {
  set_time_limit(240s)
  tab = open_first_visit()
  tab.click("Put Dragon away")
  keep_scene(tab, title: "A")
  record(tab, "Hare", 2s)
  keep_scene(tab, title: "B")
  record(tab, "Hare", 15s)
  tab.click("Fox")
  recorded = saved_in(tab)
  for title in ["A", "B"] { tab.press_in("Put {title} on stage", "enter") }

  undo(tab, "“A” was put on stage.")
  expect_waiting(tab, "“A” was put on stage.", "putting “B” on stage")
  expect saved_lengths(tab) == ["Hare 2.0", "Dragon 9.9"]
  undo(tab, "“B” was put on stage.")
  expect saved_lengths(tab) == ["Dragon 9.9"]
  undo(tab, "“A” was put on stage.")
  for _ in 0..2 {
    expect saved_lengths(tab) == ["Hare 15.0", "Dragon 9.9"] and saved_in(tab) == recorded
    expect tab.texts(css(".on-stage")) == ["Fox on stage", "Hare recorded"]
    tab.reload()
  }
}

test "undoing Erase waits for a later Put on stage" {
  set_time_limit(120s)
  tab = open_first_visit()
  keep_scene(tab, title: "A")
  record(tab, "Dragon", 4s)
  for button in ["Erase Dragon’s recording", "Put A on stage"] { tab.press_in(button, "enter") }
  undo(tab, "Dragon’s recording was erased.")
  expect_waiting(tab, "Dragon’s recording was erased.", "putting “A” on stage")
  expect saved_lengths(tab) == ["Dragon 9.9"]
  for notice in ["“A” was put on stage.", "Dragon’s recording was erased."] { undo(tab, notice) }
  expect saved_lengths(tab) == ["Dragon 4.0"]
}

test "undoing Replace waits for a later Replace or Remove of that scene" {
  set_time_limit(120s)
  (button, notice, deed) = each(
    ("Replace A by the stage", "“A” was replaced by the stage.", "replacing “A”"),
    ("Remove A", "“A” was removed.", "removing “A”"),
  )

  tab = open_first_visit()
  keep_scene(tab, title: "A")
  for pressed in ["Put Dragon away", "Replace A by the stage", "Fox", button] {
    tab.press_in(pressed, "enter")
  }

  listed = playbill_in(tab)
  undo(tab, "“A” was replaced by the stage.")
  expect_waiting(tab, "“A” was replaced by the stage.", deed)
  expect playbill_in(tab) == listed
  if button != "Remove A" { expect cast_of_a(tab) == ["Fox on stage", "Hare on stage"] }
  for older_last in [notice, "“A” was replaced by the stage."] { undo(tab, older_last) }
  expect playbill_in(tab) == ["A, 9.9 s"]
  expect cast_of_a(tab) == ["Hare on stage", "Dragon recorded"]
}

fn cast_of_a(tab: BrowserTab) -> List<Text> {
  tab.press_in("Put A on stage", "enter")
  tab.texts(css(".on-stage"))
}

test "Undos of unrelated things work at once, in either order" {
  set_time_limit(120s)
  tab = open_first_visit()
  keep_scene(tab, title: "A")
  for button in ["Dragon", "Erase Dragon’s recording", "Remove A"] { tab.press_in(button, "enter") }
  notices: List<Str> = ["Dragon’s recording was erased.", "“A” was removed."]
  for notice in each(notices, notices.reversed()) { undo(tab, notice) }
  expect offers_in(tab) == [] and playbill_in(tab) == ["A, 9.9 s"]
  expect saved_lengths(tab) == ["Dragon 9.9"]
}

test "once the later notice has gone, the older Undo acts, and leaves the newer take" {
  set_time_limit(120s)
  tab = open_first_visit()
  keep_scene(tab, title: "A")
  record(tab, "Dragon", 4s)
  tab.click("Dismiss")
  tab.type("Scenery", "Palace")
  tab.press_in("Put A on stage", "enter")
  record(tab, "Dragon", 2s)
  undo(tab, "“A” was put on stage.")
  expect_waiting(tab, "“A” was put on stage.", "Dragon’s new take")
  expect tab.value("Scenery") == "forest"

  tab.press_in(css(".toast:last-child [aria-label=Dismiss]"), "enter")
  undo(tab, "“A” was put on stage.")
  expect tab.value("Scenery") == "palace" and saved_lengths(tab) == ["Dragon 2.0"]
  expect tab.is_visible("Dragon has a newer recording, so that one stays.")
}
