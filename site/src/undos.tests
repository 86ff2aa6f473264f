import json
import random
import test_tabs { BrowserTab, css, role, wait }
import ./audience {
  cast_in, dismiss, fox_scene, keep_scene, open_first_visit, open_playbill, playbill_in, record,
  saved_in, saved_lengths, saved_scene, undo,
}
import ./rules/keepsake { Arrangement, Performance, Place }
import ./rules/recording { Recording }
import ./rules/rods { Rods }
import ./rules/scene { Scene }

with test_tabs

// The notices that have an Undo, from the top.
fn offers_in(tab: BrowserTab) -> List<Text> {
  tab.texts(css(".toast")).filter_map(text => {
    (notice, buttons) = text.cut_text(" Undo ")
    buttons.map(_ => Text(notice))
  })
}

fn expect_waiting(tab: BrowserTab, notice: Str, deed: Str) {
  expect offers_in(tab).has("{notice} First undo what came later: {deed}.")
}

test "of two scenes that were put on stage, the later is undone first, and no take is lost" {
  set_time_limit(240s)
  tab = open_first_visit()
  tab.click("Put Dragon away")
  keep_scene(tab, title: "A")
  record(tab, "Hare", 2s)
  keep_scene(tab, title: "B")
  record(tab, "Hare", 15s)
  tab.click("Fox")
  recorded = saved_in(tab)
  for title in ["A", "B"] { tab.press_in("Put {title} on stage", "enter") }

  undo(tab, "“A” was put on stage.")
  expect_waiting(tab, "“A” was put on stage.", "putting “B” on stage")
  expect saved_lengths(tab) == ["Hare 2.0", "Dragon 9.9"]
  undo(tab, "“B” was put on stage.")
  expect saved_lengths(tab) == ["Dragon 9.9"]
  undo(tab, "“A” was put on stage.")
  for _ in 0..2 {
    expect saved_lengths(tab) == ["Hare 15.0", "Dragon 9.9"] and saved_in(tab) == recorded
    expect cast_in(tab) == ["Fox on stage", "Hare recorded"]
    tab.reload()
  }
}

test "undoing Erase waits for a later Put on stage" {
  set_time_limit(120s)
  tab = open_first_visit()
  keep_scene(tab, title: "A")
  record(tab, "Dragon", 4s)
  for button in ["Erase Dragon’s recording", "Put A on stage"] { tab.press_in(button, "enter") }
  undo(tab, "Dragon’s recording was erased.")
  expect_waiting(tab, "Dragon’s recording was erased.", "putting “A” on stage")
  expect saved_lengths(tab) == ["Dragon 9.9"]
  for notice in ["“A” was put on stage.", "Dragon’s recording was erased."] { undo(tab, notice) }
  expect saved_lengths(tab) == ["Dragon 4.0"]
}

test "undoing Replace waits for a later Replace or Remove of that scene" {
  set_time_limit(120s)
  (button, notice, deed) = each(
    ("Replace A by the stage", "“A” was replaced by the stage.", "replacing “A”"),
    ("Remove A", "“A” was removed.", "removing “A”"),
  )

  tab = open_first_visit()
  keep_scene(tab, title: "A")
  for pressed in ["Put Dragon away", "Replace A by the stage", "Fox", button] {
    tab.press_in(pressed, "enter")
  }

  listed = playbill_in(tab)
  undo(tab, "“A” was replaced by the stage.")
  expect_waiting(tab, "“A” was replaced by the stage.", deed)
  expect playbill_in(tab) == listed
  if button != "Remove A" { expect cast_of_a(tab) == ["Fox on stage", "Hare on stage"] }
  for older_last in [notice, "“A” was replaced by the stage."] { undo(tab, older_last) }
  expect playbill_in(tab) == ["A, 9.9 s"]
  expect cast_of_a(tab) == ["Hare on stage", "Dragon recorded"]
}

fn cast_of_a(tab: BrowserTab) -> List<Text> {
  tab.press_in("Put A on stage", "enter")
  cast_in(tab)
}

test "Undos of unrelated things work at once, in either order" {
  set_time_limit(120s)
  tab = open_first_visit()
  keep_scene(tab, title: "A")
  for button in ["Dragon", "Erase Dragon’s recording", "Remove A"] { tab.press_in(button, "enter") }
  notices: List<Str> = ["Dragon’s recording was erased.", "“A” was removed."]
  for notice in each(notices, notices.reversed()) { undo(tab, notice) }
  expect offers_in(tab) == [] and playbill_in(tab) == ["A, 9.9 s"]
  expect saved_lengths(tab) == ["Dragon 9.9"]
}

test "once the later notice has gone, the older Undo acts, and leaves the newer take" {
  set_time_limit(120s)
  tab = open_first_visit()
  keep_scene(tab, title: "A")
  record(tab, "Dragon", 4s)
  tab.click("Dismiss")
  tab.type("Scenery", "Palace")
  tab.press_in("Put A on stage", "enter")
  record(tab, "Dragon", 2s)
  undo(tab, "“A” was put on stage.")
  expect_waiting(tab, "“A” was put on stage.", "Dragon’s new take")
  expect tab.value("Scenery") == "forest"

  dismiss(tab, "Dragon’s last recording was replaced.")
  undo(tab, "“A” was put on stage.")
  expect tab.value("Scenery") == "palace" and saved_lengths(tab) == ["Dragon 2.0"]
  expect tab.is_visible("Dragon has a newer recording, so that one stays.")
}

test "of three scenes that were put on stage, the first two wait for the last" {
  set_time_limit(120s)
  tab = open_playbill([fox_scene(1), fox_scene(2), fox_scene(3)])
  for number in 1..=3 { tab.press_in("Put Scene {number} on stage", "enter") }
  for notice in ["“Scene 1” was put on stage.", "“Scene 2” was put on stage."] {
    undo(tab, notice)
    expect_waiting(tab, notice, "putting “Scene 3” on stage")
  }

  for number in [3, 2, 1] { undo(tab, "“Scene {number}” was put on stage.") }
  expect tab.value("Scenery") == "forest" and saved_lengths(tab) == ["Dragon 9.9"]
}

test "an Undo that has to wait is offered for ten seconds more" {
  set_time_limit(120s)
  tab = open_playbill([fox_scene(1), fox_scene(2)])
  tab.set_frame_rate(1)
  for name in ["Scene 1", "Scene 2"] { tab.press_in("Put {name} on stage", "enter") }
  wait(9s)
  undo(tab, "“Scene 1” was put on stage.")
  wait(9.9s)
  expect_waiting(tab, "“Scene 1” was put on stage.", "putting “Scene 2” on stage")
  wait(0.6s)
  expect offers_in(tab) == [] and saved_lengths(tab) == ["Fox 0.2", "Dragon 9.9"]
}

test "two Undos of Put on stage that are pressed during a take bring back the first stage" {
  set_time_limit(120s)
  tab = open_playbill([fox_scene(1), fox_scene(2)])
  for button in ["Put Scene 1 on stage", "Put Scene 2 on stage", "Record Fox"] {
    tab.press_in(button, "enter")
  }

  for name in ["Scene 1", "Scene 2", "Scene 1"] { undo(tab, "“{name}” was put on stage.") }
  tab.click("Cancel")
  expect cast_in(tab) == ["Hare on stage", "Dragon recorded"]
  expect saved_lengths(tab) == ["Dragon 9.9"]
}

test "Undos that have waited still spare what another tab has made meanwhile" {
  set_time_limit(120s)
  tab = open_playbill([fox_scene(1), fox_scene(2)])
  for button in [
    "Put Scene 1 on stage",
    "Put Scene 2 on stage",
    "Replace Scene 1 by the stage",
    "Remove Scene 1",
  ] {
    tab.press_in(button, "enter")
  }

  (staged, replaced) = ("“Scene 1” was put on stage.", "“Scene 1” was replaced by the stage.")
  for notice in [staged, replaced] { undo(tab, notice) }
  newer = fox_scene(7)
  tab.store(:local, "performances", json.encode(newer.performances))
  tab.store_file("scenes/0", json.encode(newer))
  for notice in ["“Scene 2” was put on stage.", staged, "“Scene 1” was removed.", replaced] {
    undo(tab, notice)
  }

  expect offers_in(tab) == []
    and saved_in(tab) == newer.performances
    and saved_scene(tab, 0) == newer
}

// Every kind of change that has an Undo, on few enough things that they often meet.
table Deed    | puppet: Str | button: Str {
  record_fox  | "Fox"       | "Record Fox"
  erase_fox   | "Fox"       | "Erase Fox’s recording"
  erase_hare  | "Hare"      | "Erase Hare’s recording"
  stage_first | ""          | "Put Scene 1 on stage"
  stage_last  | ""          | "Put Scene 2 on stage"
  replace     | ""          | "Replace Scene 1 by the stage"
  remove      | ""          | "Remove Scene 1"
}

// A take has an Undo only if it replaces another, and three would outlast the first notice.
fn do_if_undoable(tab: BrowserTab, deed: Deed, edit takes: Int) {
  if not deed.puppet.is_empty() { tab.press_in(deed.puppet, "enter") }
  if deed != :record_fox {
    if tab.count(deed.button) > 0 { tab.press_in(deed.button, "enter") }
  } else if takes < 2 and tab.count("Erase Fox’s recording") > 0 {
    record(tab, "Fox", 0.25s)
    takes += 1
  }
}

test "in whatever order the Undos are pressed, every take and scene comes back" {
  set_time_limit(240s)

  // Each run takes seconds, so there are fewer than a test with parameters would have.
  var dice = random.new(each(1..=16))
  own = [
    Performance { animal: :fox, recording: Recording([Rods { x: 7 }]) },
    Performance { animal: :hare, recording: Recording([Rods { x: 8 }]) },
  ]

  unrecorded = Arrangement { places: own.map(kept => Place { animal: kept.animal }) }
  scenes = [fox_scene(1), Scene { arrangement: unrecorded, performances: [] }]
  tab = open_playbill(scenes)
  tab.store(:local, "performances", json.encode(own))
  tab.store(:local, "arrangement", json.encode(Arrangement { ..unrecorded, scenery: :sea }))
  tab.reload()
  tab.set_frame_rate(4)

  var takes = 0
  for _ in 0..6 {
    do_if_undoable(tab, Deed.all[dice.below(Deed.all.size)], edit takes)
  }

  // Five presses are drawn. The rest go to the longest on offer, which gets round to them all.
  for turn in 0..30 {
    notices = tab.texts(css(".toast"))
    places = List.filled_by(notices.size, at => at).filter(at => notices[at].contains(" Undo "))
    if places.is_empty() { break }
    pick = if turn < 5 { dice.below(places.size) } else { places.size - 1 }
    tab.press_in(css(".toast:nth-child({places[pick] + 1}) button", showing: "Undo"), "enter")
  }

  expect offers_in(tab) == [] and saved_in(tab) == own
  expect saved_scene(tab, 0) == scenes[0] and saved_scene(tab, 1) == scenes[1]
  expect cast_in(tab) == ["Fox recorded", "Hare recorded"]
  expect tab.value("Scenery") == "sea"
}

test "once a later Replace's notice has gone, the earlier one can't be undone" {
  set_time_limit(120s)
  tab = open_first_visit()
  keep_scene(tab)
  for change in ["Put Dragon away", "Fox"] {
    for button in [change, "Replace Scene 1 by the stage"] { tab.press_in(button, "enter") }
  }

  // The newest notice is at the top.
  tab.press_in(css(".toast:first-child [aria-label=Dismiss]"), "enter")
  undo(tab, "“Scene 1” was replaced by the stage.")
  expect tab.is_visible("“Scene 1” has been replaced or removed since, so that can’t be undone.")
  expect playbill_in(tab) == ["Scene 1, 5.0 s"]
  tab.press_in("Put Scene 1 on stage", "enter")
  expect cast_in(tab) == ["Fox on stage", "Hare on stage"]
}

test "undoing Erase doesn't wait for a Put on stage that left that recording alone" {
  set_time_limit(120s)
  tab = open_first_visit()
  keep_scene(tab)
  record(tab, "Fox", 2s)
  recorded = saved_in(tab)
  for button in ["Erase Fox’s recording", "Put Scene 1 on stage"] { tab.press_in(button, "enter") }
  undo(tab, "Fox’s recording was erased.")
  expect offers_in(tab) == ["“Scene 1” was put on stage."]
  expect tab.texts("Fox") == ["Fox in basket, recorded"]
  undo(tab, "“Scene 1” was put on stage.")
  expect cast_in(tab) == ["Fox recorded", "Hare on stage", "Dragon recorded"]
  expect saved_lengths(tab) == ["Fox 2.0", "Dragon 9.9"] and saved_in(tab) == recorded
}

test "a paused stage stays paused through Put on stage and its Undo" {
  set_time_limit(120s)
  tab = open_first_visit()
  keep_scene(tab)
  tab.click("Pause")
  for button in ["Put Scene 1 on stage", "Undo"] {
    tab.press_in(button, "enter")
    wait(2s)
    expect tab.is_visible(role(:button, "Play")) and tab.texts(role(:timer)) == ["0.0 of 9.9 s"]
  }
}
