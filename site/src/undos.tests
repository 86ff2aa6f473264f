import json
import random
import test_tabs { BrowserTab, css, role, wait }
import ./audience {
  cast_in, dismiss, fox_scene, keep_scene, one_for_each, open_first_visit, open_playbill,
  open_reworked_stage, open_saved, open_theater, playbill_in, record, saved_in, saved_lengths,
  saved_scene, screen, timer, undo, wait_for_steady_clock,
}
import ./rules/keepsake { Arrangement, Place, PuppetRecording }
import ./rules/recording { Recording }
import ./rules/rods { Rods }
import ./rules/scene { Scene }

with test_tabs

// Undoing a take, or Erase

test "erasing frees the rods, and Undo gives them back to the recording" {
  tab = open_theater()
  tab.click("Dragon")
  tab.click("Erase Dragon’s recording")
  expect tab.is_enabled("Turn round") and tab.is_disabled("Pause")
  tab.click("Undo")
  expect tab.is_disabled("Turn round") and timer(tab) == "0.0 of 9.9 s"
}

test "Undo is offered for ten seconds, and saves the same frames again" {
  set_time_limit(120s)
  tab = open_saved(Arrangement { places: [Place { animal: :hare }] }, one_for_each())
  tab.set_frame_rate(1)
  others = one_for_each().filter(kept => kept.animal != :hare)
  tab.click("Erase Hare’s recording")
  expect saved_in(tab) == others
  wait(9.9s)
  tab.click("Undo")
  expect saved_in(tab) == one_for_each()

  tab.click("Erase Hare’s recording")
  wait(10.5s)
  expect not tab.is_visible("Undo") and saved_in(tab) == others
}

test "a recording that a stray R has replaced can be had back, even if nobody was watching" {
  set_time_limit(120s)
  tab = open_saved(Arrangement { places: [Place { animal: :hare }] }, one_for_each())
  tab.set_frame_rate(4)
  for lamp in ["Brass lamp", "Silver lamp"] { tab.click(lamp) }
  tab.press("r")
  wait(33.5s)
  expect saved_in(tab)[1].recording.frames.size == 1800
  tab.hide()
  wait(5m)
  tab.show()
  tab.click("Undo")
  expect saved_in(tab) == one_for_each()
}

test "Undo never spoils a newer recording" {
  set_time_limit(120s)
  tab = open_theater()
  tab.click("Dragon")
  tab.click("Erase Dragon’s recording")
  wait_for_steady_clock()
  tab.click("Record Dragon")
  wait(3.4s)
  for button in each(["Finish", "Undo"], ["Undo", "Finish"]) { tab.click(button) }
  expect timer(tab) == "0.0 of 0.4 s"
}

test "Undo waits for another puppet's recording, and then both are kept" {
  set_time_limit(120s)
  tab = open_theater()
  tab.click("Dragon")
  tab.click("Erase Dragon’s recording")
  wait_for_steady_clock()
  tab.click("Hare")
  tab.click("Record Hare")
  wait(3.4s)
  tab.click("Undo")
  wait(0.4s)  // The take goes on.
  expect timer(tab) == "0.8 of 30.0 s"
  tab.click("Finish")
  expect cast_in(tab) == ["Hare recorded", "Dragon recorded"]
}

test "an Undo that's pressed during another puppet's take outlasts a reload" {
  tab = open_theater()
  for button in ["Dragon", "Erase Dragon’s recording", "Hare", "Record Hare", "Undo"] {
    tab.click(button)
  }

  tab.reload()
  expect cast_in(tab) == ["Hare on stage", "Dragon recorded"]
}

test "whatever is going on, Undo saves the recording at once, and the stage has it afterward" {
  set_time_limit(120s)
  (before_undo, delay, after_undo) = each(
    ("Pause", 0.2s, "Play"),
    ("Put Hare away", 0.2s, "Hare"),
    ("Record Hare", 0.2s, "Finish"),
    ("Record Hare", 3.4s, "Cancel"),
  )

  tab = open_saved(Arrangement {}, one_for_each())
  tab.click("Erase Hare’s recording")
  tab.click(before_undo)
  wait(delay)
  tab.click("Undo")
  expect saved_in(tab) == one_for_each()
  tab.click(after_undo)
  expect cast_in(tab) == ["Hare recorded", "Dragon recorded"]
}

test "a recording that couldn't be saved can be erased and brought back, and is saved later" {
  set_time_limit(120s)
  tab = open_saved(Arrangement { places: [Place { animal: :hare }] }, one_for_each())
  tab.set_storage_full(true)
  tab.click("Record Hare")
  wait(3.4s)
  tab.click("Finish")
  expect tab.is_visible("Your changes couldn't be saved on this device.")
  tab.click("Erase Hare’s recording")
  expect cast_in(tab) == ["Hare on stage"]

  tab.set_storage_full(false)
  for key in ["f8", "enter"] { tab.press(key) }  // That's the newest Undo.
  expect saved_in(tab).map(kept => kept.recording.frames.size) == [6, 25, 18, 24, 30, 36]
}

// What another tab does when it records Hare afresh.
fn record_elsewhere(tab: BrowserTab, is_heard: Bool = true) -> List<PuppetRecording> {
  var recordings = one_for_each()
  recordings[1].recording = Recording(List.filled(48, Rods { x: 77 }))
  tab.store(:local, "performances", json.encode(recordings), is_heard: is_heard)
  recordings
}

test "neither Erase nor Undo destroys a newer recording from another tab" {
  set_time_limit(120s)
  (button, is_heard) = (each("Erase Hare’s recording", "Undo"), each(true, false))
  tab = open_saved(Arrangement { places: [Place { animal: :hare }] }, one_for_each())
  if button == "Undo" { tab.click("Erase Hare’s recording") }
  newer = record_elsewhere(tab, is_heard: is_heard)
  tab.click(button)
  expect saved_in(tab) == newer
  expect tab.is_visible("Hare has a newer recording, so that one stays.")
  expect tab.texts(role(:timer)) == ["0.0 of 0.8 s"]

  // Now that it has been seen here, it can be erased.
  tab.click("Erase Hare’s recording")
  expect saved_in(tab) == newer.filter(kept => kept.animal != :hare)
}

test "however a recording leaves the save, Undo brings it back, even one from another tab" {
  set_time_limit(120s)
  (way, is_from_elsewhere) = each(("erase", false), ("button", false), ("key", true))
  tab = open_saved(Arrangement { places: [Place { animal: :hare }] }, one_for_each())
  if way != "erase" {
    tab.click("Record Hare")
    wait(3.4s)
  }

  before = if is_from_elsewhere { record_elsewhere(tab, is_heard: false) } else { one_for_each() }
  match way {
    "erase" => tab.click("Erase Hare’s recording")
    "button" => tab.click("Finish")
    else => tab.press("r")
  }

  expect saved_in(tab) != before
  tab.click("Undo")
  expect saved_in(tab) == before
  expect tab.texts(role(:timer))
    == [if is_from_elsewhere { "0.0 of 0.8 s" } else { "0.0 of 0.2 s" }]
}

// Undoing Put on stage

test "undoing Put on stage gives back the stage and every recording" {
  set_time_limit(180s)
  tab = open_reworked_stage()
  recorded = saved_in(tab)
  tab.press_in("Put Scene 1 on stage", "enter")
  expect saved_in(tab) != recorded
  undo(tab, "“Scene 1” was put on stage.")
  for _ in 0..2 {
    expect cast_in(tab) == ["Fox recorded", "Hare recorded", "Dragon recorded"]
    expect saved_lengths(tab) == ["Fox 4.0", "Hare 2.0", "Dragon 3.0"] and saved_in(tab) == recorded
    expect tab.value("Scenery") == "palace" and not tab.is_checked("Silver lamp")
    expect playbill_in(tab) == ["Scene 1, 9.9 s"]
    tab.reload()
  }
}

test "a paused stage stays paused through Put on stage and its Undo" {
  set_time_limit(120s)
  tab = open_first_visit()
  keep_scene(tab)
  tab.click("Pause")
  for button in ["Put Scene 1 on stage", "Undo"] {
    tab.press_in(button, "enter")
    wait(2s)
    expect tab.is_visible(role(:button, "Play")) and tab.texts(role(:timer)) == ["0.0 of 9.9 s"]
  }
}

test "undoing Put on stage waits for a take, and keeps it" {
  set_time_limit(120s)
  tab = open_playbill([fox_scene(1)])
  wait_for_steady_clock()
  for button in ["Put Scene 1 on stage", "Record Fox"] { tab.click(button) }
  expect tab.is_disabled("Put Scene 1 on stage") and tab.is_disabled("Replace Scene 1 by the stage")
  wait(3.4s)
  steps: List<Str> = each(["Undo", "Finish"], ["Finish", "Dismiss", "Undo"])
  for step in steps {
    match step {
      "Undo" => undo(tab, "“Scene 1” was put on stage.")
      "Dismiss" => dismiss(tab, "Fox’s last recording was replaced.")
      else => tab.click(step)
    }
  }

  expect saved_lengths(tab) == ["Fox 0.4", "Dragon 9.9"]
  expect cast_in(tab) == ["Hare on stage", "Dragon recorded"]
}

test "an Undo that's pressed during a show acts on the stage behind it" {
  set_time_limit(120s)
  tab = open_playbill([fox_scene(1)])
  for button in ["Put Scene 1 on stage", "Play show"] { tab.click(button) }
  undo(tab, "“Scene 1” was put on stage.")
  wait(2.4s)
  expect tab.name_of(screen()) == "The cotton screen, with 2 shadows"
  tab.click("Stop")
  expect cast_in(tab) == ["Hare on stage", "Dragon recorded"]
}

// Undoing Replace, or Remove

test "removing and replacing can be undone, and leave the scene's title and place" {
  set_time_limit(120s)
  tab = open_first_visit()
  for title in ["A", "B", "C"] { keep_scene(tab, title: title) }
  tab.click("Remove B")
  expect playbill_in(tab) == ["A, 9.9 s", "C, 9.9 s"]
  tab.click("Undo")
  expect playbill_in(tab) == ["A, 9.9 s", "B, 9.9 s", "C, 9.9 s"]
  for button in ["Put Dragon away", "Replace B by the stage"] { tab.click(button) }
  expect playbill_in(tab) == ["A, 9.9 s", "B, 5.0 s", "C, 9.9 s"]
  tab.click("Undo")
  tab.reload()
  expect playbill_in(tab) == ["A, 9.9 s", "B, 9.9 s", "C, 9.9 s"]
}

test "a scene's Undo lasts ten seconds" {
  set_time_limit(120s)
  button = each("Remove Scene 1", "Replace Scene 1 by the stage")
  tab = open_playbill([fox_scene(1)])
  tab.set_frame_rate(1)
  tab.click(button)
  wait(9.9s)
  tab.click("Undo")
  expect saved_scene(tab, 0) == fox_scene(1)
  tab.click(button)
  tab.hover("Help")
  wait(10.5s)
  expect not tab.is_visible("Undo") and saved_scene(tab, 0) != fox_scene(1)
}

test "removed scenes go back to their places, whatever is kept or undone first" {
  set_time_limit(120s)
  tab = open_first_visit()
  for title in ["A", "B", "C"] { keep_scene(tab, title: title) }
  for title in ["B", "C"] { tab.press_in("Remove {title}", "enter") }
  wait(0.2s)
  tab.click("Keep scene")
  for title in each(["B", "C"], ["C", "B"]) { undo(tab, "“{title}” was removed.") }
  expect playbill_in(tab) == ["A, 9.9 s", "B, 9.9 s", "C, 9.9 s", "Scene 4, 9.9 s"]
}

test "neither Keep scene nor Undo makes a thirteenth, and Undo is then offered again" {
  set_time_limit(120s)
  tab = open_playbill(List.filled_by(12, place => fox_scene(place + 1)))
  tab.click("Keep scene")
  expect tab.is_visible("The playbill holds twelve scenes. Remove or replace one first.")
  expect playbill_in(tab).size == 12
  for button in ["Remove Scene 1", "Keep scene"] { tab.press_in(button, "enter") }
  undo(tab, "“Scene 1” was removed.")
  expect playbill_in(tab).size == 12 and saved_scene(tab, 0) is none
  tab.press_in("Remove Scene 12", "enter")
  undo(tab, "The playbill holds twelve scenes. Remove one to get “Scene 1” back.")
  expect playbill_in(tab).size == 12 and saved_scene(tab, 0) == fox_scene(1)
}

test "Undo never loses a scene that another tab has kept in that place since" {
  set_time_limit(120s)
  tab = open_playbill([fox_scene(1)])
  tab.click(each("Remove Scene 1", "Replace Scene 1 by the stage"))
  tab.store_file("scenes/0", json.encode(fox_scene(7)))
  tab.click("Undo")
  expect saved_scene(tab, 0) == fox_scene(7) and playbill_in(tab) == ["Scene 1, 0.7 s"]
}

// Several Undos on offer at once

// The notices that have an Undo, from the top.
fn offers_in(tab: BrowserTab) -> List<Text> {
  tab.texts(css(".toast")).filter_map(text => {
    (notice, buttons) = text.cut_text(" Undo ")
    buttons.map(_ => Text(notice))
  })
}

fn expect_waiting(tab: BrowserTab, notice: Str, deed: Str) {
  expect offers_in(tab).has("{notice} First undo what came later: {deed}.")
}

test "of two scenes that were put on stage, the later is undone first, and no take is lost" {
  set_time_limit(240s)
  tab = open_first_visit()
  tab.click("Put Dragon away")
  keep_scene(tab, title: "A")
  record(tab, "Hare", 2s)
  keep_scene(tab, title: "B")
  record(tab, "Hare", 15s)
  tab.click("Fox")
  recorded = saved_in(tab)
  for title in ["A", "B"] { tab.press_in("Put {title} on stage", "enter") }

  undo(tab, "“A” was put on stage.")
  expect_waiting(tab, "“A” was put on stage.", "putting “B” on stage")
  expect saved_lengths(tab) == ["Hare 2.0", "Dragon 9.9"]
  undo(tab, "“B” was put on stage.")
  expect saved_lengths(tab) == ["Dragon 9.9"]
  undo(tab, "“A” was put on stage.")
  for _ in 0..2 {
    expect saved_lengths(tab) == ["Hare 15.0", "Dragon 9.9"] and saved_in(tab) == recorded
    expect cast_in(tab) == ["Fox on stage", "Hare recorded"]
    tab.reload()
  }
}

test "undoing Erase waits for a later Put on stage" {
  set_time_limit(120s)
  tab = open_first_visit()
  keep_scene(tab, title: "A")
  record(tab, "Dragon", 4s)
  for button in ["Erase Dragon’s recording", "Put A on stage"] { tab.press_in(button, "enter") }
  undo(tab, "Dragon’s recording was erased.")
  expect_waiting(tab, "Dragon’s recording was erased.", "putting “A” on stage")
  expect saved_lengths(tab) == ["Dragon 9.9"]
  for notice in ["“A” was put on stage.", "Dragon’s recording was erased."] { undo(tab, notice) }
  expect saved_lengths(tab) == ["Dragon 4.0"]
}

test "undoing Erase doesn't wait for a Put on stage that left that recording alone" {
  set_time_limit(120s)
  tab = open_first_visit()
  keep_scene(tab)
  record(tab, "Fox", 2s)
  recorded = saved_in(tab)
  for button in ["Erase Fox’s recording", "Put Scene 1 on stage"] { tab.press_in(button, "enter") }
  undo(tab, "Fox’s recording was erased.")
  expect offers_in(tab) == ["“Scene 1” was put on stage."]
  expect tab.texts("Fox") == ["Fox in basket, recorded"]
  undo(tab, "“Scene 1” was put on stage.")
  expect cast_in(tab) == ["Fox recorded", "Hare on stage", "Dragon recorded"]
  expect saved_lengths(tab) == ["Fox 2.0", "Dragon 9.9"] and saved_in(tab) == recorded
}

test "undoing Replace waits for a later Replace or Remove of that scene" {
  set_time_limit(120s)
  (button, notice, deed) = each(
    ("Replace A by the stage", "“A” was replaced by the stage.", "replacing “A”"),
    ("Remove A", "“A” was removed.", "removing “A”"),
  )

  tab = open_first_visit()
  keep_scene(tab, title: "A")
  for pressed in ["Put Dragon away", "Replace A by the stage", "Fox", button] {
    tab.press_in(pressed, "enter")
  }

  listed = playbill_in(tab)
  undo(tab, "“A” was replaced by the stage.")
  expect_waiting(tab, "“A” was replaced by the stage.", deed)
  expect playbill_in(tab) == listed
  if button != "Remove A" { expect cast_of_a(tab) == ["Fox on stage", "Hare on stage"] }
  for older_last in [notice, "“A” was replaced by the stage."] { undo(tab, older_last) }
  expect playbill_in(tab) == ["A, 9.9 s"]
  expect cast_of_a(tab) == ["Hare on stage", "Dragon recorded"]
}

fn cast_of_a(tab: BrowserTab) -> List<Text> {
  tab.press_in("Put A on stage", "enter")
  cast_in(tab)
}

test "Undos of unrelated things work at once, in either order" {
  set_time_limit(120s)
  tab = open_first_visit()
  keep_scene(tab, title: "A")
  for button in ["Dragon", "Erase Dragon’s recording", "Remove A"] { tab.press_in(button, "enter") }
  notices: List<Str> = ["Dragon’s recording was erased.", "“A” was removed."]
  for notice in each(notices, notices.reversed()) { undo(tab, notice) }
  expect offers_in(tab) == [] and playbill_in(tab) == ["A, 9.9 s"]
  expect saved_lengths(tab) == ["Dragon 9.9"]
}

test "once the later notice has gone, the older Undo acts, and leaves the newer take" {
  set_time_limit(120s)
  tab = open_first_visit()
  keep_scene(tab, title: "A")
  record(tab, "Dragon", 4s)
  tab.click("Dismiss")
  tab.type("Scenery", "Palace")
  tab.press_in("Put A on stage", "enter")
  record(tab, "Dragon", 2s)
  undo(tab, "“A” was put on stage.")
  expect_waiting(tab, "“A” was put on stage.", "Dragon’s new take")
  expect tab.value("Scenery") == "forest"

  dismiss(tab, "Dragon’s last recording was replaced.")
  undo(tab, "“A” was put on stage.")
  expect tab.value("Scenery") == "palace" and saved_lengths(tab) == ["Dragon 2.0"]
  expect tab.is_visible("Dragon has a newer recording, so that one stays.")
}

test "once a later Replace's notice has gone, the earlier one can't be undone" {
  set_time_limit(120s)
  tab = open_first_visit()
  keep_scene(tab)
  for change in ["Put Dragon away", "Fox"] {
    for button in [change, "Replace Scene 1 by the stage"] { tab.press_in(button, "enter") }
  }

  // The newest notice is at the top.
  tab.press_in(css(".toast:first-child [aria-label=Dismiss]"), "enter")
  undo(tab, "“Scene 1” was replaced by the stage.")
  expect tab.is_visible("“Scene 1” has been replaced or removed since, so that can’t be undone.")
  expect playbill_in(tab) == ["Scene 1, 5.0 s"]
  tab.press_in("Put Scene 1 on stage", "enter")
  expect cast_in(tab) == ["Fox on stage", "Hare on stage"]
}

test "of three scenes that were put on stage, the first two wait for the last" {
  set_time_limit(120s)
  tab = open_playbill([fox_scene(1), fox_scene(2), fox_scene(3)])
  for number in 1..=3 { tab.press_in("Put Scene {number} on stage", "enter") }
  for notice in ["“Scene 1” was put on stage.", "“Scene 2” was put on stage."] {
    undo(tab, notice)
    expect_waiting(tab, notice, "putting “Scene 3” on stage")
  }

  for number in [3, 2, 1] { undo(tab, "“Scene {number}” was put on stage.") }
  expect tab.value("Scenery") == "forest" and saved_lengths(tab) == ["Dragon 9.9"]
}

test "an Undo that has to wait is offered for ten seconds more" {
  set_time_limit(120s)
  tab = open_playbill([fox_scene(1), fox_scene(2)])
  tab.set_frame_rate(1)
  for name in ["Scene 1", "Scene 2"] { tab.press_in("Put {name} on stage", "enter") }
  wait(9s)
  undo(tab, "“Scene 1” was put on stage.")
  wait(9.9s)
  expect_waiting(tab, "“Scene 1” was put on stage.", "putting “Scene 2” on stage")
  wait(0.6s)
  expect offers_in(tab) == [] and saved_lengths(tab) == ["Fox 0.2", "Dragon 9.9"]
}

test "an Undo that has waited for room on the playbill still waits for a later one" {
  set_time_limit(120s)
  tab = open_playbill(List.filled_by(12, place => fox_scene(place + 1)))
  for button in ["Remove Scene 1", "Keep scene"] { tab.press_in(button, "enter") }
  undo(tab, "“Scene 1” was removed.")

  // Another tab brings the scene back, and this one replaces it.
  tab.store_file("scenes/0", json.encode(fox_scene(7)))
  tab.press_in("Replace Scene 1 by the stage", "enter")
  refusal = "The playbill holds twelve scenes. Remove one to get “Scene 1” back."
  undo(tab, refusal)
  expect_waiting(tab, refusal, "replacing “Scene 1”")
}

test "two Undos of Put on stage that are pressed during a take bring back the first stage" {
  set_time_limit(120s)
  tab = open_playbill([fox_scene(1), fox_scene(2)])
  for button in ["Put Scene 1 on stage", "Put Scene 2 on stage", "Record Fox"] {
    tab.press_in(button, "enter")
  }

  for name in ["Scene 1", "Scene 2", "Scene 1"] { undo(tab, "“{name}” was put on stage.") }
  tab.click("Cancel")
  expect cast_in(tab) == ["Hare on stage", "Dragon recorded"]
  expect saved_lengths(tab) == ["Dragon 9.9"]
}

test "Undos that have waited still spare what another tab has made meanwhile" {
  set_time_limit(120s)
  tab = open_playbill([fox_scene(1), fox_scene(2)])
  for button in [
    "Put Scene 1 on stage",
    "Put Scene 2 on stage",
    "Replace Scene 1 by the stage",
    "Remove Scene 1",
  ] {
    tab.press_in(button, "enter")
  }

  (staged, replaced) = ("“Scene 1” was put on stage.", "“Scene 1” was replaced by the stage.")
  for notice in [staged, replaced] { undo(tab, notice) }
  newer = fox_scene(7)
  tab.store(:local, "performances", json.encode(newer.recordings))
  tab.store_file("scenes/0", json.encode(newer))
  for notice in ["“Scene 2” was put on stage.", staged, "“Scene 1” was removed.", replaced] {
    undo(tab, notice)
  }

  expect offers_in(tab) == [] and saved_in(tab) == newer.recordings and saved_scene(tab, 0) == newer
}

// Every kind of change that has an Undo, on few enough things that they often meet.
table Deed    | puppet: Str | button: Str {
  record_fox  | "Fox"       | "Record Fox"
  erase_fox   | "Fox"       | "Erase Fox’s recording"
  erase_hare  | "Hare"      | "Erase Hare’s recording"
  stage_first | ""          | "Put Scene 1 on stage"
  stage_last  | ""          | "Put Scene 2 on stage"
  replace     | ""          | "Replace Scene 1 by the stage"
  remove      | ""          | "Remove Scene 1"
}

// A take has an Undo only if it replaces another, and three would outlast the first notice.
fn do_if_undoable(tab: BrowserTab, deed: Deed, edit takes: Int) {
  if not deed.puppet.is_empty() { tab.press_in(deed.puppet, "enter") }
  if deed != :record_fox {
    if tab.count(deed.button) > 0 { tab.press_in(deed.button, "enter") }
  } else if takes < 2 and tab.count("Erase Fox’s recording") > 0 {
    record(tab, "Fox", 0.25s)
    takes += 1
  }
}

test "in whatever order the Undos are pressed, every take and scene comes back" {
  set_time_limit(240s)

  // Each run takes seconds, so there are fewer than a test with parameters would have.
  var dice = random.new(each(1..=16))
  own = [
    PuppetRecording { animal: :fox, recording: Recording([Rods { x: 7 }]) },
    PuppetRecording { animal: :hare, recording: Recording([Rods { x: 8 }]) },
  ]

  unrecorded = Arrangement { places: own.map(kept => Place { animal: kept.animal }) }
  scenes = [fox_scene(1), Scene { arrangement: unrecorded, recordings: [] }]
  tab = open_playbill(scenes)
  tab.store(:local, "performances", json.encode(own))
  tab.store(:local, "arrangement", json.encode(Arrangement { ..unrecorded, scenery: :sea }))
  tab.reload()
  tab.set_frame_rate(4)

  var takes = 0
  for _ in 0..6 {
    do_if_undoable(tab, Deed.all[dice.below(Deed.all.size)], edit takes)
  }

  // Five presses are drawn. The rest go to the longest on offer, which gets round to them all.
  for turn in 0..30 {
    notices = tab.texts(css(".toast"))
    places = List.filled_by(notices.size, at => at).filter(at => notices[at].contains(" Undo "))
    if places.is_empty() { break }
    pick = if turn < 5 { dice.below(places.size) } else { places.size - 1 }
    tab.press_in(css(".toast:nth-child({places[pick] + 1}) button", showing: "Undo"), "enter")
  }

  expect offers_in(tab) == [] and saved_in(tab) == own
  expect saved_scene(tab, 0) == scenes[0] and saved_scene(tab, 1) == scenes[1]
  expect cast_in(tab) == ["Fox recorded", "Hare recorded"]
  expect tab.value("Scenery") == "sea"
}
