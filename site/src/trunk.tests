import json
import test_tabs { BrowserTab, open_blank_tab, role, wait }
import ./audience {
  cast_in, drag_shadow, light_at, open_saved, open_theater, saved_in, wait_for_steady_clock,
  wait_for_ticks,
}
import ./rules/keepsake { Place }
import ./rules/rods { Rods }

with test_tabs

test "the stage is as it was left after a reload" {
  tab = open_theater()
  tab.click("Dragon")
  tab.click("Erase Dragon’s recording")
  tab.click("Rooster")
  tab.click("Silver lamp")
  drag_shadow(tab, (395, -100), (595, -200))
  wait_for_ticks()
  tab.reload()
  expect cast_in(tab) == ["Hare on stage", "Rooster on stage", "Dragon on stage"]
  expect tab.is_checked("Brass lamp") and not tab.is_checked("Silver lamp")
  expect tab.value("Scenery") == "bare"
  expect light_at(tab, 595, -200) == :neither
}

test "a recording outlasts a reload, and what another tab does meanwhile" {
  set_time_limit(120s)
  other = open_theater()
  tab = open_theater()
  wait_for_steady_clock()
  tab.click("Record Hare")
  other.click("Dragon")
  wait(3.4s)
  tab.click("Finish")
  other.click("Erase Dragon’s recording")
  tab.reload()
  expect cast_in(tab) == ["Hare recorded", "Dragon on stage"]
  expect tab.texts(role(:timer)) == ["0.0 of 0.4 s"]
}

test "a damaged save gives the opening scene" {
  tab = open_blank_tab()
  tab.store(:local, "performances", `[{"animal":"fox","recording":{"frames":[]}}]`)
  tab.store(:local, "arrangement", `{"places":[{"animal":"fox","rods":{"depth":1050}}]}`)
  tab.visit("/")
  expect cast_in(tab) == ["Hare on stage", "Dragon recorded"]
}

// Fox's lasts a tenth of a second, Hare's two tenths, and so on.
fn one_for_each() -> List<Performance> {
  Animal.all.map(animal => {
    frames = List.filled_by(6 * (Int(animal) + 1), tick => Rods { x: tick, hand_y: -tick })
    Performance { animal, recording: Recording(frames) }
  })
}

test "each puppet keeps its own recording in the basket, overnight too" {
  set_time_limit(120s)
  tab = open_saved(Arrangement { places: [] }, one_for_each())
  for _ in 0..2 {
    for place, animal in Animal.all {
      tab.click(animal.title)
      expect tab.texts(role(:timer)) == ["0.0 of 0.{place + 1} s"]
      tab.click("Put {animal.title} away")
    }

    wait_for_ticks()
    expect saved_in(tab) == one_for_each()
    tab.reload()
  }
}

test "a second try that's given up leaves the saved recording" {
  set_time_limit(120s)
  tab = open_saved(Arrangement {}, one_for_each())
  tab.set_frame_rate(4)
  (delay, button) = each((0.4s, "Finish"), (3.5s, "Cancel"), (3.5s, "Put Hare away"))
  tab.click("Record Hare")
  wait(delay)
  expect tab.has_text(role(:timer), "of 30.0 s") == (delay > 3s)
  tab.click(button)
  wait_for_ticks()
  expect not tab.is_visible("Finish") and saved_in(tab) == one_for_each()
}

test "a new recording is saved frame for frame, in place of that puppet's old one alone" {
  set_time_limit(120s)
  start = Rods { x: 100, y: -90, hand_x: 100, hand_y: 0 }
  var performances = one_for_each()
  performances[1].recording = Recording([start])
  tab = open_saved(Arrangement { places: [Place { animal: :hare }] }, performances)
  wait_for_steady_clock()
  tab.click("Record Hare")
  wait(3.2s)
  for key in ["right", "w"] { tab.press(key) }
  wait(0.4s)  // The take has 24 more frames, in which the rods arrive.
  tab.click("Finish")

  // At each tick, the body goes a quarter of the way that's left, and the hand a third.
  across = [110, 118, 124, 128, 131, 134, 136, 137, 138, 139]
  down = [-14, -23, -29, -33, -36, -38, -39, -40, -40, -40]
  moving = List.filled_by(10, tick => Rods { ..start, x: across[tick], hand_y: down[tick] })
  arrived = List.filled(14, Rods { ..start, x: 140, hand_y: -40 })
  performances[1].recording = Recording(List.filled(13, start) + moving + arrived)
  expect saved_in(tab) == performances
}

test "Undo is offered for ten seconds, and saves the same frames again" {
  set_time_limit(120s)
  tab = open_saved(Arrangement { places: [Place { animal: :hare }] }, one_for_each())
  tab.set_frame_rate(1)
  others = one_for_each().filter(kept => kept.animal != :hare)
  tab.click("Erase Hare’s recording")
  expect saved_in(tab) == others
  wait(9.9s)
  tab.click("Undo")
  expect saved_in(tab) == one_for_each()

  tab.click("Erase Hare’s recording")
  wait(10.5s)
  expect not tab.is_visible("Undo") and saved_in(tab) == others
}

test "one damaged recording costs none of the others" {
  tab = open_blank_tab()
  damaged = json.encode(one_for_each()).replace(`"fox"`, `"wolf"`)
  tab.store(:local, "performances", damaged)
  tab.visit("/")
  tab.set_frame_rate(5)
  expect cast_in(tab) == ["Hare recorded", "Dragon recorded"]

  tab.click("Erase Hare’s recording")
  expect saved_in(tab) == one_for_each()[2..]

  // What couldn't be read is put by, for anyone who wants to mend it.
  expect tab.stored(:local, "performances.replaced") == damaged
}

// What another tab does when it records Hare afresh.
fn record_elsewhere(tab: BrowserTab, is_heard: Bool = true) -> List<Performance> {
  var performances = one_for_each()
  performances[1].recording = Recording(List.filled(48, Rods { x: 77 }))
  tab.store(:local, "performances", json.encode(performances), is_heard: is_heard)
  performances
}

test "neither Erase nor Undo destroys a newer recording from another tab" {
  set_time_limit(120s)
  (button, is_heard) = (each("Erase Hare’s recording", "Undo"), each(true, false))
  tab = open_saved(Arrangement { places: [Place { animal: :hare }] }, one_for_each())
  if button == "Undo" { tab.click("Erase Hare’s recording") }
  newer = record_elsewhere(tab, is_heard: is_heard)
  tab.click(button)
  expect saved_in(tab) == newer
  expect tab.is_visible("Hare has a newer recording, so that one stays.")
  expect tab.texts(role(:timer)) == ["0.0 of 0.8 s"]

  // Now that it has been seen here, it can be erased.
  tab.click("Erase Hare’s recording")
  expect saved_in(tab) == newer.filter(kept => kept.animal != :hare)
}

test "a recording that couldn't be saved can be erased and brought back, and is saved later" {
  set_time_limit(120s)
  tab = open_saved(Arrangement { places: [Place { animal: :hare }] }, one_for_each())
  tab.set_storage_full(true)
  tab.click("Record Hare")
  wait(3.4s)
  tab.click("Finish")
  expect tab.is_visible("Your changes couldn't be saved on this device.")
  tab.click("Erase Hare’s recording")
  expect cast_in(tab) == ["Hare on stage"]

  tab.set_storage_full(false)
  for key in ["f8", "enter"] { tab.press(key) }  // That's the newest Undo.
  expect saved_in(tab).map(kept => kept.recording.frames.size) == [6, 25, 18, 24, 30, 36]
}

test "an Undo that's pressed during another puppet's take outlasts a reload" {
  tab = open_theater()
  for button in ["Dragon", "Erase Dragon’s recording", "Hare", "Record Hare", "Undo"] {
    tab.click(button)
  }

  tab.reload()
  expect cast_in(tab) == ["Hare on stage", "Dragon recorded"]
}

test "whatever is going on, Undo saves the recording at once, and the stage has it afterward" {
  set_time_limit(120s)
  (before_undo, delay, after_undo) = each(
    ("Pause", 0.2s, "Play"),
    ("Put Hare away", 0.2s, "Hare"),
    ("Record Hare", 0.2s, "Finish"),
    ("Record Hare", 3.4s, "Cancel"),
  )

  tab = open_saved(Arrangement {}, one_for_each())
  tab.click("Erase Hare’s recording")
  tab.click(before_undo)
  wait(delay)
  tab.click("Undo")
  expect saved_in(tab) == one_for_each()
  tab.click(after_undo)
  expect cast_in(tab) == ["Hare recorded", "Dragon recorded"]
}

test "a recording that a stray R has replaced can be had back, even if nobody was watching" {
  set_time_limit(120s)
  tab = open_saved(Arrangement { places: [Place { animal: :hare }] }, one_for_each())
  tab.set_frame_rate(4)
  for lamp in ["Brass lamp", "Silver lamp"] { tab.click(lamp) }
  tab.press("r")
  wait(33.5s)
  expect saved_in(tab)[1].recording.frames.size == 1800
  tab.hide()
  wait(5m)
  tab.show()
  tab.click("Undo")
  expect saved_in(tab) == one_for_each()
}

test "however a recording leaves the save, Undo brings it back, even one from another tab" {
  set_time_limit(120s)
  (way, is_from_elsewhere) = each(("erase", false), ("button", false), ("key", true))
  tab = open_saved(Arrangement { places: [Place { animal: :hare }] }, one_for_each())
  if way != "erase" {
    tab.click("Record Hare")
    wait(3.4s)
  }

  before = if is_from_elsewhere { record_elsewhere(tab, is_heard: false) } else { one_for_each() }
  match way {
    "erase" => tab.click("Erase Hare’s recording")
    "button" => tab.click("Finish")
    else => tab.press("r")
  }

  expect saved_in(tab) != before
  tab.click("Undo")
  expect saved_in(tab) == before
  expect tab.texts(role(:timer))
    == [if is_from_elsewhere { "0.0 of 0.8 s" } else { "0.0 of 0.2 s" }]
}

test "a puppet that's brought on just before a reload is still there" {
  tab = open_theater()
  tab.click("Fox")
  tab.reload()
  expect cast_in(tab) == ["Fox on stage", "Hare on stage", "Dragon recorded"]
}

test "each kind of change to the stage is there after a reload that comes at once" {
  set_time_limit(120s)
  tab = open_theater()
  for (control, setting) in [
    ("Put Dragon away", ""),
    ("Turn round", ""),
    ("Distance from the screen", "300"),
    ("Silver lamp", ""),
    ("Brass lamp: leaf glass", ""),
    ("Brass lamp across", "200"),
    ("Scenery", "Palace"),
  ] {
    before = settings_in(tab)
    if setting.is_empty() { tab.click(control) } else { tab.type(control, setting) }
    changed = settings_in(tab)
    tab.reload()
    expect changed != before and settings_in(tab) == changed
  }
}

// All that the page shows, but for the shadows' sizes, which take a moment to follow a rod.
fn settings_in(tab: BrowserTab) -> List<Text> {
  tab.screen().lines().filter(line => not line.contains("× size")).map(line => Text(line))
}
