// The stage and the puppets' own recordings, as they're saved.
import json
import test_tabs { BrowserTab, open_blank_tab, role, wait }
import ./audience {
  cast_in, drag_shadow, light_at, one_for_each, open_saved, open_theater, saved_in,
  wait_for_steady_clock, wait_for_ticks,
}
import ./rules/keepsake { Place }
import ./rules/rods { Rods }

with test_tabs

test "the stage is as it was left after a reload" {
  tab = open_theater()
  tab.click("Dragon")
  tab.click("Erase Dragon’s recording")
  tab.click("Rooster")
  tab.click("Silver lamp")
  drag_shadow(tab, (395, -100), (595, -200))
  wait_for_ticks()
  tab.reload()
  expect cast_in(tab) == ["Hare on stage", "Rooster on stage", "Dragon on stage"]
  expect tab.is_checked("Brass lamp") and not tab.is_checked("Silver lamp")
  expect tab.value("Scenery") == "bare"
  expect light_at(tab, 595, -200) == :neither
}

test "a recording outlasts a reload, and what another tab does meanwhile" {
  set_time_limit(120s)
  other = open_theater()
  tab = open_theater()
  wait_for_steady_clock()
  tab.click("Record Hare")
  other.click("Dragon")
  wait(3.4s)
  tab.click("Finish")
  other.click("Erase Dragon’s recording")
  tab.reload()
  expect cast_in(tab) == ["Hare recorded", "Dragon on stage"]
  expect tab.texts(role(:timer)) == ["0.0 of 0.4 s"]
}

test "a damaged save gives the first visit's stage" {
  tab = open_blank_tab()
  tab.store(:local, "performances", `[{"animal":"fox","recording":{"frames":[]}}]`)
  tab.store(:local, "arrangement", `{"places":[{"animal":"fox","rods":{"depth":1050}}]}`)
  tab.visit("/")
  expect cast_in(tab) == ["Hare on stage", "Dragon recorded"]
}

test "each puppet keeps its own recording in the basket, overnight too" {
  set_time_limit(120s)
  tab = open_saved(Arrangement { places: [] }, one_for_each())
  for _ in 0..2 {
    for place, animal in Animal.all {
      tab.click(animal.title)
      expect tab.texts(role(:timer)) == ["0.0 of 0.{place + 1} s"]
      tab.click("Put {animal.title} away")
    }

    wait_for_ticks()
    expect saved_in(tab) == one_for_each()
    tab.reload()
  }
}

test "a second try that's given up leaves the saved recording" {
  set_time_limit(120s)
  tab = open_saved(Arrangement {}, one_for_each())
  tab.set_frame_rate(4)
  (delay, button) = each((0.4s, "Finish"), (3.5s, "Cancel"), (3.5s, "Put Hare away"))
  tab.click("Record Hare")
  wait(delay)
  expect tab.has_text(role(:timer), "of 30.0 s") == (delay > 3s)
  tab.click(button)
  wait_for_ticks()
  expect not tab.is_visible("Finish") and saved_in(tab) == one_for_each()
}

test "a new recording is saved frame for frame, in place of that puppet's old one alone" {
  set_time_limit(120s)
  start = Rods { x: 100, y: -90, hand_x: 100, hand_y: 0 }
  var recordings = one_for_each()
  recordings[1].recording = Recording([start])
  tab = open_saved(Arrangement { places: [Place { animal: :hare }] }, recordings)
  wait_for_steady_clock()
  tab.click("Record Hare")
  wait(3.2s)
  for key in ["right", "w"] { tab.press(key) }
  wait(0.4s)  // The take has 24 more frames, in which the rods arrive.
  tab.click("Finish")

  // At each tick, the body goes a quarter of the way that's left, and the hand a third.
  across = [110, 118, 124, 128, 131, 134, 136, 137, 138, 139]
  down = [-14, -23, -29, -33, -36, -38, -39, -40, -40, -40]
  moving = List.filled_by(10, tick => Rods { ..start, x: across[tick], hand_y: down[tick] })
  arrived = List.filled(14, Rods { ..start, x: 140, hand_y: -40 })
  recordings[1].recording = Recording(List.filled(13, start) + moving + arrived)
  expect saved_in(tab) == recordings
}

test "one damaged recording costs none of the others" {
  tab = open_blank_tab()
  damaged = json.encode(one_for_each()).replace(`"fox"`, `"wolf"`)
  tab.store(:local, "performances", damaged)
  tab.visit("/")
  tab.set_frame_rate(5)
  expect cast_in(tab) == ["Hare recorded", "Dragon recorded"]

  tab.click("Erase Hare’s recording")
  expect saved_in(tab) == one_for_each()[2..]

  // What couldn't be read is put by, for anyone who wants to mend it.
  expect tab.stored(:local, "performances.replaced") == damaged
}

test "a puppet that's brought on just before a reload is still there" {
  tab = open_theater()
  tab.click("Fox")
  tab.reload()
  expect cast_in(tab) == ["Fox on stage", "Hare on stage", "Dragon recorded"]
}

test "each kind of change to the stage is there after a reload that comes at once" {
  set_time_limit(120s)
  tab = open_theater()
  for (control, setting) in [
    ("Put Dragon away", ""),
    ("Turn round", ""),
    ("Distance from the screen", "300"),
    ("Silver lamp", ""),
    ("Brass lamp: leaf glass", ""),
    ("Brass lamp across", "200"),
    ("Scenery", "Palace"),
  ] {
    before = settings_in(tab)
    if setting.is_empty() { tab.click(control) } else { tab.type(control, setting) }
    changed = settings_in(tab)
    tab.reload()
    expect changed != before and settings_in(tab) == changed
  }
}

// All that the page shows, but for the shadows' sizes, which take a moment to follow a rod.
fn settings_in(tab: BrowserTab) -> List<Text> {
  tab.screen().lines().filter(line => not line.contains("× size")).map(line => Text(line))
}
