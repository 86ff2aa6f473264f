import test_tabs { BrowserTab, css, wait }
import ./audience {
  caption, cast_in, cut_off, drag_shadow, enter_seconds, expect_all_in_sight, expect_caption_after,
  keep_scene, light_at, open_by_touch, open_first_visit, open_playbill, open_theater, pixel,
  playbill_in, red_at, screen, wait_for_paint,
}
import ./rules/scene { opening_scene }

with test_tabs

test "the page opens on two puppets, with a shadow from each lamp" {
  tab = open_theater()
  expect tab.name_of(screen()) == "The cotton screen, with 4 shadows"
  expect (light_at(tab, 395, -100), light_at(tab, 150, -100)) == (:neither, :both)
}

test "the first show in README.md works as it's written" {
  set_time_limit(180s)
  tab = open_first_visit()
  tab.click("Keep scene")
  tab.type("Title of scene 1", "The dragon comes")

  tab.click("Put Dragon away")
  tab.type("Scenery", "Palace")

  tab.click("Record Hare")
  wait(4s)
  drag_shadow(tab, (395, -100), (-200, -200))
  wait(2s)
  tab.click("Finish")
  expect cast_in(tab) == ["Hare recorded"]

  tab.click("Keep scene")
  tab.type("Title of scene 2", "Hare goes home")
  enter_seconds(tab, 2, "8")
  expect playbill_in(tab) == ["The dragon comes, 9.9 s", "Hare goes home, 8.0 s"]

  tab.click("Play show")
  expect caption(tab) == "The dragon comes"
  wait(15s)
  expect caption(tab) == "Hare goes home"
  expect_caption_after(tab, 11s, "The End")
  tab.click("Stop")
  expect cast_in(tab) == ["Hare recorded"] and tab.value("Scenery") == "palace"
}

test "new scenery takes the place of the old" {
  tab = open_theater()
  tab.type("Scenery", "Palace")
  wait_for_paint()
  expect red_at(tab, 790, 4) < 90
  tab.type("Scenery", "High seas")
  wait_for_paint()
  expect red_at(tab, 790, 4) > 110
}

test "with the lights down, the screen is larger and the puppets still move" {
  tab = open_theater()
  tab.click("Lights down")
  box = tab.bounding_box(screen())
  expect box.width > 1100.0 and box.y + box.height < 800.0
  expect not tab.is_visible("Backstage")
  drag_shadow(tab, (395, -100), (595, -200))
  wait(1s)
  expect light_at(tab, 595, -200) == :neither
  tab.click("Lights up")
  expect tab.is_visible("Backstage")
}

test "the page fits a phone" {
  tab = open_theater()
  tab.resize(360, 740)
  expect not tab.overflows_horizontally(css("html"))
}

test "with the lights down, the frame and the buttons fit a phone on its side, and other windows" {
  set_time_limit(120s)
  (width, height) = each((844, 390), (667, 375), (915, 340), (1024, 610), (390, 844))
  tab = open_by_touch(width, height)
  for button in ["Dragon", "Lights down"] { tab.click(button) }
  expect_all_in_sight(tab, width, height)
  tab.click("Record Dragon")
  expect_all_in_sight(tab, width, height)
}

test "a show fits a phone either way up, and a finger can start and stop it" {
  set_time_limit(120s)
  (width, height) = each((844, 390), (360, 740))
  tab = open_playbill([opening_scene(scenery: :bare)])
  tab.type("Title of scene 1", "W".repeat(40))
  tab.resize(width, height)
  expect not tab.overflows_horizontally(css("html"))
  tab.tap("Play from here: {"W".repeat(40)}")
  expect_all_in_sight(tab, width, height)
  expect not tab.overflows_horizontally(css(".caption"))
  tab.tap("Stop")
  expect tab.is_visible("Backstage")
}

// Swipes up from a point of the window, and returns how far the page scrolled.
fn swipe_from(tab: BrowserTab, x: F64, y: F64) -> F64 {
  page = tab.bounding_box(css("main"))
  tab.finger_down(css("main"), x - page.x, y - page.y)
  tab.finger_move(css("main"), x - page.x, y - page.y - 100.0)
  tab.finger_up()
  page.y - tab.bounding_box(css("main")).y
}

test "on a phone on its side, Put on stage shows the screen and its buttons, and a thumb can scroll" {
  set_time_limit(120s)
  (width, height) = each((844, 390), (800, 360))
  tab = open_by_touch(width, height)
  keep_scene(tab)
  tab.tap("Put Scene 1 on stage")
  for target in [screen(), "Record Hare", "Pause"] {
    expect cut_off(tab.bounding_boxes(target), width, height) == []
  }

  before = tab.bounding_box(screen())
  (from, to) = (pixel(tab, 395, -100), pixel(tab, 195, -300))
  tab.finger_down(screen(), from.0, from.1)
  tab.finger_move(screen(), to.0, to.1)
  tab.finger_up()
  wait(1s)
  expect tab.bounding_box(screen()) == before and light_at(tab, 195, -300) == :neither
  expect swipe_from(tab, 60.0, F64(height) / 2.0) > 50.0
}

test "in windows of all shapes, the screen fits with its buttons, and leaves a thumb room to scroll" {
  set_time_limit(240s)
  tab = open_by_touch(390, 844)
  keep_scene(tab)

  // Dragon has the most buttons.
  tab.click("Dragon")
  phones: List<(Int, Int)> = [
    (568, 320), (640, 360), (667, 375), (800, 280), (844, 340), (896, 414), (915, 340), (932, 430),
  ]
  var cramped = List<(Int, Int)>()
  for (width, height) in phones + [(390, 844), (768, 1024), (880, 590), (1280, 560)] {
    tab.resize(width, height)
    tab.press_in("Put Scene 1 on stage", "enter")
    tab.click("Dismiss")
    cloth = tab.bounding_box(screen())
    fits = cut_off([cloth] + tab.bounding_boxes(css(".prompter button")), width, height).is_empty()
    has_room = F64(width) - cloth.width > 120.0 or F64(height) - cloth.height > 120.0
    if not (fits and has_room) { cramped.push((width, height)) }
  }

  expect cramped == []
}

test "the stage waits to be played, for someone who asks for less motion" {
  tab = open_theater()
  tab.set_reduced_motion(true)
  tab.reload()
  expect tab.is_enabled("Play")
}

test "a small child can press anything" {
  set_time_limit(180s)
  tab = open_theater()
  tab.set_frame_rate(1)
  tab.run_random_steps(40)
}
