import test_tabs { css, open_blank_tab, wait }
import ./audience { drag_shadow, expect_all_in_sight, light_at, open_theater, red_at, screen }

with test_tabs

test "the page opens on two puppets, with a shadow from each lamp" {
  tab = open_theater()
  expect tab.name_of(screen()) == "The cotton screen, with 4 shadows"
  expect (light_at(tab, 395, -100), light_at(tab, 150, -100)) == (:neither, :both)
}

test "new scenery takes the place of the old" {
  tab = open_theater()
  tab.type("Scenery", "Palace")
  wait(0.4s)
  expect red_at(tab, 790, 4) < 90
  tab.type("Scenery", "High seas")
  wait(0.4s)
  expect red_at(tab, 790, 4) > 110
}

test "with the lights down, the screen is larger and the puppets still move" {
  tab = open_theater()
  tab.click("Lights down")
  box = tab.bounding_box(screen())
  expect box.width > 1100.0 and box.y + box.height < 800.0
  expect not tab.is_visible("Backstage")
  drag_shadow(tab, (395, -100), (595, -200))
  wait(1s)
  expect light_at(tab, 595, -200) == :neither
  tab.click("Lights up")
  expect tab.is_visible("Backstage")
}

test "the page fits a phone" {
  tab = open_theater()
  tab.resize(360, 740)
  expect not tab.overflows_horizontally(css("html"))
}

test "with the lights down, the frame and the buttons fit a phone on its side, and other windows" {
  set_time_limit(120s)
  (width, height) = each((844, 390), (667, 375), (915, 340), (1024, 610), (390, 844))
  tab = open_blank_tab()
  tab.add_touch_screen()
  tab.resize(width, height)
  tab.visit("/")
  tab.set_frame_rate(5)
  for button in ["Dragon", "Lights down"] { tab.click(button) }
  expect_all_in_sight(tab, width, height)
  tab.click("Record Dragon")
  expect_all_in_sight(tab, width, height)
}

test "the show waits to be played, for someone who asks for less motion" {
  tab = open_theater()
  tab.set_reduced_motion(true)
  tab.reload()
  expect tab.is_enabled("Play")
}

test "a small child can press anything" {
  set_time_limit(180s)
  tab = open_theater()
  tab.set_frame_rate(1)
  tab.run_random_steps(40)
}
