import test_tabs { BrowserTab, css, role, wait }
import ./audience {
  cast_in, drag_shadow, light_at, open_theater, screen, timer, wait_for_steady_clock,
}

with test_tabs

fn seconds_played(tab: BrowserTab) -> F64 {
  timer(tab).cut(' ').0.to_float() else panic("there's no clock")
}

fn hare_alone() -> BrowserTab {
  tab = open_theater()
  tab.click("Put Dragon away")
  wait_for_steady_clock()
  tab
}

test "a recorded leap plays back, and can't be dragged off its path" {
  set_time_limit(120s)
  tab = hare_alone()
  tab.click("Record Hare")
  expect timer(tab) == "3"
  wait(3.8s)
  drag_shadow(tab, (395, -100), (595, -200))
  wait(1.4s)
  expect timer(tab) == "2.2 of 30.0 s"
  tab.click("Finish")
  expect timer(tab) == "0.0 of 2.2 s"

  wait(1.4s)
  expect (light_at(tab, 395, -100), light_at(tab, 595, -200)) == (:neither, :both)
  drag_shadow(tab, (395, -100), (-400, 0))
  expect tab.has_text(css("#hint"), "Hare keeps to its recording.")
  wait(1.4s)
  expect (light_at(tab, 395, -100), light_at(tab, 595, -200)) == (:both, :neither)
}

test "a second try that's given up leaves the old recording" {
  tab = open_theater()
  tab.click("Dragon")
  tab.click("Record Dragon")
  (delay, button) = each((0.4s, "Finish"), (3.4s, "Cancel"))
  wait(delay)
  tab.click(button)
  expect timer(tab) == "0.0 of 9.9 s"
}

test "pausing stops the clock" {
  tab = open_theater()
  expect tab.bounding_box(role(:timer)).overlaps(tab.bounding_box(screen()))
  tab.click("Pause")
  wait(1.2s)
  expect timer(tab) == "0.0 of 9.9 s"
  tab.click("Play")
  wait(1.2s)
  expect timer(tab) != "0.0 of 9.9 s"
}

test "a recording plays at one speed at any frame rate, and waits while the tab is hidden" {
  set_time_limit(120s)
  tab = open_theater()
  tab.click("Brass lamp")
  tab.click("Silver lamp")
  wait(1s)
  tab.set_frame_rate(each(10, 125))
  wait_for_steady_clock()
  start = seconds_played(tab)
  wait(1s)
  expect (seconds_played(tab) - start).to_fixed(1) == "1.0"

  tab.hide()
  wait(5s)
  tab.show()
  wait(0.2s)
  expect 1.05 < seconds_played(tab) - start < 1.55
}

test "a recording that's left running finishes by itself" {
  set_time_limit(120s)
  tab = hare_alone()
  tab.click("Brass lamp")
  tab.click("Silver lamp")
  expect tab.is_visible("Both lamps are out. Light one, or say good night.")
  tab.click("Record Hare")
  wait(33.4s)
  expect timer(tab) == "0.0 of 30.0 s"
  expect cast_in(tab) == ["Hare recorded"]
}

test "catching a recorded shadow by mistake leaves the keys with the performer" {
  tab = open_theater()
  tab.click("Record Hare")
  drag_shadow(tab, (-300, 0), (-300, 50))
  expect tab.texts(css(".puppet-panel h2")) == ["Hare"]
  tab.click("Cancel")
  drag_shadow(tab, (-300, 0), (-300, 50))
  expect tab.texts(css(".puppet-panel h2")) == ["Dragon"]
}

test "a double click on Finish doesn't start recording over the new take" {
  set_time_limit(120s)
  tab = hare_alone()
  tab.click("Record Hare")
  wait(3.4s)
  tab.double_click("Finish")
  expect timer(tab) == "0.0 of 0.4 s"
}

test "however heavily it's pressed, the button starts or finishes just one take" {
  set_time_limit(120s)
  (way, is_finishing) = (each("double click", "enter", "space"), each(false, true))
  tab = open_theater()
  if is_finishing { tab.click("Record Hare") }
  button = if is_finishing { "Finish" } else { "Record Hare" }
  if way == "double click" {
    tab.double_click(button)
  } else {
    tab.focus(button)
    tab.key_down(way)
    tab.key_repeat(way)
    tab.key_up(way)
  }

  expect tab.is_visible(if is_finishing { "Record Hare" } else { "Finish" })
}
