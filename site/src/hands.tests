import test_tabs { BrowserTab, wait }
import ./audience {
  color_on_cloth, drag_shadow, keep_scene, light_at, open_first_visit, open_theater, pixel, point,
  screen,
}

with test_tabs

// Hare's forehead, which has no holes, starts at (395, -100).
test "dragging a shadow carries it, and letting go leaves it there" {
  tab = open_theater()
  expect (light_at(tab, 395, -100), light_at(tab, 595, -200)) == (:neither, :both)
  drag_shadow(tab, (395, -100), (595, -200))
  point(tab, 0, 0)
  wait(1.4s)
  expect (light_at(tab, 395, -100), light_at(tab, 595, -200)) == (:both, :neither)
}

test "dragging a hand raises the arm, and leaves the body" {
  tab = open_theater()
  expect light_at(tab, 220, -80) == :both
  drag_shadow(tab, (200, 30), (220, -80))
  wait(1s)
  expect (light_at(tab, 220, -80), light_at(tab, 395, -100)) == (:neither, :neither)
}

test "a double click turns a puppet round on its rod" {
  tab = open_theater()
  expect light_at(tab, 265, -100) == :both
  point(tab, 395, -100)
  tab.double_click(screen())
  wait(1.4s)
  expect (light_at(tab, 265, -100), light_at(tab, 395, -100)) == (:neither, :both)
}

test "the wheel swells a shadow around the pointer, and parts it from its twin" {
  tab = open_theater()
  drag_shadow(tab, (395, -100), (0, 0))
  wait(1s)
  point(tab, 0, 0)
  tab.pointer_down()
  for _ in 0..3 { tab.scroll_by(screen(), 0.0, -400.0) }
  point(tab, 500, -200)
  wait(0.8s)
  expect light_at(tab, 500, -200) == :only_blue
}

fn touch(tab: BrowserTab, finger: Int, x: Int, y: Int) {
  (across, down) = pixel(tab, x, y)
  tab.finger_down(screen(), across, down, finger: finger)
}

fn slide(tab: BrowserTab, finger: Int, x: Int, y: Int) {
  (across, down) = pixel(tab, x, y)
  tab.finger_move(screen(), across, down, finger: finger)
}

test "two fingers work the two rods at once, and an interruption lets go of both" {
  tab = open_theater()
  touch(tab, 1, 200, 30)
  touch(tab, 2, 395, -100)
  slide(tab, 1, 400, -200)
  slide(tab, 2, 595, -200)
  wait(0.8s)
  expect (light_at(tab, 402, -200), light_at(tab, 595, -200)) == (:neither, :neither)

  tab.cancel_touch()
  drag_shadow(tab, (595, -200), (595, -100))
  wait(0.8s)
  expect (light_at(tab, 402, -100), light_at(tab, 595, -100)) == (:neither, :neither)
}

test "the wheel swells a shadow around its hand too" {
  tab = open_theater()
  tab.click("Put Dragon away")
  tab.click("Silver lamp")
  point(tab, 200, 30)
  tab.pointer_down()
  for _ in 0..3 { tab.scroll_by(screen(), 0.0, -400.0) }
  tab.pointer_up()
  tab.click("Lights down")
  wait(1s)

  // Hare is now 2.4 times the size, so its forehead is that much further from its hand.
  expect (light_at(tab, 202, 30), light_at(tab, 661, -277)) == (:neither, :neither)
}

test "the hand's ring has both pale and dark in it, in full light, in moon light and on a shadow" {
  tab = open_theater()
  tab.click("Put Dragon away")
  place = each("full light", "moon light", "shadow")
  if place == "moon light" { tab.click("Brass lamp") }
  if place == "shadow" { drag_shadow(tab, (200, 30), (370, 80)) }
  wait(1s)

  // This is the ring's right side, which is on Hare's coat once the hand has been led there.
  hand = if place == "shadow" { Vector(372.0, 81.0) } else { Vector(202.0, 30.0) }
  greens = List.filled_by(20, step => {
    spot = (hand + Vector.polar(56.0, F64(step) * 0.05 - 0.5)).rounded()
    color_on_cloth(tab, spot.x.to_int_clamped(), spot.y.to_int_clamped()).g
  })

  expect greens.count(green => green > 220) >= 5 and greens.count(green => green < 60) >= 3
}

test "the wheel moves the puppet whose shadow it's on, and on empty cloth scrolls the page" {
  set_time_limit(120s)
  tab = open_first_visit()
  tab.resize(1280, 720)
  tab.click("Put Dragon away")
  keep_scene(tab)
  top = tab.bounding_box(screen()).y

  // A test turns the wheel over the middle of the screen, so Hare is brought there and taken away.
  drag_shadow(tab, (395, -100), (0, 0))
  wait(1s)
  for (turned_down, distance) in [(-100.0, "60"), (100.0, "10")] {
    tab.scroll_by(screen(), 0.0, turned_down)
    expect tab.value("Distance from the screen") == distance
    expect tab.bounding_box(screen()).y == top
  }

  drag_shadow(tab, (0, 0), (395, -100))
  wait(1s)
  tab.scroll_by(screen(), 0.0, 100.0)
  expect tab.bounding_box(screen()).y < top and tab.value("Distance from the screen") == "10"
}
