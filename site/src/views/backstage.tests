import test_tabs { BrowserTab, css, wait }
import ../audience { color_on_cloth, light_at, open_theater, red_at, wait_for_paint }

with test_tabs

// Places on the floor are millimeters across, and millimeters behind the screen.
fn floor_pixel(tab: BrowserTab, place: (Int, Int)) -> (F64, F64) {
  zoom = tab.bounding_box(css("#floor")).width / 640.0
  ((320.0 + F64(place.0) * 0.375) * zoom, (584.0 - F64(place.1) * 0.375) * zoom)
}

fn carry(tab: BrowserTab, from: (Int, Int), to: (Int, Int)) {
  (start, end) = (floor_pixel(tab, from), floor_pixel(tab, to))
  tab.point_at(css("#floor"), start.0, start.1)
  tab.pointer_down()
  tab.point_at(css("#floor"), end.0, end.1)
  tab.pointer_up()
}

fn is_floor_lit(tab: BrowserTab, place: (Int, Int)) -> Bool {
  (x, y) = floor_pixel(tab, place)
  tab.color_at(css("#floor"), x, y).r > 60
}

// Both lamps are 1000 from the screen, and Hare is halfway, at 0. Its forehead is then at
// (65, -100), so a lamp at `x` throws that to (130 - x, -200).
fn hare_halfway() -> BrowserTab {
  tab = open_theater()
  tab.click("Put Dragon away")
  carry(tab, (-140, 1050), (-300, 1000))
  tab.type("Silver lamp across", "400")
  tab.type("Silver lamp distance", "1000")
  carry(tab, (330, 10), (0, 500))
  wait(1.6s)
  tab
}

test "each lit lamp throws one shadow, along the line from its flame" {
  tab = hare_halfway()
  foreheads = [430, 80, -270]
  expect foreheads.map(x => light_at(tab, x, -200)) == [:only_blue, :both, :only_amber]
  tab.click("Silver lamp")
  wait_for_paint()
  expect foreheads.map(x => light_at(tab, x, -200)) == [:neither, :only_amber, :only_amber]
  expect is_floor_lit(tab, (-300, 100)) and not is_floor_lit(tab, (330, 100))
  tab.click("Brass lamp")
  wait_for_paint()
  expect foreheads.map(x => light_at(tab, x, -200)) == [:neither, :neither, :neither]
  expect tab.is_visible("No light, so no shadow.")
}

// Crosses a shadow's edge, and measures the part that has from 10% to 90% of the light beyond it.
fn soft_width(tab: BrowserTab, from: Int, to: Int, y: Int) -> Int {
  (dark, bright) = (red_at(tab, from, y), red_at(tab, to, y))
  expect dark < 40 and bright > 150
  tenth = (bright - dark) / 10
  var width = 0
  for x in from..to by 2 {
    if dark + tenth < red_at(tab, x, y) < bright - tenth { width += 2 }
  }

  width
}

test "the back of Hare's head is sharp against the cloth" {
  tab = open_theater()
  tab.click("Silver lamp")
  wait_for_paint()
  expect soft_width(tab, 420, 440, -80) <= 2
}

test "the back of Hare's head is soft from halfway" {
  tab = hare_halfway()
  tab.click("Silver lamp")
  wait_for_paint()

  // The soft edge is 20 wide in all, and about two thirds of it is between those two shades.
  expect 10 <= soft_width(tab, 470, 510, -160) <= 16
}

test "a puppet can't be carried onto the lamps' shelf, nor a lamp off it" {
  tab = open_theater()
  carry(tab, (330, 10), (330, 1300))
  carry(tab, (-140, 1050), (-2000, 0))
  sliders = ["Distance from the screen", "Brass lamp across", "Brass lamp distance"]
  expect sliders.map(slider => tab.value(slider)) == ["800", "-800", "900"]
}

test "a lamp's glass colors its light" {
  tab = open_theater()
  tab.click("Brass lamp: leaf glass")
  wait_for_paint()
  color = color_on_cloth(tab, 150, -200)
  expect color.g > 2 * color.r
}

test "the prompter says where a shadow has gone when it misses the screen" {
  tab = open_theater()
  carry(tab, (330, 10), (700, 750))
  wait(0.6s)
  expect tab.has_text(css("#hint"), "Hare’s shadow is off the edge.")
  carry(tab, (700, 750), (0, 750))
  wait(0.6s)
  expect tab.has_text(css("#hint"), "Drag Hare’s shadow")
}

test "catching another puppet backstage leaves the keys with the performer" {
  tab = open_theater()
  tab.click("Record Hare")
  carry(tab, (-230, 220), (-230, 260))
  expect tab.texts(css(".puppet-panel h2")) == ["Hare"]
  tab.click("Cancel")
  carry(tab, (-230, 220), (-230, 260))
  expect tab.texts(css(".puppet-panel h2")) == ["Dragon"]
}

test "two amber lamps leave the cloth amber, and no darker than one does" {
  tab = open_theater()
  for button in ["Put Dragon away", "Silver lamp: amber glass", "Silver lamp"] { tab.click(button) }
  wait_for_paint()
  alone = color_on_cloth(tab, 0, 0)
  tab.click("Silver lamp")
  wait_for_paint()
  expect red_at(tab, 0, 0) >= alone.r
  for x in [-700, -350, 0, 700] {
    color = color_on_cloth(tab, x, 0)

    // Amber has about two thirds as much green as red, and lemon has as much.
    expect 55 < color.g * 100 / color.r < 75
  }
}

test "amber with leaf leaves the cloth a soft gold, and either alone is as bright as ever" {
  set_time_limit(120s)
  (amber, leaf) = each(("Brass lamp", "Silver lamp"), ("Silver lamp", "Brass lamp"))
  tab = open_theater()
  for button in ["Put Dragon away", "{amber}: amber glass", "{leaf}: leaf glass"] {
    tab.click(button)
  }

  wait_for_paint()
  expect 200 < red_at(tab, 0, 0) < 250
  for x in [-700, -350, 0, 700] {
    color = color_on_cloth(tab, x, 0)

    // Gold lies between amber, with two thirds as much green as red, and lemon.
    expect 72 < color.g * 100 / color.r < 88
  }

  tab.click(amber)
  wait_for_paint()
  expect color_on_cloth(tab, 0, 0).g > 130
  for button in [amber, leaf] { tab.click(button) }
  wait_for_paint()
  expect red_at(tab, 0, 0) > 225
}
