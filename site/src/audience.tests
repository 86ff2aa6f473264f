// Helpers for the page tests. Places on the screen are in millimeters from its middle.
import json
import test_tabs {
  BoundingBox, BrowserTab, TestColor, becomes_true, css, open_blank_tab, open_tab, role, wait,
}
import ./rules/animal { Animal }
import ./rules/keepsake { Arrangement, Place, PuppetRecording }
import ./rules/recording { Recording }
import ./rules/rods { Rods }
import ./rules/running_order { Label }
import ./rules/scene { Scene }
import ./rules/vector { Vector }

pub fn screen() -> Text { css("#screen") }

// Hare's shoulder is at (330, 20) and its hand at (200, 30), facing left, almost against the cloth.
pub fn open_theater() -> BrowserTab {
  tab = open_first_visit()
  tab.type("Scenery", "Bare cloth")
  tab
}

pub fn open_first_visit() -> BrowserTab {
  tab = open_tab("/")
  tab.set_frame_rate(5)
  tab
}

pub fn open_by_touch(width: Int, height: Int) -> BrowserTab {
  tab = open_blank_tab()
  tab.add_touch_screen()
  tab.resize(width, height)
  tab.visit("/")
  tab.set_frame_rate(5)
  tab
}

// Opens a stage that was saved on an earlier evening.
pub fn open_saved(arrangement: Arrangement, recordings: List<PuppetRecording> = []) -> BrowserTab {
  tab = open_blank_tab()
  tab.store(:local, "arrangement", json.encode(arrangement))
  tab.store(:local, "performances", json.encode(recordings))
  tab.visit("/")
  tab.set_frame_rate(5)
  tab
}

// A test's tab has five frames a second, unless the test says otherwise.
const two_frames = 0.4s

// The canvases show a change from the next frame on.
pub fn wait_for_paint() { wait(two_frames) }

// The theater's clock counts from its first frame, and takes up a new frame rate at its next. So a
// take or a show is timed exactly only if it starts after this.
pub fn wait_for_steady_clock() { wait(two_frames) }

// Lets the theater run on for a moment, in which a tick might change what's saved.
pub fn wait_for_ticks() { wait(two_frames) }

// Where a place on the screen is, in any picture of it that fills `box`.
pub fn pixel_in(box: BoundingBox, spot: Vector) -> (F64, F64) {
  zoom = box.width / 1600.0
  ((spot.x + 800.0) * zoom, (spot.y + 450.0) * zoom)
}

pub fn pixel(tab: BrowserTab, x: Int, y: Int, picture: Str = screen()) -> (F64, F64) {
  pixel_in(tab.bounding_box(picture), Vector(F64(x), F64(y)))
}

pub fn point(tab: BrowserTab, x: Int, y: Int) {
  (across, down) = pixel(tab, x, y)
  tab.point_at(screen(), across, down)
}

pub fn drag_shadow(tab: BrowserTab, from: (Int, Int), to: (Int, Int)) {
  point(tab, from.0, from.1)
  tab.pointer_down()
  point(tab, to.0, to.1)
  tab.pointer_up()
}

// Which of the amber and blue lamps reach a place on the screen.
pub type Light = both | only_amber | only_blue | neither

pub fn color_on_cloth(tab: BrowserTab, x: Int, y: Int) -> TestColor {
  (across, down) = pixel(tab, x, y)
  tab.color_at(screen(), across, down)
}

pub fn light_at(tab: BrowserTab, x: Int, y: Int) -> Light {
  color = color_on_cloth(tab, x, y)
  if color.r > 90 {
    if color.b * 10 > color.r * 3 { :both } else { :only_amber }
  } else {
    if color.b > 40 { :only_blue } else { :neither }
  }
}

// Nearly all of the red comes from the amber lamp. It's over 200 in full light, and 20 in none.
pub fn red_at(tab: BrowserTab, x: Int, y: Int) -> Int { color_on_cloth(tab, x, y).r }

// The red of a scene's picture, at a place on its screen.
pub fn red_in_picture(tab: BrowserTab, name: Str, x: Int, y: Int) -> Int {
  picture = role(:img, "The opening of {name}")
  (across, down) = pixel(tab, x, y, picture: picture)
  tab.color_at(picture, across, down).r
}

// Those of the boxes that aren't wholly in a window of this size.
pub fn cut_off(boxes: [BoundingBox], width: Int, height: Int) -> List<BoundingBox> {
  boxes.filter(box => {
    box.x < 0.0 or box.y < 0.0 or box.x + box.width > F64(width) or box.y + box.height > F64(height)
  })
}

// The frame and every control are wholly in the window, and no control is over the frame.
pub fn expect_all_in_sight(tab: BrowserTab, width: Int, height: Int) {
  frame = tab.bounding_box(css(".proscenium"))
  controls = tab.bounding_boxes(css("button, select, input"))
  expect controls.filter(box => box.overlaps(frame)) == []
  expect cut_off(controls + [frame], width, height) == []
}

// Who is on stage, as in "Hare on stage" or "Dragon recorded".
pub fn cast_in(tab: BrowserTab) -> List<Text> { tab.texts(css(".on-stage")) }

// What the count-in, the clock or a show's progress line reads.
pub fn timer(tab: BrowserTab) -> Text { tab.texts(role(:timer)).join("") }

pub fn caption(tab: BrowserTab) -> Text { tab.texts(css(".caption")).join("") }

// Waits for a caption that must go up after just this long, to within a fifth of a second.
pub fn expect_caption_after(tab: BrowserTab, time: Duration, text: Str) {
  wait(time - 0.2s)
  expect caption(tab) == ""
  wait(0.2s)
  expect caption(tab) == text
}

// Keeps the stage as the last scene.
pub fn keep_scene(tab: BrowserTab, title: Str = "") {
  tab.click("Keep scene")
  tab.click("Dismiss")
  if not title.is_empty() { tab.type("Title of scene {tab.count(css(".scene"))}", title) }
}

// `number` is the scene's place on the playbill, from 1.
pub fn enter_seconds(tab: BrowserTab, number: Int, typed: Str) {
  tab.type("Seconds for scene {number}", typed)
  tab.press("enter")
}

// Each scene's name and length, as in "Scene 2, 5.0 s".
pub fn playbill_in(tab: BrowserTab) -> List<Text> {
  expect becomes_true(5s, () => tab.is_enabled("Keep scene") or tab.is_visible("Finish"))
  lengths = tab.texts(css(".scene .length"))
  List.filled_by(lengths.size, place => {
    field = "Title of scene {place + 1}"
    typed = tab.value(field)
    name = if typed.is_empty() { tab.attribute(field, "placeholder") else "" } else { typed }
    "{name}, {lengths[place]}"
  })
}

// The first is "The dragon comes", with its dance. The second has no title, and a giant Hare alone
// in the palace.
pub fn open_two_scenes() -> BrowserTab {
  tab = open_first_visit()
  keep_scene(tab, title: "The dragon comes")
  tab.click("Put Dragon away")
  tab.type("Scenery", "Palace")
  tab.type("Distance from the screen", "800")
  keep_scene(tab)
  tab
}

// The first visit's stage is kept as Scene 1. Then Hare, Dragon and Fox are recorded, and the
// scenery and a lamp are changed.
pub fn open_reworked_stage() -> BrowserTab {
  tab = open_first_visit()
  keep_scene(tab)
  wait_for_steady_clock()
  for (name, time) in [("Hare", 2s), ("Dragon", 3s), ("Fox", 4s)] { record(tab, name, time) }
  tab.type("Scenery", "Palace")
  tab.click("Silver lamp")
  tab
}

// Presses the Undo that goes with a notice. Of two alike, it's the one that has been up longer.
pub fn undo(tab: BrowserTab, notice: Str) {
  tab.press_in(css("{toast_of(tab, notice)} button", text: "Undo"), "enter")
}

pub fn dismiss(tab: BrowserTab, notice: Str) {
  tab.press_in(css("{toast_of(tab, notice)} [aria-label=Dismiss]"), "enter")
}

fn toast_of(tab: BrowserTab, notice: Str) -> Text {
  place = tab.texts(css(".toast")).find_last_where(text => text.starts_with(notice))
    else panic("there's no such notice")
  ".toast:nth-child({place + 1})"
}

// Opens a playbill that was saved on an earlier evening. Its scenes' ids are their places.
pub fn open_playbill(scenes: [Scene]) -> BrowserTab {
  tab = open_first_visit()
  for place, scene in scenes {
    tab.store_file("scenes/{place}", json.encode(scene))
    tab.store_file("labels/{place}", json.encode(Label { rank: place }))
  }

  tab.reload()
  tab
}

pub fn saved_scene(tab: BrowserTab, place: Int) -> Scene? {
  tab.stored_file("scenes/{place}").map(file => json.decode<Scene>(file.text()))
}

// Fox alone, with a recording that lasts this many tenths of a second.
pub fn fox_scene(tenths: Int) -> Scene {
  frames = List.filled_by(6 * tenths, tick => Rods { x: tick })
  Scene {
    arrangement: Arrangement { places: [Place { animal: :fox }], scenery: :bare },
    recordings: [PuppetRecording { animal: :fox, recording: Recording(frames) }],
  }
}

// Fox's lasts a tenth of a second, Hare's two tenths, and so on.
pub fn one_for_each() -> List<PuppetRecording> {
  Animal.all.map(animal => {
    frames = List.filled_by(6 * (Int(animal) + 1), tick => Rods { x: tick, hand_y: -tick })
    PuppetRecording { animal, recording: Recording(frames) }
  })
}

// The puppets' own recordings.
pub fn saved_in(tab: BrowserTab) -> List<PuppetRecording> {
  text = tab.stored(:local, "performances") else panic("nothing is saved")
  json.decode<List<PuppetRecording>>(text).sorted_by(kept => Int(kept.animal))
}

// The take's first frame is the count-in's last tick, so it's one tick longer than `time`.
pub fn record(tab: BrowserTab, name: Str, time: Duration) {
  for button in [name, "Record {name}"] { tab.click(button) }
  wait(3s + time)
  tab.click("Finish")
}

pub fn saved_lengths(tab: BrowserTab) -> List<Text> {
  saved_in(tab)
    .map(kept => "{kept.animal.title} {(F64(kept.recording.frames.size) / 60.0).to_fixed(1)}")
}
