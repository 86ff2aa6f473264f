import ./keepsake { opening_recordings }
import ./recording { Recording }
import ./rods { Rods }

// The stage of a first visit, kept as a scene: Hare is free, and Dragon has its dance.
pub fn opening_scene(scenery: Scenery = :forest) -> Scene {
  Scene { arrangement: Arrangement { scenery }, recordings: opening_recordings() }
}

test "a scene has its cast's recordings and where the others are led, and nothing of the basket" {
  var troupe = Troupe(_ => Rods {})
  for animal in [Animal.fox, :hare, :monkey] { troupe.set_on_stage(animal, true) }
  troupe.set_recording(:fox, Recording([Rods { x: 1 }, Rods { x: 2 }]))
  troupe.set_recording(:monkey, Recording([Rods { x: 3 }]))
  troupe.set_recording(:dragon, Recording(List.filled(9, Rods {})))
  troupe.steer(:hare, Rods { depth: 800 })
  scene = Scene(troupe, Lamps {}, :sea)
  expect scene.recordings.map(kept => kept.animal) == [:fox, :monkey]

  places: List<Place> = [
    Place { animal: :fox, rods: Rods { x: 1 } },
    Place { animal: :hare, rods: Rods { depth: 800 } },
    Place { animal: :monkey, rods: Rods { x: 3 } },
  ]

  expect scene.glimpse()
    == Glimpse { opening: Arrangement { places, scenery: :sea }, recorded_ticks: 2 }
}

test "a scene with no recordings lasts five seconds" {
  glimpse = Scene { arrangement: Arrangement {}, recordings: [] }.glimpse()
  expect running_time(glimpse.recorded_ticks, none) == 300
}

test "Seconds is blank, or a whole number from 1 to 120" {
  for seconds in 1..=120 { expect read_seconds("{seconds}", 0) == Seconds(seconds) }
  expect read_seconds(" 040 ", 0) == 40
  for blank in ["", "  ", "\u{a0}"] { expect read_seconds(blank, 594) is none }
  for typed in ["0", "121", "-3", "2.5", "ten", "1e2", "4 0", "9".repeat(30)] {
    expect read_seconds(typed, 0) fails Refusal.not_seconds
  }
}

test "Seconds must leave time for every frame" {
  expect read_seconds("9", 594) fails Refusal.too_few(10)
  expect read_seconds("10", 600) == 10
  expect read_seconds("10", 601) fails Refusal.too_few(11)
}

test "a saved scene reads back exactly" (scene: Scene) {
  expect json.decode<Scene>(json.encode(scene)) == scene
}
