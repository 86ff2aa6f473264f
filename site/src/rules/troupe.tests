fn fox_and_hare() -> Troupe {
  var troupe = Troupe(_ => Rods {})
  troupe.set_on_stage(:fox, true)
  troupe.set_on_stage(:hare, true)
  troupe
}

// Runs some ticks, and returns how far across the puppet was at each.
fn watch(edit troupe: Troupe, animal: Animal, ticks: Int) -> ignorable List<Int> {
  var path = List<Int>()
  for _ in 0..ticks {
    troupe.advance()
    path.push(troupe.puppet(animal).rods.x)
  }

  path
}

fn record_walk(edit troupe: Troupe, animal: Animal, ticks: Int) -> ignorable List<Int> {
  troupe.start_recording(animal)
  watch(edit troupe, animal, 179)
  troupe.steer(animal, Rods { x: 640 })
  path = watch(edit troupe, animal, ticks)
  expect troupe.finish_recording() == animal
  path
}

test "a recording plays what was performed, again and again, whoever pulls at the rods" {
  var troupe = fox_and_hare()
  expect record_walk(edit troupe, :fox, 3) == [160, 280, 370]
  watch(edit troupe, :fox, 44)
  for _ in 0..3 {
    troupe.steer(:fox, Rods { x: -500 })
    expect watch(edit troupe, :fox, 3) == [160, 280, 370]
    expect watch(edit troupe, :fox, 45).last() == 160
  }
}

test "a short recording waits for a longer one, but not for one in the basket" {
  var troupe = fox_and_hare()
  record_walk(edit troupe, :fox, 2)
  record_walk(edit troupe, :hare, 4)
  expect watch(edit troupe, :fox, 48)[44..] == [160, 280, 280, 280]
  troupe.set_on_stage(:hare, false)
  expect troupe.length() == 2
}

test "a pause stops the recorded puppets, and leaves the others free" {
  var troupe = fox_and_hare()
  record_walk(edit troupe, :fox, 3)
  watch(edit troupe, :fox, 45)
  troupe.set_playing(false)
  troupe.steer(:hare, Rods { x: 640 })
  expect watch(edit troupe, :fox, 2) == [160, 160]
  expect troupe.puppet(:hare).rods.x == 280
}

test "a second try that's given up leaves the first recording" {
  var troupe = fox_and_hare()
  record_walk(edit troupe, :fox, 3)
  troupe.start_recording(:fox)
  way = each("stop early", "cancel", "put away")
  watch(edit troupe, :fox, if way == "stop early" { 100 } else { 200 })
  match way {
    "stop early" => expect troupe.finish_recording() is none
    "cancel" => troupe.cancel_recording()
    else => troupe.set_on_stage(:fox, false)
  }

  expect troupe.draft is none
  expect troupe.puppet(:fox).recording?.frames.size == 3
}

test "a recording is full after thirty seconds" {
  var troupe = fox_and_hare()
  record_walk(edit troupe, :fox, 2000)
  expect troupe.length() == 1800
}
