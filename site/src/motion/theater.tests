import ../animals/basket { figures }
import ../rules/recording { Recording }
import ../rules/rods { Rods, Turn }
import ../rules/vector { Vector }
import ./pose { expect_held_by, furthest_limb }

// Fox strolls along the cloth to a recording, while Hare lunges about at `depth` around `hare_x`.
// Returns Fox's pose at each tick.
fn jostle(hare_x: Int, depth: Int, is_lit: Bool = true) -> List<Pose> {
  var troupe = Troupe(animal => if animal == :hare { Rods { x: hare_x, depth } } else { Rods {} })
  troupe.set_on_stage(:fox, true)
  troupe.set_on_stage(:hare, true)
  troupe.set_recording(:fox, Recording(List.filled_by(100, x => Rods { x })))
  var theater = Theater(figures, troupe)
  theater.lamps.brass.is_lit = is_lit
  theater.lamps.silver.is_lit = false
  theater.lamps.brass = theater.lamps.brass.moved_to(800, 1000)

  var poses = List<Pose>()
  for tick in -44..100 {
    lunge = if tick.floor_mod(30) < 15 { -80 } else { 80 }
    theater.troupe.steer(:hare, Rods { x: hare_x + lunge, depth })
    theater.advance()
    if tick >= 0 { poses.push(theater.pose(:fox)) }
  }

  poses
}

// The furthest that a limb is from itself in another run, at any tick.
fn widest_gap(poses: [Pose], others: [Pose]) -> F64 {
  var widest = 0.0
  for tick, pose in poses { widest = max(widest, furthest_limb(pose, others[tick])) }
  widest
}

test "a shadow from half a meter away knocks a recorded puppet's limbs, but not its rods" {
  // From the lamp at 800, Hare at 400 falls on Fox at 0.
  knocked = jostle(400, 500)
  expect widest_gap(knocked, jostle(-700, 0)) > 80.0
  expect knocked.map(pose => pose.rods) == List.filled_by(100, x => Rods { x })
}

test "a puppet right behind another does nothing to it, if its shadow falls elsewhere" {
  expect widest_gap(jostle(0, 600), jostle(-700, 0)) == 0.0
}

test "there are no quarrels in the dark" {
  expect widest_gap(jostle(0, 0, is_lit: false), jostle(-700, 0)) == 0.0
}

test "puppets that are left in a heap calm down" {
  gap = each(0, 30, 90, 200)
  var troupe = Troupe(animal => Rods { x: Int(animal) * gap - 400, depth: Int(animal) * 60 })
  for animal in Animal.all { troupe.set_on_stage(animal, true) }
  var theater = Theater(figures, troupe)
  theater.troupe.steer(:fox, Rods { x: -200 })
  for _ in 0..600 { theater.advance() }
  for _ in 0..60 { expect theater.advance() == 0.0 }
  for limb in theater.poses.flat_map(pose => pose.limbs) { expect limb.spin.abs() < 0.1 }
}

// A second of stepping, turning and waving, in which no part of the rods keeps still.
fn flourish() -> List<Rods> {
  List.filled_by(60, tick => {
    Rods { x: tick * 2, y: -tick, depth: 100 + tick, turn: tick * 3 }.with_hand(
      Vector.polar(F64(tick) * 3.0, F64(tick) * 0.3)
    )
  })
}

test "each animal keeps its shoulder and hand on the recorded rods, through two plays of a brawl" {
  performer = each(Animal.all)
  rival = if performer == :hare { Animal.fox } else { :hare }
  frames = flourish()
  var troupe = Troupe(_ => frames[0])
  troupe.set_on_stage(performer, true)
  troupe.set_recording(performer, Recording(frames))
  var solo = Theater(figures, troupe)
  troupe.set_on_stage(rival, true)
  var brawl = Theater(figures, troupe)

  for _ in 0..2 {
    var furthest_knocked = 0.0
    for tick in -44..=60 {
      brawl.troupe.steer(rival, Rods { x: if tick.floor_mod(30) < 15 { -200 } else { 300 } })
      brawl.advance()
      solo.advance()
      frame = frames.get(tick) else continue
      expect_held_by(brawl.pose(performer), frame)
      gap = furthest_limb(brawl.pose(performer), solo.pose(performer))
      furthest_knocked = max(furthest_knocked, gap)
    }

    expect furthest_knocked > 80.0
  }
}

test "no knock is faster than the rod that deals it" {
  step = each(1, 3)
  var troupe = Troupe(animal => Rods { x: if animal == :fox { -200 } else { 0 } })
  troupe.set_on_stage(:fox, true)
  troupe.set_on_stage(:hare, true)
  troupe.set_recording(:fox, Recording(List.filled_by(100, tick => Rods { x: tick * step - 200 })))
  var theater = Theater(figures, troupe), hardest = 0.0
  for _ in -44..100 { hardest = max(hardest, theater.advance()) }

  // Both are against the cloth, so a shadow moves just as fast as its rod.
  expect (hardest - F64(step * 60)).abs() < 1e-6
}

test "a shadow that swells across another knocks its limbs" {
  var troupe = Troupe(animal => Rods { x: if animal == :hare { 400 } else { 0 } })
  troupe.set_on_stage(:fox, true)
  troupe.set_on_stage(:hare, true)
  var theater = Theater(figures, troupe), furthest = 0.0
  theater.lamps.silver.is_lit = false
  theater.lamps.brass = theater.lamps.brass.moved_to(800, 1000)
  at_rest = copy theater.pose(:fox)

  // Hare goes straight back, which sweeps its shadow from 400 to -376, right through Fox's.
  for tick in 0..60 {
    theater.troupe.steer(:hare, Rods { x: 400, depth: min(tick * 16, 660) })
    theater.advance()
    furthest = max(furthest, furthest_limb(theater.pose(:fox), at_rest))
  }

  expect furthest > 80.0
}

type Sway = Int where -100 <= it <= 100
type Depth = Int where 0 <= it <= 600

// Where the middle of Hare's body falls on the screen, with Hare's rods at `rods`.
fn belly_spot(theater: Theater, rods: Rods) -> Vector {
  belly = theater.pose(:hare).limbs[0].place(Vector(-35.0, 85.0))
  (flame, depth) = (theater.lamps.brass.flame, F64(rods.depth))
  across = F64(rods.x - flame.x) + belly.x * rods.breadth()
  scale = F64(flame.depth) / (F64(flame.depth) - depth)
  Vector(F64(flame.x) + across * scale, (F64(rods.y) + belly.y) * scale)
}

test "whichever way the body rod moves a shadow over another, it deals a blow" (
  x: Sway,
  y: Sway,
  depth: Depth,
  turn: Turn,
) {
  from = Rods { x, y: y - 85, depth, turn }
  aim = each(
    Rods { ..from, x: x + 4 },
    Rods { ..from, y: from.y + 4 },
    from.with_depth(depth + 40),
    from.with_turn(turn + 40),
  )

  // Hare moves once by itself, to find the place for Fox.
  var alone = Theater(figures, Troupe(_ => from))
  alone.troupe.steer(:hare, aim)
  alone.advance()
  spot = belly_spot(alone, alone.pose(:hare).rods)
  speed = (spot - belly_spot(alone, from)).length() * 60.0

  in_the_way = Rods {}.with_shoulder(spot - Vector(-32.0, 85.0))
  var troupe = Troupe(animal => if animal == :hare { from } else { in_the_way })
  troupe.set_on_stage(:fox, true)
  troupe.set_on_stage(:hare, true)
  troupe.steer(:hare, aim)
  var theater = Theater(figures, troupe)
  theater.lamps.silver.is_lit = false

  // A deep overlap presses at 60 mm a second, unless the shadow is moving slower than that.
  expect theater.advance() >= min(speed, 60.0) - 1e-6
}
