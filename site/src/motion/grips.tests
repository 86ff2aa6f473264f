import ../animals/basket { figures }
import ../rules/recording { Recording }
import ../rules/rods { Turn }
import ../rules/troupe { Troupe }

test "sliding toward the lamps keeps the face on its ray from a lamp that's lit" {
  var theater = Theater(figures, Troupe(_ => Rods { x: 460, y: -10 }))

  // The face is at (460, -100), and goes halfway to each flame.
  expect aim_at_depth(theater, :fox, 525) == Rods { x: 160, y: 40, depth: 525 }
  theater.lamps.brass.is_lit = false
  expect aim_at_depth(theater, :fox, 600) == Rods { x: 300, y: 40, depth: 600 }
}

test "a press on two shadows takes the sharper one, unless that's recorded" {
  var theater = Theater(figures, Troupe(animal => Rods { depth: Int(animal) * 50 }))
  theater.troupe.set_on_stage(:fox, true)
  theater.troupe.set_on_stage(:hare, true)
  belly = Vector(-50.0, 100.0)
  expect grip_at(theater, figures, belly)?.animal == Animal.fox
  theater.troupe.set_recording(:fox, Recording([Rods {}]))
  expect grip_at(theater, figures, belly)?.animal == Animal.hare
  expect grip_at(theater, figures, Vector(500.0, 0.0)) is none
}

test "an edgewise puppet can still be picked up" {
  var theater = Theater(figures, Troupe(_ => Rods { turn: 90 }))
  theater.troupe.set_on_stage(:fox, true)
  expect grip_at(theater, figures, Vector(each(-20.0, 20.0), -100.0))?.animal == Animal.fox
  expect grip_at(theater, figures, Vector(120.0, -100.0)) is none
}

type Sway = Int where -150 <= it <= 150
type Notch = Int where 1 <= it <= 200

test "wherever it is and however finely it turns, the wheel keeps one point under the pointer" (
  x: Sway,
  y: Sway,
  turn: Turn,
  notch: Notch,
) {
  set_time_limit(120s)
  start = Rods { x, y, turn }
  var theater = Theater(figures, Troupe(_ => start))
  theater.troupe.set_on_stage(:fox, true)
  theater.lamps.named(each(LampName.all)).is_lit = false
  point = each(start.hand(), Vector(-50.0, 100.0), Vector(-50.0, -100.0))
  spot = theater.shadows()[0].spot_of(point)

  for _ in 0..600 / notch {
    grip = grip_at(theater, figures, spot) else panic("the shadow has left the pointer")
    rods = grip.pushed_back(spot, notch, theater)
    var troupe = Troupe(_ => rods)
    troupe.set_on_stage(:fox, true)
    theater = Theater(figures, troupe, lamps: theater.lamps)
  }

  // Rods are kept in whole millimeters, which is all that it may be off by, each way.
  shadow = theater.shadows()[0]
  miss = (shadow.spot_of(point) - spot) / shadow.projection.scale()
  expect miss.x.abs() <= 1.0 and miss.y.abs() <= 1.0
  expect shadow.rods
    == Rods { ..start, x: shadow.rods.x, y: shadow.rods.y, depth: 600 / notch * notch }
}

test "a large edgewise shadow can be picked up by its belly" {
  var theater = Theater(figures, Troupe(_ => Rods { x: -60, depth: 700, turn: 89 }))
  theater.troupe.set_on_stage(:fox, true)
  theater.lamps.silver.is_lit = false
  belly = theater.shadows()[0].spot_of(Vector(-50.0, 100.0))
  expect grip_at(theater, figures, belly)?.animal == Animal.fox
}

test "a press on any limb's shadow takes hold of the puppet, however it's held" (
  animal: Animal,
  rods: Rods,
) {
  var theater = Theater(figures, Troupe(_ => rods))
  theater.troupe.set_on_stage(animal, true)
  theater.lamps.named(each(LampName.all)).is_lit = false

  // Each pin goes through the leather, so it's always in the shadow.
  for limb in theater.pose(animal).limbs {
    expect grip_at(theater, figures, theater.shadows()[0].spot_of(limb.pin))?.animal == animal
  }
}
