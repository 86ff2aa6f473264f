import ../animals/basket { cut_figure }
import ../rules/recording { Recording }
import ../rules/troupe { Troupe }

const figures = Animal.all.map(cut_figure)

test "sliding toward the lamps keeps the face on its ray from a lamp that's lit" {
  var theater = Theater(figures, Troupe(_ => Rods { x: 460, y: -10 }))

  // The face is at (460, -100), and goes halfway to each flame.
  expect aim_at_depth(theater, :fox, 525) == Rods { x: 160, y: 40, depth: 525 }
  theater.lamps.brass.is_lit = false
  expect aim_at_depth(theater, :fox, 600) == Rods { x: 300, y: 40, depth: 600 }
}

test "a press on two shadows takes the sharper one, unless that's recorded" {
  var theater = Theater(figures, Troupe(animal => Rods { depth: Int(animal) * 50 }))
  theater.troupe.set_on_stage(:fox, true)
  theater.troupe.set_on_stage(:hare, true)
  belly = Vector(-50.0, 100.0)
  expect grip_at(theater, figures, belly)?.animal == Animal.fox
  theater.troupe.set_recording(:fox, Recording([Rods {}]))
  expect grip_at(theater, figures, belly)?.animal == Animal.hare
  expect grip_at(theater, figures, Vector(500.0, 0.0)) is none
}

test "an edgewise puppet can still be picked up" {
  var theater = Theater(figures, Troupe(_ => Rods { turn: 90 }))
  theater.troupe.set_on_stage(:fox, true)
  expect grip_at(theater, figures, Vector(each(-20.0, 20.0), -100.0))?.animal == Animal.fox
  expect grip_at(theater, figures, Vector(120.0, -100.0)) is none
}
