test "a hand stops at the end of its arm, on the line to where it was led" {
  expect Rods {}.with_hand(Vector(300.0, -400.0)).hand() == Vector(102.0, -136.0)
  expect Rods {}.with_hand(Vector(-30.4, 40.6)).hand() == Vector(-30.0, 41.0)
}

test "a puppet stops at the edges of the stage" {
  expect Rods {}.with_shoulder(Vector(5000.0, -5000.0)).shoulder() == Vector(800.0, -450.0)
  expect (Rods {}.with_depth(-1).depth, Rods {}.with_depth(900).depth) == (0, 800)
}

test "turning narrows a puppet to a sliver, and then opens it facing the other way" {
  breadths = [0, 60, 90, 120, 180].map(turn => Rods {}.with_turn(turn).breadth().to_fixed(2))
  expect breadths == ["1.00", "0.50", "0.03", "-0.50", "-1.00"]
}

test "rods reach their aim within three quarters of a second" (start: Rods, aim: Rods) {
  var rods = start
  for _ in 0..45 { rods = rods.eased_toward(aim) }
  expect rods == aim
}
