const flame = Flame { x: -200, depth: 1000 }

test "a puppet against the cloth has a sharp shadow of its own size, in its own place" {
  projection = Projection { flame, depth: 0 }
  expect (projection.scale(), projection.blur()) == (1.0, 0.0)
  expect projection.cast(Vector(300.0, -50.0)) == Vector(300.0, -50.0)
}

test "three quarters of the way to the lamp, a shadow is four times the size" {
  projection = Projection { flame, depth: 750 }
  expect (projection.scale(), projection.blur()) == (4.0, 60.0)
  expect projection.cast(Vector(-100.0, -50.0)) == Vector(200.0, -200.0)
}

test "tracing a shadow back finds the point that cast it" (
  projection: Projection,
  x: Across,
  y: Across,
) {
  found = projection.trace_back(projection.cast(Vector(F64(x), F64(y))))
  expect (found.x - F64(x)).abs() < 1e-9 and (found.y - F64(y)).abs() < 1e-9
}
