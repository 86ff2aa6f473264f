import ./optics { Flame }

fn casters(lamps: Lamps, troupe: Troupe) -> Text {
  cast_shadows(lamps, troupe).map(shadow => "{shadow.lamp.name} {shadow.animal.name}").join(", ")
}

test "shadows come and go with the lamps and the puppets" {
  var lamps = Lamps {}, troupe = Troupe(_ => Rods {})
  expect casters(lamps, troupe) == ""
  troupe.set_on_stage(:fox, true)
  troupe.set_on_stage(:dragon, true)
  expect casters(lamps, troupe) == "brass fox, brass dragon, silver fox, silver dragon"
  lamps.named(:brass).is_lit = false
  expect casters(lamps, troupe) == "silver fox, silver dragon"
  lamps.silver.is_lit = false
  expect casters(lamps, troupe) == ""
}

test "the nose of a puppet that has turned round falls to the left of its shoulder" {
  shadow = Shadow {
    lamp: :brass,
    animal: :fox,
    rods: Rods { x: 100, y: 20, depth: 500, turn: 180 },
    projection: Projection { flame: Flame { x: 50, depth: 1000 }, depth: 500 },
  }

  expect shadow.spot_of(Vector {}) == Vector(150.0, 40.0)
  expect shadow.spot_of(Vector(120.0, -80.0)) == Vector(-90.0, -120.0)
}
