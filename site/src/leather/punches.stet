// The shapes of the holes. Each is centered on (0, 0) until it's placed with `at`.
import math { pi, tau }
import ../rules/vector { Vector }
import ./outline { Outline }

// One blow of a punch may make several holes, as a flower's does.
pub data Punch { holes: List<Outline> }

pub fn Punch.at(self, x: F64, y: F64) -> Punch {
  Punch { holes: @holes.map(hole => hole.moved(Vector(x, y))) }
}

// A single hole whose edge is drawn by `point`, as its argument goes once round a circle.
fn traced(corners: Size, point: fn(F64) -> Vector) -> Punch {
  Punch {
    holes: [Outline.through(List.filled_by(corners, i => point(tau * F64(i) / F64(corners))))],
  }
}

pub fn slit(pattern: Str) -> Punch { Punch { holes: [Outline(pattern)] } }

pub fn dot(radius: F64) -> Punch { traced(8, angle => Vector.polar(radius, angle)) }

pub fn diamond(radius: F64) -> Punch {
  traced(4, angle => Vector(angle.cos() * 0.7, angle.sin()) * radius)
}

pub fn star(radius: F64) -> Punch {
  traced(10, angle => Vector.polar(radius * (0.72 + 0.28 * (angle * 5.0).cos()), angle - pi / 2.0))
}

pub fn leaf(radius: F64, degrees: F64) -> Punch {
  traced(10, angle => {
    (Vector(angle.cos(), 0.42 * angle.sin() * angle.sin().abs()) * radius).rotated(
      degrees.to_radians()
    )
  })
}

// At 0 degrees it's a smile.
pub fn crescent(radius: F64, degrees: F64) -> Punch {
  traced(10, angle => {
    sag = angle.sin().abs() * (if angle < pi { 1.0 } else { 0.4 })
    (Vector(angle.cos(), sag - 0.4) * radius).rotated(degrees.to_radians())
  })
}

pub fn flower(radius: F64) -> Punch {
  holes = [30.0, 90.0, 150.0, 210.0, 270.0, 330.0].flat_map(degrees => {
    middle = Vector.polar(radius * 0.6, degrees.to_radians())
    leaf(radius * 0.42, degrees).at(middle.x, middle.y).holes
  })

  Punch { holes }
}

// An almond, with the pupil left hanging from its upper lid.
pub fn eye(radius: F64, degrees: F64) -> Punch {
  almond = Outline("-20,2! -12,-9 -3,-10! -6,1 3,7 11,0 8,-9! 16,-6 20,2! 10,13 -10,13")
  corners = almond.corners.map(corner => (corner * radius / 20.0).rotated(degrees.to_radians()))
  Punch { holes: [Outline.through(corners)] }
}
