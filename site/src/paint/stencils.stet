// The puppets' shapes, in the form that a canvas fills.
import browser
import ../leather/figure { Figure }
import ../motion/pose { Pose }
import ../rules/rods { Rods }
import ../rules/vector { Vector }

// One path for each of a figure's parts.
pub type Stencil { parts: List<Path2D> }

pub fn Stencil.new(figure: Figure) -> Stencil {
  Stencil { parts: figure.parts.map(part => Path2D(part.cutout.path())) }
}

// The whole puppet as the light meets it, in millimeters from its shoulder.
pub fn Stencil.posed(self, pose: Pose) -> Path2D {
  whole = Path2D()
  breadth = pose.rods.breadth()
  for number, limb in pose.limbs {
    across = Vector.polar(1.0, limb.angle)
    origin = limb.place(Vector {})
    whole.add_path(
      @parts[number],
      a: across.x * breadth,
      b: across.y,
      c: -across.y * breadth,
      d: across.x,
      e: origin.x * breadth,
      f: origin.y,
    )
  }

  whole
}

// The rods are long enough to leave the bottom of the screen, however high the puppet is held.
pub fn add_rods(shape: Path2D, rods: Rods) {
  breadth = rods.breadth()
  hand = Vector(rods.hand().x * breadth, rods.hand().y)

  // A rod has to wind the same way as the puppet, or the two would cancel where they cross.
  winding = if rods.faces_left() { -1.0 } else { 1.0 }
  add_rod(shape, Vector {}, Vector(90.0 * breadth, 1000.0), 2.2 * winding)
  add_rod(shape, hand, Vector(200.0 * breadth, 1000.0), 1.5 * winding)
}

fn add_rod(shape: Path2D, top: Vector, bottom: Vector, half_width: F64) {
  shape.move_to(top.x - half_width, top.y)
  shape.line_to(top.x + half_width, top.y)
  shape.line_to(bottom.x + half_width * 3.0, bottom.y)
  shape.line_to(bottom.x - half_width * 3.0, bottom.y)
  shape.close_path()
}
