// A slow model of the shadows, which follows rays of light from the screen back to a flame. It
// shares the figures and their poses with the page, but none of the optics or the painting.
import ../animals/basket { figures }
import ../leather/cutout { Cutout }
import ../leather/outline { Outline }
import ../motion/pose { Pose }
import ../rules/animal { Animal }
import ../rules/optics { Flame }
import ../rules/rods { Rods }
import ../rules/vector { Vector }

const golden_ratio = 1.618033988749895
pub const pixel_width = 1.25

// A flame fades from its middle by a bell curve, and 95% of its light is within its width of 20.
const flame_deviation = 5.0

// Something flat that stops light, in the box from `low` to `high`.
pub data Obstacle { cutout: Cutout, depth: F64, low: Vector, high: Vector }

// The pieces and the two rods of a puppet that hangs still.
pub fn obstacles_of(animal: Animal, rods: Rods) -> List<Obstacle> {
  figure = figures[Int(animal)]
  var cutouts = List<Cutout>()
  for number, limb in Pose(figure, rods).limbs {
    drawn = figure.parts[number].cutout
    outlines = ([drawn.edge] + drawn.holes).map(outline => {
      Outline.through(outline.corners.map(corner => on_stage(limb.place(corner), rods)))
    })

    cutouts.push(Cutout { edge: outlines[0], holes: outlines[1..] })
  }

  hand = Vector(F64(rods.hand_x), F64(rods.hand_y))
  cutouts.push(stick(on_stage(Vector {}, rods), on_stage(Vector(90.0, 1000.0), rods), 4.4))
  cutouts.push(stick(on_stage(hand, rods), on_stage(Vector(200.0, 1000.0), rods), 3.0))
  cutouts.map(cutout => {
    (low, high) = cutout.edge.bounds()
    Obstacle { cutout, depth: F64(rods.depth), low, high }
  })
}

fn on_stage(point: Vector, rods: Rods) -> Vector {
  Vector(F64(rods.x) + point.x * F64(rods.turn).to_radians().cos(), F64(rods.y) + point.y)
}

// It's three times as thick at the bottom.
fn stick(top: Vector, bottom: Vector, thickness: F64) -> Cutout {
  side = Vector(thickness / 2.0, 0.0)
  edge = Outline.through([top - side, top + side, bottom + side * 3.0, bottom - side * 3.0])
  Cutout { edge, holes: [] }
}

// How much of the flame can be seen from the pixel around `spot`, from 0 to 1.
pub fn share_of_light(flame: Flame, obstacles: [Obstacle], spot: Vector, ray_count: Int) -> F64 {
  var clear = 0
  for ray in 0..ray_count {
    // The rays are spread over the pixel, and in a spiral over the flame.
    outward = (F64(ray) + 0.5) / F64(ray_count)
    around = (F64(ray) * golden_ratio).floor_mod(1.0)
    from = spot + Vector(outward - 0.5, around - 0.5) * pixel_width
    to = Vector(F64(flame.x), 0.0)
      + Vector.polar(flame_deviation * (-2.0 * outward.ln()).sqrt(), (around * 360.0).to_radians())
    is_stopped = obstacles.any(obstacle => {
      obstacle.covers(from + (to - from) * (obstacle.depth / F64(flame.depth)))
    })

    if not is_stopped { clear += 1 }
  }

  F64(clear) / F64(ray_count)
}

fn Obstacle.covers(self, point: Vector) -> Bool {
  @low.x < point.x < @high.x
    and @low.y < point.y < @high.y
    and @cutout.edge.depth_of(point) > 0.0
    and @cutout.holes.all(hole => hole.depth_of(point) < 0.0)
}
