// Taking hold of a puppet by its shadow.
import ../leather/figure { Figure }
import ../leather/outline { Outline }
import ../rules/animal { Animal }
import ../rules/lamps { LampName }
import ../rules/optics { Projection }
import ../rules/rods { Rods }
import ../rules/shadows { Shadow }
import ../rules/vector { Vector }
import ./theater { Theater }

// A press this near to a hand's shadow takes the hand, and this near to any other part takes the
// body. So a hole or a thin leg is no reason to miss.
pub const hand_radius = 56.0
const slack = 36.0

pub type Rod = hand | body

// `offset` leads from the top of the rod to the point that was pressed, in the puppet's plane.
pub data Grip { animal: Animal, lamp: LampName, rod: Rod, offset: Vector }

// Where shadows overlap, a free puppet comes before a recorded one, a hand before a body, and a
// small sharp shadow before a large one.
pub fn grip_at(theater: Theater, figures: [Figure], spot: Vector) -> Grip? {
  reaches = theater.shadows().map(shadow => reach_for(shadow, theater, figures, spot))
  best = try reaches.filter(reach => reach.miss <= slack).min_by(reach => {
    animal = reach.grip.animal
    depth = theater.troupe.puppet(animal).rods.depth
    (
      theater.troupe.follows_recording(animal),
      Int(reach.grip.rod),
      reach.miss.to_int_clamped(),
      depth,
    )
  })

  best.grip
}

// `miss` is how far the press was from the shadow.
data Reach { grip: Grip, miss: F64 }

fn reach_for(shadow: Shadow, theater: Theater, figures: [Figure], spot: Vector) -> Reach {
  (animal, lamp, scale) = (shadow.animal, shadow.lamp, shadow.projection.scale())
  from_hand = spot - shadow.spot_of(shadow.rods.hand())
  if from_hand.length() <= hand_radius {
    return Reach { grip: Grip { animal, lamp, rod: :hand, offset: from_hand / scale }, miss: 0.0 }
  }

  // The miss is measured on the screen, so an edgewise sliver has as much slack as any shadow.
  var miss = 1e9
  for number, limb in theater.pose(animal).limbs {
    edge = figures[Int(animal)].parts[number].cutout.edge
    cast = Outline.through(edge.corners.map(corner => shadow.spot_of(limb.place(corner))))
    miss = min(miss, max(0.0, -cast.depth_of(spot)))
  }

  offset = (spot - shadow.spot_of(Vector {})) / scale
  Reach { grip: Grip { animal, lamp, rod: :body, offset }, miss }
}

// Where the rods should go, so that the shadow of the point that's held falls on `spot`.
pub fn Grip.pulled_to(self, spot: Vector, theater: Theater) -> Rods {
  aim = theater.troupe.puppet(@animal).aim
  projection = Projection { flame: theater.lamps.named(@lamp).flame, depth: aim.depth }
  top = projection.trace_back(spot) - @offset
  match @rod {
    :body => aim.with_shoulder(top)
    :hand => {
      reach = top - aim.shoulder()
      aim.with_hand(Vector(reach.x / aim.breadth(), reach.y))
    }
  }
}

// Where the rods go to move toward the lamps, so that the shadow swells around `spot`.
pub fn Grip.pushed_back(self, spot: Vector, millimeters: Int, theater: Theater) -> Rods {
  flame = theater.lamps.named(@lamp).flame
  from = theater.troupe.puppet(@animal).aim
  to = from.with_depth(from.depth + millimeters)

  // It's the two ends that are rounded, so that a trackpad's many small steps still add up.
  start = Projection { flame, depth: from.depth }.trace_back(spot).rounded()
  end = Projection { flame, depth: to.depth }.trace_back(spot).rounded()
  to.with_shoulder(from.shoulder() + end - start)
}

// Where the rods go to bring a puppet to `depth`. It slides along a ray of light, so the shadow of
// its face stays in place and doesn't swell off the screen.
pub fn aim_at_depth(theater: Theater, animal: Animal, depth: Int) -> Rods {
  lamps = theater.lamps
  flame = if lamps.brass.is_lit { lamps.brass.flame } else { lamps.silver.flame }
  from = theater.troupe.puppet(animal).aim
  to = from.with_depth(depth)
  face = Vector(0.0, -90.0)
  spot = Projection { flame, depth: from.depth }.cast(from.shoulder() + face)
  to.with_shoulder(Projection { flame, depth: to.depth }.trace_back(spot) - face)
}
