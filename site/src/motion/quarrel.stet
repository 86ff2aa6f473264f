// Puppets never collide. It's their shadows that meet on the screen, and then the limbs that cast
// them are knocked aside.
import ../leather/figure { body }
import ../rules/optics { is_near_screen }
import ../rules/recording { ticks_per_second }
import ../rules/shadows { Shadow }
import ../rules/vector { Vector }
import ./pose { Pose, is_placed_alike }

// How much of an impact's speed a limb takes, and how fast it's pressed away by an overlap.
const bounce = 0.9
const firmness = 2.0
const max_overlap = 30.0

// A round patch of a shadow, cast by `point` of a limb. The rest is measured on the screen.
// `rod_speed` is how fast the body rod moves this patch, or the hand moves, whichever is more.
data Patch {
  limb: Size,
  point: Vector,
  spot: Vector,
  radius: F64,
  velocity: Vector,
  rod_speed: F64,
}

// `away` is the direction in which a patch is pushed, and `speed` is how fast it was hit.
data Contact { away: Vector, speed: F64, overlap: F64 }

// Knocks each limb whose shadow meets another puppet's. `earlier` has the same shadows, as they
// were a tick ago. Returns the speed of the hardest blow.
pub fn quarrel(shadows: [Shadow], earlier: [Shadow], edit poses: List<Pose>) -> F64 {
  // A knock only sets limbs spinning. It moves no rod, and pulls no part off its pin or its rod.
  claim poses.size == old poses.size
  claim every place, pose in poses { is_placed_alike(pose, (old poses)[place]) }

  patches = List.filled_by(shadows.size, at => {
    patches_of(shadows[at], earlier[at], poses[Int(shadows[at].animal)])
  })

  var hardest = 0.0
  for mine, shadow in shadows {
    // A second lamp doubles the shadows, but shouldn't double the blow.
    share = 1.0 / F64(shadows.count(other => other.animal == shadow.animal))
    for theirs, other in shadows {
      if other.animal == shadow.animal { continue }
      for patch in patches[mine] {
        contact = patch.deepest_contact(patches[theirs]) else continue
        blow = contact.blow_to(shadow) * share * share
        poses[Int(shadow.animal)].knock(patch.limb, patch.point, blow)
        hardest = max(hardest, contact.speed)
      }
    }
  }

  hardest
}

fn patches_of(shadow: Shadow, earlier: Shadow, pose: Pose) -> List<Patch> {
  scale = shadow.projection.scale()
  breadth = shadow.rods.breadth()
  hand_travel = shadow.spot_of(shadow.rods.hand()) - earlier.spot_of(earlier.rods.hand())
  hand_speed = hand_travel.length() * F64(ticks_per_second)
  var patches = List<Patch>()
  for number, limb in pose.limbs {
    for point in [(limb.pin + limb.tip()) / 2.0, limb.tip()] {
      // The body rod carries, swells and turns the whole shadow, and the limb swings within it.
      spot = shadow.spot_of(point)
      sweep = (spot - earlier.spot_of(point)) * F64(ticks_per_second)
      swing = (limb.velocity_at(point) - pose.limbs[body].pin_velocity) * scale
      patches.push(Patch {
        limb: number,
        point,
        spot,
        radius: limb.bone.girth * scale * breadth.abs().sqrt(),
        velocity: sweep + Vector(swing.x * breadth, swing.y),
        rod_speed: max(sweep.length(), hand_speed),
      })
    }
  }

  patches.filter(patch => is_near_screen(patch.spot, patch.radius))
}

fn Patch.deepest_contact(self, others: [Patch]) -> Contact? {
  var deepest: Contact? = none
  for other in others {
    apart = @spot - other.spot
    distance = apart.length()
    overlap = @radius + other.radius - distance
    if distance == 0.0 or overlap <= (deepest?.overlap else 0.0) { continue }
    away = apart / distance
    closing = max(0.0, (other.velocity - @velocity).dot(away))
    speed = closing * bounce + min(overlap, max_overlap) * firmness

    // No blow is faster than the rods, or a heap of limbs would keep each other flailing for ever.
    deepest = Contact { away, speed: min(speed, @rod_speed + other.rod_speed), overlap }
  }

  deepest
}

// The blow as the puppet feels it, so a giant shadow is hardly bothered by a small one.
fn Contact.blow_to(self, shadow: Shadow) -> Vector {
  Vector(@away.x * shadow.rods.breadth(), @away.y) * (@speed / shadow.projection.scale())
}
