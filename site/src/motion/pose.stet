// How a puppet's joints swing. A pose reads the rods, and has no way to move them. It lies in the
// puppet's own plane, measured from the shoulder, with x toward the puppet's front.
import math { pi, tau }
import ../leather/figure { Bone, Figure, arm_bone }
import ../rules/recording { ticks_per_second }
import ../rules/rods { Rods }
import ../rules/vector { Vector }

const tick_seconds = 1.0 / F64(ticks_per_second)

// This is gentler than the real thing, which lets the eye follow a limb as it whirls.
const gravity = Vector(0.0, 5600.0)
const max_spin = 28.0

// The share of a jolt that gets through a joint with a spring.
const cushioning = 0.4

// `angle` is how far the part has turned from the way it was drawn, and `spin` is radians a second.
pub data Limb {
  bone: Bone,
  pin: Vector,
  pin_velocity: Vector = Vector {},
  angle: F64 = 0.0,
  spin: F64 = 0.0,
}

// Where a point of the part's drawing is now.
pub fn Limb.place(self, drawn: Vector) -> Vector { @pin + (drawn - @bone.pin).rotated(@angle) }

pub fn Limb.tip(self) -> Vector { @place(@bone.tip) }

pub fn Limb.velocity_at(self, point: Vector) -> Vector {
  @pin_velocity + (point - @pin).quarter_turned() * @spin
}

// Adds to the velocity of one of the limb's points, so far as its pin allows.
pub fn Limb.push(edit self, point: Vector, velocity: Vector) {
  span = @bone.tip - @bone.pin
  @spin += (point - @pin).cross(velocity) / span.dot(span)
}

// `rods` are where they were at the last tick.
pub data Pose { limbs: List<Limb>, rods: Rods }

// The rods and every part are in the same places in both, however fast the parts are moving.
pub spec fn is_placed_alike(pose: Pose, other: Pose) -> Bool {
  pose.rods == other.rods
    and pose.limbs.size == other.limbs.size
    and every number, limb in pose.limbs {
      identical(limb, Limb { ..other.limbs[number], spin: limb.spin })
    }
}

pub fn Pose.new(figure: Figure, rods: Rods) -> Pose {
  var pose = Pose {
    limbs: figure.parts.map(part => Limb { bone: part.bone, pin: part.bone.pin }),
    rods,
  }

  pose.follow(rods)
  pose
}

// Moves on by one tick, at the end of which the puppet hangs from `rods`.
pub fn Pose.follow(edit self, rods: Rods) {
  claim @rods == rods

  travel = rods.shoulder() - @rods.shoulder()
  carried = Vector(travel.x * rods.breadth(), travel.y)
  twirl = F64(rods.turn - @rods.turn).to_radians() / tick_seconds
  elbow = elbow_toward(rods.hand())
  @rods = rods

  // A saved hand rod may be further off than the arm is long, and then the elbow gives way.
  overreach = rods.hand() - rods.hand().limited_to(2.0 * arm_bone)

  for number in 0..@limbs.size {
    parent = @parent_of(@limbs[number])
    edit limb = @limbs[number]
    var pin = parent.place(limb.bone.pin)
    if limb.bone.joint == :led_elbow { pin += overreach }
    jolt = limb.move_pin(pin, carried)
    flung_out = Vector(limb.tip().x * twirl * twirl * tick_seconds, 0.0)
    match limb.bone.joint {
      :led_shoulder => limb.point_at(elbow)
      :led_elbow => limb.point_at(rods.hand())
      :loose => limb.dangle(flung_out - jolt)
      :held | :nodding | :wagging => limb.wobble(flung_out - jolt, parent)
    }
  }
}

// A blow passes through each pin in turn, weaker each time, until it rocks the body on its rod.
pub fn Pose.knock(edit self, limb: Size, point: Vector, blow: Vector) {
  claim is_placed_alike(self, old self)

  var next: Size? = limb, share = 1.0
  while next is some(number) {
    @limbs[number].push(point, blow * share)
    next = @limbs[number].bone.parent
    share *= 0.6
  }
}

// The body hangs from its rod, which stays upright.
fn Pose.parent_of(self, limb: Limb) -> Limb {
  if limb.bone.parent is some(parent) {
    @limbs[parent]
  } else {
    Limb { bone: limb.bone, pin: Vector {} }
  }
}

// Returns the change in the pin's velocity.
fn Limb.move_pin(edit self, to: Vector, carried: Vector) -> Vector {
  velocity = (to - @pin + carried) / tick_seconds
  @pin = to
  velocity - replace(edit @pin_velocity, velocity)
}

fn Limb.point_at(edit self, target: Vector) {
  angle = (target - @pin).angle() - (@bone.tip - @bone.pin).angle()
  @spin = ((angle - @angle + pi).floor_mod(tau) - pi) / tick_seconds
  @angle = angle
}

fn Limb.dangle(edit self, shove: Vector) {
  @push(@tip(), shove + gravity * tick_seconds)
  @turn()
}

fn Limb.wobble(edit self, shove: Vector, parent: Limb) {
  joint = @bone.joint
  @push(@tip(), shove * cushioning)
  @spin += (parent.angle - @angle) * joint.spring * tick_seconds
  @turn()
  if (@angle - parent.angle).abs() > joint.give {
    @angle = @angle.clamp(parent.angle - joint.give, parent.angle + joint.give)
    @spin = parent.spin
  }
}

fn Limb.turn(edit self) {
  @spin = (@spin * (1.0 - @bone.joint.friction * tick_seconds)).clamp(-max_spin, max_spin)
  @angle += @spin * tick_seconds
}

// The elbow is one bone's length from both the shoulder and the hand, and bends downward.
fn elbow_toward(hand: Vector) -> Vector {
  bend = min(hand.length() / (2.0 * arm_bone), 1.0).acos()
  Vector.polar(arm_bone, hand.angle() + bend)
}
