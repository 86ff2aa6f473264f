import ../animals/basket { figures }
import ../animals/monkey { monkey }

const at_rest = Pose(monkey(), Rods {})

fn dangling_hand(pose: Pose) -> Limb { pose.limbs[pose.limbs.size - 1] }

// How far the tip of a limb is from itself in another pose, at the most.
pub fn furthest_limb(pose: Pose, other: Pose) -> F64 {
  var furthest = 0.0
  for number, limb in pose.limbs {
    furthest = max(furthest, (limb.tip() - other.limbs[number].tip()).length())
  }

  furthest
}

// Expects every part to be on its pin, with the shoulder and just one hand on `rods`.
pub fn expect_held_by(pose: Pose, rods: Rods) {
  expect pose.rods == rods
  expect pose.limbs[0].pin == Vector {} and pose.limbs[0].place(Vector {}) == Vector {}
  expect pose.limbs.count(limb => limb.bone.joint == :led_elbow) == 1
  hand = Vector(F64(rods.hand_x), F64(rods.hand_y))
  for limb in pose.limbs {
    gap = (pose.limbs[limb.bone.parent else 0].place(limb.bone.pin) - limb.pin).length()
    if limb.bone.joint == :led_elbow {
      expect (limb.tip() - hand).length() < 1e-6

      // The elbow gives way only by as much as the rod is beyond the arm's length.
      expect (gap - max(0.0, hand.length() - 176.0)).abs() < 1e-6
    } else {
      expect gap < 1e-6
    }
  }
}

test "however it's shaken and knocked, each puppet holds together, and stays on its rods" (
  shakes: List<(Rods, u8, i16, i16)>,
) {
  for figure in figures {
    var pose = Pose(figure, Rods {})
    for (rods, limb, across, down) in shakes {
      struck = Int(limb) % pose.limbs.size
      pose.knock(struck, pose.limbs[struck].tip(), Vector(F64(across), F64(down)) * 10.0)
      pose.follow(rods)
      expect_held_by(pose, rods)
    }
  }
}

test "a hand stays on a saved rod that's out of the arm's reach" {
  rods = Rods { hand_x: 170, hand_y: each(170, -170) }
  expect_held_by(Pose(monkey(), rods), rods)
}

test "leading the hand round at full stretch never pulls the elbow apart" {
  stride = each(0.02, 0.1, 0.5, 2.0)
  var rods = Rods {}
  for tick in 0..400 {
    rods = rods.eased_toward(rods.with_hand(Vector.polar(900.0, F64(tick) * stride)))
    expect rods.hand().length() <= 176.0
  }
}

test "a loose arm trails behind, whichever way the puppet faces" {
  (turn, step) = each((0, 10), (180, -10))
  var pose = Pose { ..at_rest, rods: Rods { turn } }
  for tick in 1..=5 { pose.follow(Rods { x: tick * step, turn }) }
  expect dangling_hand(pose).tip().x < dangling_hand(at_rest).tip().x - 20.0
}

test "circling the rod whirls a loose limb right round, and then everything settles" {
  var pose = copy at_rest, furthest = 0.0
  for tick in 0..180 {
    pose.follow(Rods {}.with_shoulder(Vector.polar(min(F64(tick) * 5.0, 100.0), F64(tick) * 0.2)))
    furthest = max(furthest, dangling_hand(pose).angle.abs())
  }

  expect furthest > tau
  for _ in 0..1200 { pose.follow(copy pose.rods) }
  for number, limb in pose.limbs {
    expect (limb.tip() - at_rest.limbs[number].tip()).length() < 1.0
  }
}
