// How cutouts are pinned together into a puppet. A figure is drawn at rest and facing right, in
// millimeters from the front shoulder, where the body rod holds it.
import ../rules/vector { Vector }
import ./cutout { Cutout }
import ./punches { crescent, diamond, dot, leaf }

// The upper arm and the forearm are each this long, which together is just over the rod's reach.
pub const arm_bone = 88.0

// The body is the first part of every figure.
pub const body = 0

// A joint with no spring hangs by its weight, and can go all the way round. One with a spring bends
// by up to `give` radians. The last two are the arm that follows the hand rod.
pub table Joint | spring: F64 | friction: F64 | give: F64 {
  held          | 100.0       | 9.0           | 0.45
  nodding       | 110.0       | 6.0           | 0.5
  wagging       | 50.0        | 4.5           | 0.9
  loose         | 0.0         | 2.0           | 0.0
  led_shoulder  | 0.0         | 0.0           | 0.0
  led_elbow     | 0.0         | 0.0           | 0.0
}

// A part turns about its pin, which goes through an earlier part. For knocks, it counts as a bar
// from its pin to its tip, which reaches `girth` to each side.
pub data Bone { joint: Joint, parent: Size?, pin: Vector, tip: Vector, girth: F64 }
pub data Part { bone: Bone, cutout: Cutout }
pub data Figure { parts: List<Part> }

pub fn Figure.new(coat: Cutout) -> Figure {
  bone = Bone { joint: :held, parent: none, pin: Vector {}, tip: Vector(-70.0, 170.0), girth: 46.0 }
  Figure { parts: [Part { bone, cutout: coat }] }
}

// Pins a part to `parent`, and returns its number, so that others can be pinned to it in turn.
pub fn Figure.attach(
  edit self,
  joint: Joint,
  parent: Size,
  pin: (Int, Int),
  tip: (Int, Int),
  cutout: Cutout,
) -> ignorable Size {
  girth = cutout.edge.area() / (point(tip) - point(pin)).length() / 2.0
  bone = Bone { joint, parent, pin: point(pin), tip: point(tip), girth: min(girth, 42.0) }
  @parts.push(Part { bone, cutout })
  @parts.size - 1
}

fn point(pair: (Int, Int)) -> Vector { Vector(F64(pair.0), F64(pair.1)) }

// The front arm is led by the rod, and the back one dangles. `forearm` is drawn hanging from the
// front elbow.
pub fn Figure.attach_arms(edit self, forearm: Cutout, back_shoulder: Int = -106) {
  sleeve = Cutout("-14,-15 14,-15 16,30 12,99 -12,99 -16,30", [
    diamond(8.0).at(0.0, 26.0),
    diamond(8.0).at(0.0, 46.0),
    diamond(7.0).at(0.0, 65.0),
  ])

  led = @attach(:led_shoulder, body, (0, 0), (0, 88), sleeve)
  @attach(:led_elbow, led, (0, 88), (0, 176), forearm)

  x = back_shoulder
  dangling = @attach(:loose, body, (x, 0), (x, 88), sleeve.at(x, 0))
  @attach(:loose, dangling, (x, 88), (x, 190), forearm.at(x, 0))
}

// `shin` is drawn hanging from a knee at (0, 0).
pub fn Figure.attach_legs(edit self, shin: Cutout, hips: [Int] = [-84, -20]) {
  thigh = Cutout("-16,-14 16,-14 29,42 13,86 -13,86 -25,42", [
    crescent(11.0, 0.0).at(1.0, 38.0),
    crescent(9.0, 0.0).at(1.0, 53.0),
  ])

  for x in hips {
    upper = @attach(:loose, body, (x, 166), (x, 240), thigh.at(x, 166))
    @attach(:loose, upper, (x, 240), (x, 325), shin.at(x, 240))
  }
}

pub fn cuffed_paw() -> Cutout {
  Cutout(
    """
      -10,77 10,77 12,115 23,148! 8,148! 11,156 30,160 28,171 12,169! 20,196 11,200 5,181!
      5,206 -5,206 -4,181! -10,201 -19,196 -11,166 -8,148! -23,148! -12,115
      """,
    [leaf(11.0, 90.0).at(0.0, 116.0)] + [-10.0, 0.0, 10.0].map(x => dot(3.0).at(x, 139.0)),
  )
}

pub fn curly_slipper() -> Cutout {
  Cutout("-11,-11 11,-11 10,35 7,66 34,74 46,64 42,52! 60,62 46,91 -13,90! -8,62 -12,30", [
    leaf(12.0, 90.0).at(0.0, 30.0),
    dot(3.0).at(0.0, 78.0),
    dot(3.0).at(12.0, 80.0),
  ])
}

// A coat with wide shoulders and a narrow waist, so that the back arm hangs clear of it.
pub fn belted_coat(hem: Str) -> Cutout {
  top = "-92,116 -76,82 -90,30 -118,12 -118,-16 -72,-18 -66,-44! -38,-44! -32,-18 12,-16 12,12"
  belt = [-70.0, -58.0, -46.0, -34.0].map(x => dot(3.5).at(x, 84.0))
  Cutout("{top} -14,30 -28,82 -12,116 {hem}", belt + [crescent(20.0, 0.0).at(-52.0, -12.0)])
}
