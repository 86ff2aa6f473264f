// The two rods that a puppeteer holds. They're kept in whole millimeters and degrees, so that a
// recording of them can be compared and saved exactly.
import json { Json }
import ./optics { Across, PuppetDepth, max_across, max_puppet_depth }
import ./vector { Vector }

pub const max_height = 450
pub const max_reach = 170
pub const half_turn = 180

pub type Height = Int where -max_height <= it <= max_height
pub type Reach = Int where -max_reach <= it <= max_reach

// A puppet faces right at 0 degrees, is edgewise to the screen at 90, and faces left at 180.
pub type Turn = Int where 0 <= it <= half_turn

pub data Rods is Json {
  // The body rod holds the puppet by its shoulder.
  x: Across = 0,
  y: Height = 0,
  depth: PuppetDepth = 0,
  turn: Turn = 0,
  // The hand rod is this far in front of the shoulder, and this far below it.
  hand_x: Reach = 110,
  hand_y: Reach = 70,
}

pub fn Rods.shoulder(self) -> Vector { Vector(F64(@x), F64(@y)) }
pub fn Rods.hand(self) -> Vector { Vector(F64(@hand_x), F64(@hand_y)) }
pub fn Rods.faces_left(self) -> Bool { @turn > half_turn / 2 }

// How much of the puppet's width the light meets, negative when it faces left. Leather has some
// thickness, so even an edgewise puppet has a sliver of a shadow.
pub fn Rods.breadth(self) -> F64 {
  claim (result < 0.0) == (@turn > 90)
  claim result.abs() >= 0.03

  seen = F64(@turn).to_radians().cos().abs()
  share = if seen > 0.03 { seen } else { 0.03 }
  if @faces_left() { -share } else { share }
}

// These four go as far as the stage or the arm allows.
pub fn Rods.with_shoulder(self, point: Vector) -> Rods {
  Rods { ..self, x: nearest(point.x, max_across), y: nearest(point.y, max_height) }
}

pub fn Rods.with_hand(self, offset: Vector) -> Rods {
  hand = offset.limited_to(F64(max_reach))
  Rods { ..self, hand_x: nearest(hand.x, max_reach), hand_y: nearest(hand.y, max_reach) }
}

pub fn Rods.with_depth(self, depth: Int) -> Rods {
  Rods { ..self, depth: depth.clamp(0, max_puppet_depth) }
}

pub fn Rods.with_turn(self, turn: Int) -> Rods { Rods { ..self, turn: turn.clamp(0, half_turn) } }

pub fn Rods.turned_round(self) -> Rods {
  claim result.faces_left() != @faces_left()

  @with_turn(if @faces_left() { 0 } else { half_turn })
}

// Where the rods are after one tick of being moved toward `aim`.
pub fn Rods.eased_toward(self, aim: Rods) -> Rods {
  claim draws_nearer(@x, result.x, aim.x) and draws_nearer(@y, result.y, aim.y)
  claim draws_nearer(@depth, result.depth, aim.depth) and draws_nearer(@turn, result.turn, aim.turn)
  claim draws_nearer(@hand_x, result.hand_x, aim.hand_x)
  claim draws_nearer(@hand_y, result.hand_y, aim.hand_y)

  Rods {
    x: ease(@x, aim.x, 4),
    y: ease(@y, aim.y, 4),
    depth: ease(@depth, aim.depth, 4),
    turn: ease(@turn, aim.turn, 10),
    hand_x: ease(@hand_x, aim.hand_x, 3),
    hand_y: ease(@hand_y, aim.hand_y, 3),
  }
}

spec fn draws_nearer(from: Int, now: Int, aim: Int) -> Bool {
  now == aim or from < now < aim or aim < now < from
}

// Covers one part in `parts` of the way. It always makes progress, and never overshoots.
fn ease(from: Int, to: Int, parts: Int) -> Int {
  require parts >= 1

  claim if from < to { from < result <= to }
  claim if from > to { to <= result < from }
  claim if from == to { result == to }

  if from < to { from + (to - from).ceil_div(parts) } else { from - (from - to).ceil_div(parts) }
}

fn nearest(length: F64, limit: Size) -> Int { length.round().to_int_clamped(-limit, limit) }
