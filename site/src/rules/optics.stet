// How a lamp throws a puppet's shadow on the screen.
//
// Lengths are in millimeters. x and y are measured right and down from the middle of the screen,
// and a depth is a distance behind it. The flames are level with the middle of the screen.
import json { Json }
import ./vector { Vector }

pub const screen_width = 1600.0
pub const screen_height = 900.0
pub const flame_width = 20.0

pub const max_across = 800
pub const max_puppet_depth = 800
pub const min_lamp_depth = 900
pub const max_lamp_depth = 1300

pub type Across = Int where -max_across <= it <= max_across

// These two ranges don't meet, so a puppet is always between the lamps and the screen.
pub type PuppetDepth = Int where 0 <= it <= max_puppet_depth
pub type LampDepth = Int where min_lamp_depth <= it <= max_lamp_depth

pub data Flame is Json { x: Across, depth: LampDepth }

// What one flame does to anything that's held at one depth.
pub data Projection { flame: Flame, depth: PuppetDepth }

// The distance from the flame to the puppet's plane.
fn Projection.gap(self) -> F64 { F64(@flame.depth - @depth) }

// How many times larger than the puppet its shadow is.
pub fn Projection.scale(self) -> F64 {
  // By similar triangles, shadow : puppet = lamp to screen : lamp to puppet.
  claim (result * F64(@flame.depth - @depth) - F64(@flame.depth)).abs() <= 1e-9

  // No shadow shrinks away, turns over or grows without limit.
  claim 1.0 <= result <= 9.0

  F64(@flame.depth) / @gap()
}

// The width of the shadow's soft edge, from which only a part of the flame can be seen.
pub fn Projection.blur(self) -> F64 {
  // By similar triangles, soft edge : flame = puppet to screen : lamp to puppet.
  claim (result * F64(@flame.depth - @depth) - flame_width * F64(@depth)).abs() <= 1e-9

  // No shadow melts away, and only one that's against the cloth is sharp.
  claim 0.0 <= result <= 160.0
  claim (result == 0.0) == (@depth == 0)

  flame_width * F64(@depth) / @gap()
}

// Where the shadow of a point in the puppet's plane falls.
pub fn Projection.cast(self, point: Vector) -> Vector {
  Vector(F64(@flame.x) + (point.x - F64(@flame.x)) * @scale(), point.y * @scale())
}

// The point in the puppet's plane whose shadow falls on `spot`.
pub fn Projection.trace_back(self, spot: Vector) -> Vector {
  Vector(F64(@flame.x) + (spot.x - F64(@flame.x)) / @scale(), spot.y / @scale())
}

pub proof fn nearer_the_lamp_is_larger_and_softer(
  flame: Flame,
  from: PuppetDepth,
  to: PuppetDepth,
) {
  require from < to

  claim Projection { flame, depth: from }.scale() < Projection { flame, depth: to }.scale()
  claim Projection { flame, depth: from }.blur() < Projection { flame, depth: to }.blur()
}

// The flame, a point and that point's shadow lie on one line.
pub proof fn light_goes_straight(projection: Projection, point: Vector) {
  require point.x.abs() <= 2000.0, point.y.abs() <= 2000.0

  spec spot = projection.cast(point)
  spec flame_x = F64(projection.flame.x)
  spec to_screen = F64(projection.flame.depth)
  spec to_puppet = F64(projection.flame.depth - projection.depth)
  claim ((spot.x - flame_x) * to_puppet - (point.x - flame_x) * to_screen).abs() <= 1e-4
  claim (spot.y * to_puppet - point.y * to_screen).abs() <= 1e-4
}

// Whether anything within `radius` of `spot` could be on the screen.
pub fn is_near_screen(spot: Vector, radius: F64) -> Bool {
  spot.x.abs() < screen_width / 2.0 + radius and spot.y.abs() < screen_height / 2.0 + radius
}
