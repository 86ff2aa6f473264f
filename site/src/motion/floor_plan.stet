// The backstage floor as it's seen from above the audience, with the screen along the bottom.
// Positions on the plan are in its pixels.
import ../rules/animal { Animal }
import ../rules/lamps { LampName }
import ../rules/rods { Rods, max_height }
import ../rules/vector { Vector }
import ./theater { Theater }

pub const width = 640
pub const height = 640

const middle_of_screen = Vector(320.0, 584.0)
const pixels_per_mm = 0.375

// Puppets and lamps stand up from the floor, and are drawn small enough to see past.
pub const puppet_zoom = 0.28
pub const flame_lift = Vector(0.0, -44.0)
const grab_radius = 72.0

pub type Prop = lamp(LampName) | puppet(Animal)

pub fn on_plan(x: F64, depth: Int) -> Vector {
  middle_of_screen + Vector(x, -F64(depth)) * pixels_per_mm
}

pub fn shoulder_lift(rods: Rods) -> Vector { Vector(0.0, F64(rods.y - max_height) * 0.24) }

// Where it stands on the floor.
pub fn Prop.foot(self, theater: Theater) -> Vector {
  match self {
    :lamp(name) => {
      flame = theater.lamps.named(name).flame
      on_plan(F64(flame.x), flame.depth)
    }
    :puppet(animal) => {
      rods = theater.troupe.puppet(animal).rods
      on_plan(F64(rods.x), rods.depth)
    }
  }
}

pub fn prop_at(theater: Theater, point: Vector) -> Prop? {
  props = LampName.all.map(name => Prop.lamp(name))
    + theater.troupe.on_stage().map(animal => Prop.puppet(animal))
  nearest = try props.min_by(prop => prop.distance_to(point, theater))
  if nearest.distance_to(point, theater) <= grab_radius { nearest } else { none }
}

// A prop can be taken by its foot or by its middle.
fn Prop.distance_to(self, point: Vector, theater: Theater) -> F64 {
  lift = match self {
    :lamp(_) => flame_lift
    :puppet(animal) => shoulder_lift(theater.troupe.puppet(animal).rods)
  }

  from_foot = point - @foot(theater)
  min(from_foot.length(), (from_foot - lift).length())
}

pub fn Prop.carry_to(self, foot: Vector, edit theater: Theater) {
  place = (foot - middle_of_screen) / pixels_per_mm
  depth = (-place.y).round().to_int_clamped()
  match self {
    :lamp(name) => {
      edit lamp = theater.lamps.named(name)
      lamp = lamp.moved_to(place.x.round().to_int_clamped(), depth)
    }
    :puppet(animal) => {
      aim = theater.troupe.puppet(animal).aim
      theater.troupe.steer(animal, aim.with_shoulder(Vector(place.x, F64(aim.y))).with_depth(depth))
    }
  }
}
