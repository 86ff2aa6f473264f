// Which shadows are on the screen. The same list is painted, grabbed and knocked together.
import ./animal { Animal }
import ./lamps { Lamp, LampName, Lamps }
import ./optics { Projection }
import ./rods { Rods }
import ./troupe { Troupe }
import ./vector { Vector }

pub data Shadow { lamp: LampName, animal: Animal, rods: Rods, projection: Projection }

pub fn cast_shadows(lamps: Lamps, troupe: Troupe) -> List<Shadow> {
  // Every lit lamp casts exactly one shadow of each puppet on stage, and there are no others.
  claim every lamp: LampName {
    every animal: Animal {
      result.count(shadow => shadow.lamp == lamp and shadow.animal == animal)
        == if lamps.named(lamp).is_lit and troupe.puppet(animal).is_on_stage { 1 } else { 0 }
    }
  }

  // Each is thrown from its own lamp's position, past its own puppet's.
  claim every shadow in result {
    shadow.rods == troupe.puppet(shadow.animal).rods
      and shadow.projection.depth == shadow.rods.depth
      and shadow.projection.flame == lamps.named(shadow.lamp).flame
  }

  cast_by(:brass, lamps.brass, troupe) + cast_by(:silver, lamps.silver, troupe)
}

fn cast_by(name: LampName, lamp: Lamp, troupe: Troupe) -> List<Shadow> {
  if not lamp.is_lit { return [] }
  var shadows = List<Shadow>()
  for place, animal in Animal.all {
    invariant every by: LampName {
      every of: Animal {
        shadows.count(shadow => shadow.lamp == by and shadow.animal == of)
          == if by == name and Int(of) < place and troupe.puppet(of).is_on_stage { 1 } else { 0 }
      }
    }

    if not troupe.puppet(animal).is_on_stage { continue }
    rods = troupe.puppet(animal).rods
    projection = Projection { flame: lamp.flame, depth: rods.depth }
    shadows.push(Shadow { lamp: name, animal, rods, projection })
  }

  shadows
}

// Where on the screen a point of the puppet falls. The point is measured from the shoulder, with x
// toward the puppet's front.
pub fn Shadow.spot_of(self, point: Vector) -> Vector {
  @projection.cast(@rods.shoulder() + Vector(point.x * @rods.breadth(), point.y))
}
