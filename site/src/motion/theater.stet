import ../leather/figure { Figure }
import ../rules/animal { Animal, animal_count }
import ../rules/lamps { Lamps }
import ../rules/shadows { Shadow, cast_shadows }
import ../rules/troupe { Troupe }
import ./pose { Pose }
import ./quarrel { quarrel }

// All that's behind the screen. The poses are in the order of `Animal.all`.
pub data Theater { lamps: Lamps, troupe: Troupe, poses: List<Pose> }

// Every figure is posed from its own puppet's rods, just where they are now.
spec fn is_posed_from_rods(theater: Theater) -> Bool {
  theater.poses.size >= animal_count and every place in 0..animal_count {
    theater.poses[place].rods == theater.troupe.puppets[place].rods
  }
}

pub fn Theater.new(figures: [Figure], take troupe: Troupe, lamps: Lamps = Lamps {}) -> Theater {
  claim result.troupe == old troupe and result.lamps == lamps
  claim is_posed_from_rods(result)

  poses = Animal.all.map(animal => Pose(figures[Int(animal)], troupe.puppet(animal).rods))
  Theater { lamps, troupe, poses }
}

pub fn Theater.pose(self, animal: Animal) -> read Pose { @poses[Int(animal)] }

pub fn Theater.shadows(self) -> List<Shadow> {
  // Nothing is dropped from the proved list on its way to the painter.
  claim result == cast_shadows(@lamps, @troupe)

  cast_shadows(@lamps, @troupe)
}

// Runs one tick, and returns the speed of its hardest blow.
pub fn Theater.advance(edit self) -> ignorable F64 {
  claim is_posed_from_rods(self)

  // The rods move on once, so each frame of a recording is posed.
  claim Troupe.advance.calls.size == 1

  // However the limbs are knocked, every recording stays as it was.
  claim every place in 0..animal_count {
    @troupe.puppets[place].recording == old @troupe.puppets[place].recording
  }

  earlier = @shadows()
  @troupe.advance()
  for place, puppet in @troupe.puppets { @poses[place].follow(puppet.rods) }
  prove is_posed_from_rods(self)
  quarrel(@shadows(), earlier, edit @poses)
}
