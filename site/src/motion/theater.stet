import ../leather/figure { Figure }
import ../rules/animal { Animal, animal_count }
import ../rules/lamps { Lamps }
import ../rules/shadows { Shadow, cast_shadows }
import ../rules/troupe { Troupe }
import ./pose { Pose }
import ./quarrel { quarrel }

// All that's behind the screen. The poses are in the order of `Animal.all`.
pub data Theater { lamps: Lamps, troupe: Troupe, poses: List<Pose> }

pub fn Theater.new(figures: [Figure], take troupe: Troupe, lamps: Lamps = Lamps {}) -> Theater {
  poses = Animal.all.map(animal => Pose(figures[Int(animal)], troupe.puppet(animal).rods))
  Theater { lamps, troupe, poses }
}

pub fn Theater.pose(self, animal: Animal) -> read Pose { @poses[Int(animal)] }
pub fn Theater.shadows(self) -> List<Shadow> { cast_shadows(@lamps, @troupe) }

// Runs one tick, and returns the speed of its hardest blow.
pub fn Theater.advance(edit self) -> ignorable F64 {
  // However the limbs are knocked, every recording stays as it was.
  claim every place in 0..animal_count {
    @troupe.puppets[place].recording == old @troupe.puppets[place].recording
  }

  @troupe.advance()
  for place, puppet in @troupe.puppets { @poses[place].follow(puppet.rods) }
  quarrel(@shadows(), edit @poses)
}
