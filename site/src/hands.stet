// What each finger or mouse on the screen is holding.
import ./house
import ./motion/grips { Grip, aim_at_depth, grip_at }
import ./recorder
import ./rules/animal { Animal }
import ./rules/vector { Vector }
import ./stage

data Hold { grip: Grip, spot: Vector }

// By the pointer's id.
var holds = Map<Int, Hold>()

// A finger that's still down mustn't pull at the next scene's puppet, or at the stage's.
task let_go_between_scenes {
  restart on house.show?.place

  @holds.clear()
}

pub fn grip_under(spot: Vector) -> Grip? { grip_at(house.theater, stage.figures, spot) }

pub fn grab(pointer: Int, spot: Vector) {
  grip = grip_under(spot) else return
  catch_hold(grip.animal)
  @holds[pointer] = Hold { grip, spot }
}

// In a scuffle it's easy to catch the wrong puppet, which mustn't take the keys from a performer.
pub fn catch_hold(animal: Animal) {
  if house.is_showing {
    house.choose_in_show(animal)
  } else if recorder.performer is none {
    stage.choose(animal)
  }
}

// Goes round the puppets on stage, in the basket's order.
pub fn catch_next() {
  held = house.chosen else return
  cast = house.choices
  catch_hold(cast.first_where(animal => Int(animal) > Int(held)) else cast[0])
}

// Returns false if that pointer holds nothing.
pub fn drag(pointer: Int, spot: Vector) -> Bool {
  edit hold = @holds.get(pointer) else return false
  hold.spot = spot
  pull_all()
  true
}

pub fn let_go(pointer: Int) { _ = @holds.swap_remove(pointer) }

// Bodies go first, so that a hand stays under its own finger while another drags the body.
fn pull_all() {
  for hold in @holds.values().sorted_by(hold => hold.grip.rod == :hand) { pull(hold) }
}

fn pull(hold: Hold) {
  house.steer(hold.grip.animal, hold.grip.pulled_to(hold.spot, house.theater))
}

// Moves a puppet toward the lamps, so that its shadow swells around the pointer. Returns false if
// there's no free puppet there.
pub fn push_back(spot: Vector, millimeters: Int) -> Bool {
  hold = @holds.values().first() else Hold { grip: grip_under(spot) else return false, spot }
  if house.theater.troupe.follows_recording(hold.grip.animal) { return false }
  house.steer(hold.grip.animal, hold.grip.pushed_back(hold.spot, millimeters, house.theater))
  true
}

pub fn set_depth(animal: Animal, depth: Int) {
  house.steer(animal, aim_at_depth(house.theater, animal, depth))
  pull_all()
}
