// What the keys do. They can work the puppets by themselves, or be a second pair of hands beside
// the mouse. views/focus.stet decides which keys get here.
import widgets/shortcuts { Command }
import ./hands
import ./house
import ./recorder
import ./rules/vector { Vector }
import ./stage

// How many millimeters one press moves a rod.
const nudge = 40

pub type Cue =
  | body(x: Int, y: Int)
  | hand(x: Int, y: Int)
  | depth(Int)
  | turn
  | next_puppet
  | record
  | cancel
  | pause

pub const commands: List<Command<Cue>> = [
  Command { id: :body(-1, 0), label: "Move left", keys: "left" },
  Command { id: :body(1, 0), label: "Move right", keys: "right" },
  Command { id: :body(0, -1), label: "Move up", keys: "up" },
  Command { id: :body(0, 1), label: "Move down", keys: "down" },
  Command { id: :hand(-1, 0), label: "Hand left", keys: "a" },
  Command { id: :hand(1, 0), label: "Hand right", keys: "d" },
  Command { id: :hand(0, -1), label: "Hand up", keys: "w" },
  Command { id: :hand(0, 1), label: "Hand down", keys: "s" },
  Command { id: :depth(1), label: "Toward the lamps", keys: "e" },
  Command { id: :depth(-1), label: "Toward the screen", keys: "q" },
  Command { id: :turn, label: "Turn round", keys: "t" },
  Command { id: :next_puppet, label: "Next puppet", keys: "n" },
  Command { id: :record, label: "Record, or finish", keys: "r" },
  Command { id: :cancel, label: "Cancel a recording, or stop the show", keys: "escape" },
  Command { id: :pause, label: "Pause, or play", keys: "p" },
]

var listener = shortcuts.Listener()

pub fn press(event: KeyEvent) {
  cue = @listener.press(event, commands) else return
  if event.repeat and cue is not :body(_, _) | :hand(_, _) | :depth(_) { return }
  obey(cue)
}

fn obey(cue: Cue) {
  match cue {
    :record => if not house.is_showing { recorder.start_or_finish() }
    :cancel => if house.is_showing { house.leave_show() } else { stage.cancel_recording() }
    :pause => house.play_or_pause()
    :next_puppet => hands.catch_next()
    :body(x, y) => {
      animal = house.chosen else return
      aim = house.aim_of(animal)
      house.steer(animal, aim.with_shoulder(aim.shoulder() + step(x, y)))
    }
    :hand(x, y) => {
      animal = house.chosen else return
      aim = house.aim_of(animal)
      forward = if aim.faces_left() { -x } else { x }
      house.steer(animal, aim.with_hand(aim.hand() + step(forward, y)))
    }
    :depth(way) => {
      animal = house.chosen else return
      hands.set_depth(animal, house.aim_of(animal).depth + way * nudge)
    }
    :turn => house.turn_round(house.chosen else return)
  }
}

fn step(x: Int, y: Int) -> Vector { Vector(F64(x * nudge), F64(y * nudge)) }
