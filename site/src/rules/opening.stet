// The stage that greets a new family: Dragon has a recording, and pesters Hare, who is free.
import ./animal { Animal }
import ./recording { Frames, Recording }
import ./rods { Rods }
import ./vector { Vector }

// All six heads show when everyone comes on together.
pub table entrance(animal: Animal) -> Rods {
  :fox      => Rods { x: -60, y: 160, depth: 10, hand_x: 90, hand_y: 100 }
  :hare     => Rods { x: 330, y: 20, depth: 10, turn: 180, hand_x: 130, hand_y: 10 }
  :rooster  => Rods { x: 600, y: -10, depth: 10, turn: 180, hand_x: 70, hand_y: 110 }
  :monkey   => Rods { x: 170, y: -190, depth: 10, hand_x: 70, hand_y: 60 }
  :elephant => Rods { x: -560, y: 130, depth: 10 }
  :dragon   => Rods { x: -230, y: -50, depth: 220, hand_x: 140, hand_y: 20 }
}

// Each cue takes so many ticks to bring the rods to a new place.
const dragon_cues = [
  (40, entrance(:dragon)),
  (80, Rods { x: 40, y: 0, depth: 50, hand_x: 70, hand_y: 60 }),
  (16, Rods { x: 170, y: -20, depth: 50, hand_x: 160, hand_y: -50 }),
  (30, Rods { x: 20, y: 0, depth: 50, hand_x: 70, hand_y: 60 }),
  (14, Rods { x: 200, y: 40, depth: 50, hand_x: 110, hand_y: 120 }),
  (36, Rods { x: -60, y: -40, depth: 50, hand_x: 130, hand_y: -30 }),
  (34, Rods { x: -200, y: -120, depth: 50, turn: 180 }),
  (50, Rods { x: -480, y: 10, depth: 50, turn: 180 }),
  (34, Rods { x: -420, y: -60, depth: 90 }),
  (110, Rods { x: -160, y: 60, depth: 660, hand_x: 150, hand_y: -20 }),
  (60, Rods { x: -130, y: 70, depth: 690, hand_x: 120, hand_y: 40 }),
  (90, entrance(:dragon)),
]

pub fn dragon_dance() -> Recording {
  var frames = List<Rods>(), from = entrance(:dragon)
  for (ticks, to) in dragon_cues {
    for tick in 0..ticks {
      rods = between(from, to, F64(tick) / F64(ticks))
      bob = Vector(0.0, 10.0 * (F64(frames.size) * 0.127).sin())
      frames.push(rods.with_shoulder(rods.shoulder() + bob))
    }

    from = to
  }

  Recording(Frames.of(frames) else panic("the dance is too long"))
}

// The rods start and stop gently.
fn between(from: Rods, to: Rods, progress: F64) -> Rods {
  share = progress * progress * (3.0 - 2.0 * progress)
  from.with_shoulder(from.shoulder() + (to.shoulder() - from.shoulder()) * share)
    .with_hand(from.hand() + (to.hand() - from.hand()) * share)
    .with_depth(from.depth + (F64(to.depth - from.depth) * share).to_int_clamped())
    .with_turn(from.turn + (F64(to.turn - from.turn) * share).to_int_clamped())
}
