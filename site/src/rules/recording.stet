// A recording: where one puppet's rods were at each tick. It holds nothing about the loose limbs,
// and has no method that changes it.
import json { Json }
import ./rods { Rods }

pub const ticks_per_second = 60
pub const max_ticks = 30 * ticks_per_second

// As in "9.9", for 9.9 s.
pub fn format_ticks(ticks: Int) -> Text { (F64(ticks) / F64(ticks_per_second)).to_fixed(1) }

pub type Frames = List<Rods> where 1 <= it.size <= max_ticks

pub type Recording { pub readonly frames: Frames }

pub Recording is Json

pub fn Recording.new(take frames: Frames) -> Recording {
  claim result.frames == frames

  Recording { frames }
}

// A performer waits in its first position before the start, and holds its last one after the end.
pub fn Recording.at(self, tick: Int) -> Rods {
  claim if 0 <= tick < @frames.size { result == @frames[tick] }
  claim if tick < 0 { result == @frames[0] }
  claim if tick >= @frames.size { result == @frames[@frames.size - 1] }

  @frames[tick.clamp(0, @frames.size - 1)]
}

test "a recording holds its ends" {
  recording = Recording([Rods { x: 1 }, Rods { x: 2 }, Rods { x: 3 }])
  expect [-9, 0, 1, 2, 3, 99].map(tick => Int(recording.at(tick).x)) == [1, 1, 2, 3, 3, 3]
}
