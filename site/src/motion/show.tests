import ../animals/basket { figures }
import ../rules/keepsake { Arrangement, Place, PuppetRecording }
import ../rules/opening { dragon_dance, entrance }
import ../rules/recording { Recording }
import ../rules/scene { opening_scene }
import ./pose { expect_held_by, furthest_limb }

// A scene in which Hare is free, and Fox and Monkey each have so many frames, or no recording.
type FrameCount = Int where 0 <= it <= 4
type FewSeconds = Int where 1 <= it <= 6
data Sketch { fox: FrameCount, monkey: FrameCount, seconds: FewSeconds? }
type Sketches = List<Sketch> where 1 <= it.size <= 3

fn act_of(sketch: Sketch, number: Int) -> Act {
  places = [Animal.fox, :hare, :monkey].map(animal => Place { animal, rods: Rods { y: number } })
  var recordings = List<PuppetRecording>()
  for (animal, count) in [(Animal.fox, sketch.fox), (Animal.monkey, sketch.monkey)] {
    if count == 0 { continue }
    frames = List.filled_by(count, frame => Rods { x: 100 * frame + 100, y: number })
    recordings.push(PuppetRecording { animal, recording: Recording(frames) })
  }

  Act {
    name: "Act {number}",
    scene: Scene { arrangement: Arrangement { places }, recordings },
    seconds: sketch.seconds.map(asked => Seconds(asked)),
  }
}

// What the audience has at one tick. `light` is in sixtieths.
data Still { caption: Text? = none, light: Int = 0, fox: Rods? = none, monkey: Rods? = none }

fn still_of(show: Show) -> Still {
  shadows = show.theater.shadows()
  Still {
    caption: show.caption(),
    light: (show.brightness() * 60.0).round().to_int_clamped(),
    fox: shadows.first_where(shadow => shadow.animal == :fox)?.rods,
    monkey: shadows.first_where(shadow => shadow.animal == :monkey)?.rods,
  }
}

fn lit_still(sketch: Sketch, number: Int, frame: Int, light: Int) -> Still {
  Still {
    light,
    fox: Rods { x: 100 * min(frame + 1, sketch.fox), y: number },
    monkey: Rods { x: 100 * min(frame + 1, sketch.monkey), y: number },
  }
}

// A slow model, which writes out every tick of a show from the rules in README.md.
fn storyboard(sketches: [Sketch], first: Int) -> List<Still> {
  var stills = List<Still>()
  for number in first..sketches.size {
    sketch = sketches[number]
    length = if sketch.seconds is some(asked) {
      60 * asked
    } else if sketch.fox == 0 and sketch.monkey == 0 {
      300
    } else {
      max(sketch.fox, sketch.monkey)
    }

    for _ in 0..120 { stills.push(Still { caption: "Act {number}" }) }
    for light in 0..60 { stills.push(lit_still(sketch, number, 0, light)) }
    for frame in 0..length { stills.push(lit_still(sketch, number, frame, 60)) }
    for light in reverse 1..=60 { stills.push(lit_still(sketch, number, length, light)) }
  }

  stills + List.filled(100, Still { caption: "The End" })
}

test "a show agrees with its storyboard, however it's paused and jostled" (
  sketches: Sketches,
  start: u8,
  pause_gap: u8,
) {
  set_time_limit(120s)
  first = Int(start) % sketches.size
  var show = Show(figures, List.filled_by(sketches.size, at => act_of(sketches[at], at)), first)
  for tick, still in storyboard(sketches, first) {
    expect still_of(show) == still
    show.steer(:hare, Rods { x: tick % 40 * 10 })
    if tick % (Int(pause_gap) + 1) == 0 {
      show.play_or_pause()
      show.advance(figures)
      expect still_of(show) == still
      show.play_or_pause()
    }

    show.advance(figures)
  }
}

fn opening_act(seconds: Seconds? = none) -> Act {
  Act { name: "", seconds, scene: opening_scene() }
}

// How far apart a limb of Dragon's is in two shows.
fn dragon_gap(one: Show, other: Show) -> F64 {
  furthest_limb(one.theater.pose(:dragon), other.theater.pose(:dragon))
}

test "Dragon's limbs fly when Hare goes through it, and its rods follow all 594 frames" {
  frames = dragon_dance().frames
  expect frames.size == 594
  var solo = Show(figures, [opening_act()], 0), brawl = Show(figures, [opening_act()], 0)
  var furthest = 0.0
  for tick in -179..594 {
    brawl.steer(:hare, Rods { x: if tick.floor_mod(60) < 30 { -400 } else { 300 } })
    brawl.steer(:dragon, Rods {})
    brawl.advance(figures)
    solo.advance(figures)
    expect_held_by(brawl.theater.pose(:dragon), frames.get(tick) else continue)
    furthest = max(furthest, dragon_gap(brawl, solo))
  }

  expect furthest > 80.0
}

test "once its dance is over, Dragon's rods hold the last frame, and its limbs still fly" {
  last = dragon_dance().frames[593]
  var solo = Show(figures, [opening_act(seconds: 20)], 0), brawl = copy solo
  for tick in 1..=24 * 60 {
    expect not brawl.is_over()

    // Hare waits until 14 s, and goes through Dragon then and again just before 22 s.
    if [14 * 60, 21 * 60 + 30].has(tick) {
      brawl.steer(:hare, Rods {
        ..last,
        x: if tick == 14 * 60 { last.x - 300 } else { last.x + 300 },
      })
    }

    if tick == 20 * 60 { expect dragon_gap(brawl, solo) < 20.0 }
    brawl.advance(figures)
    solo.advance(figures)
    if tick == 8 * 60 {
      expect_held_by(brawl.theater.pose(:dragon), dragon_dance().frames[300])
    }

    if tick >= 180 + 593 { expect_held_by(brawl.theater.pose(:dragon), last) }
    if [14 * 60 + 20, 21 * 60 + 50].has(tick) { expect dragon_gap(brawl, solo) > 40.0 }
  }

  expect brawl.is_over()
}

test "Seconds that are too few for Dragon's dance don't cut it short" {
  var show = Show(figures, [opening_act(seconds: each(1, 9))], 0)
  for _ in 0..180 { show.advance(figures) }
  for frame in dragon_dance().frames {
    expect show.brightness() == 1.0 and show.theater.troupe.puppet(:dragon).rods == frame
    show.advance(figures)
  }

  for _ in 0..60 {
    expect not show.is_over()
    show.advance(figures)
  }

  expect show.is_over()
}

test "the lamps rise on a free puppet where it was kept, however it has been pulled about" {
  var show = Show(figures, [opening_act(), opening_act()], 0)
  for tick in 0..834 + 120 {
    show.steer(:hare, Rods {})
    show.advance(figures)
    if tick == 500 { expect show.theater.troupe.puppet(:hare).rods == Rods {} }
  }

  expect show.caption() is none and show.theater.troupe.puppet(:hare).rods == entrance(:hare)
}
