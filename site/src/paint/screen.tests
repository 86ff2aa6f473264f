// Compares the canvas with the model in rays.tests.
import test_tabs { BrowserTab, wait }
import ../audience { open_saved, pixel_in, wait_for_paint }
import ../rules/animal { Animal }
import ../rules/keepsake { Arrangement, Place, PuppetRecording }
import ../rules/lamps { Lamps }
import ../rules/optics { Flame }
import ../rules/recording { Recording }
import ../rules/rods { Rods }
import ./rays { obstacles_of, pixel_width, share_of_light }

with test_tabs

// Where the flames and the puppets are, for one comparison.
data Setup {
  brass: Flame = Flame { x: -140, depth: 1050 },
  silver: Flame = Flame { x: 140, depth: 1200 },
  puppets: List<(Animal, Rods)>,
}

fn Setup.flame(self, lamp: LampName) -> Flame {
  if lamp == :brass { @brass } else { @silver }
}

// How far off a share of light may be, on average along the edges. Chromium rounds a blur to whole
// pixels, which makes one of 20 mm about 6% too wide, and matters less the wider it is.
fn Setup.allowed_error(self, lamp: LampName) -> F64 {
  depth = @puppets.map(((_, rods)) => Int(rods.depth)).min() else panic("the stage is empty")
  blur = 20.0 * F64(depth) / F64(@flame(lamp).depth - depth)
  0.015 + 0.3 / max(blur, 7.0)
}

// One glass is mostly red and the other mostly blue, so a pixel tells how much light each gave.
fn open_setup(setup: Setup, recordings: List<PuppetRecording> = []) -> BrowserTab {
  lamps = Lamps {
    brass: Lamp { flame: setup.brass, glass: :rose },
    silver: Lamp { flame: setup.silver, glass: :moon },
  }

  places = setup.puppets.map(((animal, rods)) => Place { animal, rods })
  open_saved(Arrangement { places, lamps, scenery: :bare }, recordings)
}

// By the model, `share` of this lamp's light reaches `spot`.
data Sample { lamp: LampName, spot: Vector, share: F64 }

fn Sample.is_on_edge(self) -> Bool { 0.1 < @share < 0.9 }

// Picks pixels from all over the screen: in this lamp's shadows, on their edges and clear of them.
fn samples_of(setup: Setup, lamp: LampName) -> List<Sample> {
  flame = setup.flame(lamp)
  obstacles = setup.puppets.flat_map(((animal, rods)) => obstacles_of(animal, rods))
  var grid = List<Sample>()
  for x in -630..640 by 23 {
    for y in -350..360 by 23 {
      spot = Vector(F64(x) + 0.5, F64(y) + 0.5) * pixel_width
      grid.push(Sample { lamp, spot, share: share_of_light(flame, obstacles, spot, 34) })
    }
  }

  picked = spread(grid.filter(sample => sample.share <= 0.1), 12 * setup.puppets.size)
    + spread(grid.filter(sample => sample.is_on_edge()), 30)
    + spread(grid.filter(sample => sample.share >= 0.9), 12)

  // A few rays are enough to pick by, but too noisy to compare with.
  picked.map(sample => Sample {
    ..sample,
    share: share_of_light(flame, obstacles, sample.spot, 610),
  })
}

fn spread(samples: [Sample], count: Int) -> List<Sample> {
  expect samples.size >= count
  List.filled_by(count, place => samples[place * samples.size / count])
}

// Each pixel's red and blue, once the next frame has been painted.
fn colors_at(tab: BrowserTab, samples: [Sample]) -> List<Vector> {
  wait_for_paint()
  box = tab.bounding_box(audience.screen())
  samples.map(sample => {
    (across, down) = pixel_in(box, sample.spot)
    color = tab.color_at(audience.screen(), across, down)
    Vector(F64(color.r), F64(color.b))
  })
}

// The share that the canvas has at each sample. To allow for the cloth and the glow, this clears
// the stage, and then puts the lamps out one by one.
fn measure(tab: BrowserTab, setup: Setup, samples: [Sample]) -> List<F64> {
  tab.click("Lights down")  // That hides the rings round the hands.
  shown = colors_at(tab, samples)
  tab.click("Lights up")
  for (animal, _) in setup.puppets { tab.click("Put {animal.title} away") }
  both = colors_at(tab, samples)
  tab.click("Brass lamp")
  silver_alone = colors_at(tab, samples)
  tab.click("Silver lamp")
  dark = colors_at(tab, samples)

  List.filled_by(samples.size, at => {
    (brass, silver) = (both[at] - silver_alone[at], silver_alone[at] - dark[at])
    (own, other) = if samples[at].lamp == :brass { (brass, silver) } else { (silver, brass) }
    (shown[at] - dark[at]).cross(other) / own.cross(other)
  })
}

fn expect_shown(tab: BrowserTab, setup: Setup) {
  samples = LampName.all.flat_map(lamp => samples_of(setup, lamp))
  painted = measure(tab, setup, samples)
  for lamp in LampName.all {
    var wrong = List<(Sample, F64)>(), edge_errors = List<F64>()
    for at, sample in samples {
      if sample.lamp != lamp { continue }
      error = (painted[at] - sample.share).abs()
      if not (error < 3.0 * setup.allowed_error(lamp)) { wrong.push((sample, painted[at])) }
      if sample.is_on_edge() { edge_errors.push(error) }
    }

    expect wrong == []
    expect edge_errors.sum() / F64(edge_errors.size) < setup.allowed_error(lamp)
  }
}

test "each animal casts its own pierced shape from each lamp, whichever way it's turned" {
  set_time_limit(120s)
  (animal, depth, turn) = each(
    (Animal.fox, 250, 180),
    (Animal.hare, 300, 0),
    (Animal.rooster, 400, 150),
    (Animal.monkey, 500, 40),
    (Animal.elephant, 600, 180),
    (Animal.dragon, 700, 0),
  )

  setup = Setup {
    puppets: [(animal, Rods { x: 20, y: -10, depth, turn, hand_x: 130, hand_y: -40 })],
  }

  expect_shown(open_setup(setup), setup)
}

test "either lamp's shadow swells to nine times the size, with 160 mm of blur" {
  set_time_limit(120s)
  (brass_depth, silver_depth) = each((900, 1300), (1300, 900))
  setup = Setup {
    brass: Flame { x: -20, depth: brass_depth },
    silver: Flame { x: 20, depth: silver_depth },
    puppets: [(:fox, Rods { x: 50, y: 100, depth: 800 })],
  }

  expect_shown(open_setup(setup), setup)
}

test "all six cast their shadows at once" {
  set_time_limit(120s)
  setup = Setup {
    puppets: Animal.all.map(animal => {
      (animal, Rods { x: Int(animal) * 240 - 560, y: Int(animal) % 2 * 400 - 240 })
    }),
  }

  expect_shown(open_setup(setup), setup)
}

test "the shadows follow lamps that are carried to the ends of the shelf" {
  set_time_limit(120s)
  setup = Setup {
    brass: Flame { x: 800, depth: 900 },
    silver: Flame { x: -800, depth: 1300 },
    puppets: [(:rooster, Rods { depth: 350 })],
  }

  tab = open_setup(Setup { ..setup, brass: setup.silver, silver: setup.brass })
  wait_for_paint()
  for (name, flame) in [(LampName.brass, setup.brass), (LampName.silver, setup.silver)] {
    tab.type("{name.title} across", "{flame.x}")
    tab.type("{name.title} distance", "{flame.depth}")
  }

  expect_shown(tab, setup)
}

test "a recorded puppet's shadow raises its hand with the recorded rod" {
  set_time_limit(120s)
  raised = Rods { depth: 500, hand_x: 140, hand_y: -90 }
  setup = Setup { puppets: [(:monkey, raised)] }

  recording = Recording([Rods { depth: 500 }] + List.filled(300, raised))
  tab = open_setup(setup, [PuppetRecording { animal: :monkey, recording }])
  wait(1s)
  expect_shown(tab, setup)
}
