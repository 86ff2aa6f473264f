// Scenery is pinned flat on the cloth, so it looks the same wherever the lamps are. It's measured
// in millimeters from the middle of the screen.
import json { Json }
import ./cutout { Cutout }
import ./punches { crescent, diamond, dot, flower, leaf, slit, star }

pub table Scenery | title: Str {
  forest          | "Moonlit wood"
  palace          | "Palace"
  sea             | "High seas"
  bare            | "Bare cloth"
}

pub Scenery is Json

pub fn Scenery.cutouts(self) -> List<Cutout> {
  match self {
    :forest => tree() + undergrowth() + night_sky()
    :palace => archway() + [-560, 560].flat_map(lantern)
    :sea => lighthouse() + waves() + night_sky()
    :bare => []
  }
}

fn tree() -> List<Cutout> {
  trunk = Cutout("""
    -810,440! -770,240 -786,0 -770,-200 -810,-320! -770,-330! -740,-240! -700,-340! -672,-334!
    -716,-226! -640,-270 -540,-370! -526,-356! -630,-240 -726,-170 -716,40 -720,300 -630,430!
    """)

  crown = Cutout("""
    -810,-460! -250,-460! -262,-404 -332,-412! -350,-346 -436,-368! -470,-296 -556,-330!
    -610,-262 -684,-302! -740,-240 -810,-272!
    """)

  [trunk.patterned(leaf(17.0, 90.0), 37.0), crown.patterned(leaf(14.0, 140.0), 29.0)]
}

fn undergrowth() -> List<Cutout> {
  bank = Cutout("-810,460! -810,370! -500,380 -200,408 200,396 520,404 810,350! 810,460!")
  tuft = Cutout(
    "-14,10! -18,-24 -36,-44! -12,-32 -5,-10! -6,-40 6,-68! 4,-36 7,-10! 16,-30 38,-38! 20,-20 16,10!"
  )
  cap = Cutout("-72,-96! -60,-168 60,-168 72,-96!").patterned(dot(7.0), 24.0)
  stalk = Cutout("-11,-100! 11,-100! 10,-30 24,40! -22,40! -8,-30")
  [bank.patterned(flower(13.0), 34.0)]
    + [-560, -330, -40, 190, 500].map(x => tuft.at(x, 402))
    + [(728, 350), (636, 430)].flat_map(((x, y)) => [cap.at(x, y), stalk.at(x, y)])
}

// The moon and the stars hang on threads.
fn night_sky() -> List<Cutout> {
  moon = Cutout("0,-80! 70,-66 88,30 10,92 -66,50! 0,50 38,-8").patterned(dot(3.5), 13.0)
  small_star = Cutout { edge: star(25.0).holes[0], holes: dot(5.0).holes }
  stars = [(380, -385), (480, -330), (560, -395), (760, -170)]
  [moon.at(650, -320), thread(652, -396)]
    + stars.flat_map(((x, y)) => [small_star.at(x, y), thread(x, y - 20)])
}

fn thread(x: Int, bottom: Int) -> Cutout { Cutout("-1,0! 1,0! 1,-500! -1,-500!").at(x, bottom) }

fn archway() -> List<Cutout> {
  arch = Cutout("""
    -810,-460! 810,-460! 810,-170! 716,-170! 720,-270 630,-272! 590,-356 470,-330! 390,-400
    270,-366! 130,-380 0,-430! -130,-380 -270,-366! -390,-400 -470,-330! -590,-356 -630,-272!
    -720,-270 -716,-170! -810,-170!
    """)

  pillar = Cutout("-56,-172! 56,-172! 30,-130! 30,350! 58,404! -58,404! -30,350! -30,-130!")
    .patterned(diamond(11.0), 23.0)
  floor = Cutout("-810,400! 810,400! 810,452! -810,452!").patterned(star(13.0), 36.0)
  [arch.patterned(flower(17.0), 39.0), pillar.at(-764, 0), pillar.at(764, 0), floor]
}

fn lantern(x: Int) -> List<Cutout> {
  globe = Cutout("0,-58! 16,-38! 50,-20 44,30 8,44! 0,76! -8,44! -44,30 -50,-20 -16,-38!")
  [globe.patterned(diamond(8.0), 17.0).at(x, -220), thread(x, -270)]
}

fn waves() -> List<Cutout> {
  wave = Cutout("-130,110! -130,70! -60,60 -20,-10 50,-24 84,24! 44,8 30,48 70,72 130,70! 130,110!")
    .patterned(crescent(8.0, 180.0), 20.0)
  List.filled_by(8, number => wave.at(-760 + 220 * number, 356))
}

fn lighthouse() -> List<Cutout> {
  tower = Cutout(
    """
      -90,460! -64,300! -36,-120! -56,-136! -56,-150! -32,-150! -32,-210! -48,-210! 0,-264! 48,-210!
      32,-210! 32,-150! 56,-150! 56,-136! 36,-120! 64,300! 90,460!
      """,
    [-24.0, 3.0].map(x => slit("0,0! 21,0! 21,44! 0,44!").at(x, -202.0))
      + [-80.0, 20.0, 120.0, 220.0].map(y => slit("-30,20! 30,-6! 30,24! -30,50!").at(0.0, y)),
  )

  cloud = Cutout("-130,30! -130,-20 -74,-14! -50,-74 16,-44! 74,-62 88,-8! 136,-6 134,30!")
    .patterned(crescent(8.0, 0.0), 21.0)
  [tower.at(-720, 0), cloud.at(-450, -360), thread(-450, -400)]
}
