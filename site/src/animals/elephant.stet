import ../leather/cutout { Cutout }
import ../leather/figure { Figure, body }
import ../leather/punches { crescent, diamond, dot, eye, flower, leaf, slit }

pub fn elephant() -> Figure {
  var figure = Figure(robe())
  neck = figure.attach(:nodding, body, (-56, -32), (10, -130), head())
  figure.attach(:wagging, neck, (-76, -136), (-180, -110), ear())
  upper = figure.attach(:wagging, neck, (44, -116), (104, -70), trunk_root())
  middle = figure.attach(:wagging, upper, (104, -70), (166, -84), trunk_middle())
  figure.attach(:wagging, middle, (166, -84), (186, -160), trunk_tip())
  figure.attach(:loose, body, (-156, 124), (-156, 220), tail())
  figure.attach_legs(round_foot(), hips: [-100, -22])
  figure.attach_arms(forefoot(), back_shoulder: -128)
  figure
}

fn robe() -> Cutout {
  Cutout(
    "-90,-44! -24,-44! 16,-12 14,36 52,110 20,192 -60,200 -146,192 -172,116 -124,44 -150,-10",
    [flower(36.0).at(-58.0, 96.0), crescent(26.0, 0.0).at(-58.0, -6.0)],
  ).patterned(diamond(7.5), 19.0)
}

fn head() -> Cutout {
  Cutout(
    """
      -84,-26! -100,-100 -92,-168 -62,-186! -72,-224! -50,-206! -36,-238! -22,-206! 0,-224! -8,-186!
      34,-178 62,-126 40,-84! 52,-52 88,-28! 42,-34 16,-66! -6,-72! 8,-50! -20,-42 -28,-26!
      """,
    [
      eye(16.0, 6.0).at(4.0, -134.0),
      diamond(8.0).at(-36.0, -200.0),
      flower(17.0).at(-32.0, -92.0),
      slit("20,-76! 34,-84! 36,-79! 23,-71!"),
    ] + [-56.0, -43.0, -30.0, -17.0].map(x => dot(3.5).at(x, -178.0)),
  )
}

fn ear() -> Cutout {
  Cutout("-62,-150 -120,-204 -196,-184 -212,-120 -180,-92 -170,-44 -118,-46 -70,-104", [
    flower(30.0).at(-144.0, -132.0),
  ]).patterned(dot(3.5), 15.0)
}

fn trunk_root() -> Cutout {
  Cutout("24,-134 58,-150 84,-100 122,-84 110,-48 60,-66 28,-96", [
    leaf(12.0, 130.0).at(68.0, -96.0),
    leaf(10.0, 118.0).at(83.0, -80.0),
  ])
}

fn trunk_middle() -> Cutout {
  Cutout("90,-90 134,-80 168,-104 184,-78 140,-48 90,-56", [
    leaf(9.0, 88.0).at(130.0, -68.0),
    leaf(8.0, 66.0).at(146.0, -72.0),
  ])
}

fn trunk_tip() -> Cutout {
  Cutout("150,-78 168,-116 166,-146 158,-170! 180,-162! 202,-170! 190,-146 196,-108 174,-66", [
    leaf(7.0, 10.0).at(180.0, -118.0),
  ])
}

fn tail() -> Cutout {
  Cutout("-150,118! -170,150 -172,196! -162,216 -178,242! -190,214 -180,196! -180,146 -160,116!")
}

fn round_foot() -> Cutout {
  Cutout(
    "-20,-16 20,-16 22,50 34,88! -28,88! -20,50",
    [-12.0, 3.0, 18.0].map(x => crescent(6.0, 180.0).at(x, 79.0))
      + [-11.0, 0.0, 11.0].map(x => dot(3.0).at(x, 44.0)),
  )
}

fn forefoot() -> Cutout {
  Cutout("-13,76 13,76 17,140 28,194 -28,194 -17,140", [-11.0, 0.0, 11.0].flat_map(x => [
    crescent(4.5, 180.0).at(x, 182.0),
    dot(3.0).at(x, 150.0),
  ]))
}
