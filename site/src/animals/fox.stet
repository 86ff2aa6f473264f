import ../leather/cutout { Cutout }
import ../leather/figure { Figure, belted_coat, body, cuffed_paw, curly_slipper }
import ../leather/punches { dot, eye, flower, leaf }

pub fn fox() -> Figure {
  coat = belted_coat("18,176! -52,200 -122,176!")
  var figure = Figure(coat.patterned(flower(15.0), 35.0).patterned(dot(2.6), 12.0))
  neck = figure.attach(:nodding, body, (-52, -32), (20, -105), head())
  figure.attach(:nodding, neck, (-20, -58), (60, -46), jaw())
  root = figure.attach(:wagging, body, (-96, 150), (-190, 120), tail())
  figure.attach(:wagging, root, (-190, 120), (-225, -10), brush())
  figure.attach_legs(curly_slipper())
  figure.attach_arms(cuffed_paw())
  figure
}

fn head() -> Cutout {
  Cutout(
    """
      -70,-26! -84,-46 -122,-50! -102,-66! -128,-82! -100,-92! -90,-120 -102,-160 -90,-208!
      -58,-174 -50,-142! -42,-176 -14,-208! -2,-162 -10,-132 14,-108 50,-94 76,-102 92,-92 80,-74
      40,-68 -8,-62! -24,-44 -36,-26!
      """,
    [
      eye(19.0, 14.0).at(-22.0, -104.0),
      leaf(20.0, 76.0).at(-78.0, -160.0),
      leaf(20.0, 102.0).at(-24.0, -162.0),
      leaf(14.0, 10.0).at(-82.0, -82.0),
      leaf(14.0, -20.0).at(-74.0, -62.0),
      dot(2.5).at(28.0, -84.0),
      dot(2.5).at(39.0, -82.0),
      dot(2.5).at(50.0, -83.0),
    ],
  )
}

fn jaw() -> Cutout {
  Cutout("-32,-68! 12,-54! 20,-61! 25,-52! 35,-58! 40,-50! 68,-48! 54,-34 8,-32 -36,-40!")
}

fn tail() -> Cutout {
  Cutout("-84,136 -84,166 -150,182 -214,150 -206,96 -166,104 -140,140")
    .patterned(leaf(9.0, 25.0), 19.0)
}

fn brush() -> Cutout {
  Cutout("""
    -176,156 -232,150 -262,100 -262,70! -270,52! -258,50! -256,4 -204,-42! -212,0 -186,30
    -176,52! -166,44! -154,96
    """)
    .patterned(leaf(11.0, 85.0), 23.0)
}
