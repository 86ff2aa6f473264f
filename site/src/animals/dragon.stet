import ../leather/cutout { Cutout }
import ../leather/figure { Figure, body }
import ../leather/punches { crescent, diamond, dot, eye, leaf, slit }

pub fn dragon() -> Figure {
  var figure = Figure(belly())
  neck = figure.attach(:nodding, body, (-40, -32), (40, -140), head())
  figure.attach(:nodding, neck, (-4, -112), (104, -80), jaw())
  figure.attach(:wagging, body, (-80, 24), (-220, -100), wing())
  root = figure.attach(:nodding, body, (-92, 146), (-196, 178), tail_root())
  middle = figure.attach(:wagging, root, (-196, 178), (-280, 136), tail_middle())
  figure.attach(:wagging, middle, (-280, 136), (-298, 44), tail_tip())
  figure.attach_legs(clawed_foot(), hips: [-76, -14])
  figure.attach_arms(claw(), back_shoulder: -84)
  figure
}

fn belly() -> Cutout {
  Cutout("""
    -66,-44! -14,-44! 16,-10 44,90 22,176 -50,198 -116,170 -110,118! -130,98! -104,90! -122,66!
    -98,60! -100,-4
    """)
    .patterned(crescent(8.0, 0.0), 19.0)
}

fn head() -> Cutout {
  Cutout(
    """
      -66,-24! -92,-46! -68,-56! -94,-82! -66,-88! -90,-120! -60,-120! -56,-150! -92,-170 -112,-218!
      -74,-186 -38,-172! -54,-198 -52,-234! -34,-196 -10,-180! 20,-186 40,-154 78,-148 98,-172
      124,-156 122,-122! 108,-121! 101,-104! 93,-120! 78,-119! 71,-106! 63,-118! 48,-117! 41,-106!
      33,-116! 4,-114! -18,-84 -12,-24!
      """,
    [
      eye(19.0, 16.0).at(4.0, -152.0),
      crescent(8.0, 150.0).at(104.0, -148.0),
      leaf(16.0, 2.0).at(62.0, -134.0),
    ] + [-118.0, -98.0, -78.0, -58.0].map(y => crescent(10.0, 0.0).at(-40.0, y)),
  )
}

fn jaw() -> Cutout {
  Cutout(
    """
      -14,-122! 40,-94! 51,-101! 56,-89! 72,-84! 84,-93! 87,-80! 110,-76! 92,-58 44,-68! 26,-44!
      20,-72! 2,-58! -18,-92!
      """,
    [dot(3.0).at(14.0, -90.0), dot(3.0).at(28.0, -84.0), dot(3.0).at(42.0, -80.0)],
  )
}

fn wing() -> Cutout {
  Cutout(
    """
      -70,20! -128,-40 -152,-160! -230,-156 -312,-92! -256,-92 -268,-24! -216,-40 -204,28! -150,4
      -84,48!
      """,
    [
      slit("-168,-146! -226,-142 -280,-104! -244,-106!"),
      slit("-168,-136! -244,-94! -254,-42!"),
      slit("-163,-128! -242,-40! -212,-36 -200,-4!"),
      slit("-155,-118! -190,8! -152,-4 -114,16! -144,-40"),
    ],
  )
}

fn tail_root() -> Cutout {
  Cutout(
    "-80,116! -124,136! -144,120! -150,148! -174,134! -176,158! -212,158 -210,200 -140,202 -80,178!"
  ).patterned(crescent(7.0, 90.0), 17.0)
}

fn tail_middle() -> Cutout {
  Cutout(
    "-184,160! -208,160! -216,138! -230,156! -238,130! -252,144! -278,118 -296,140 -250,192 -184,198!"
  ).patterned(dot(3.0), 13.0)
}

fn tail_tip() -> Cutout {
  Cutout(
    "-266,144 -288,108 -289,84! -264,92! -280,56 -302,24! -318,60 -328,96! -303,85! -304,120 -286,156",
    [diamond(11.0).at(-298.0, 64.0)],
  )
}

fn claw() -> Cutout {
  Cutout(
    """
      -11,77 11,77 12,120 9,156! 30,164 34,188! 14,174! 16,194 4,212! -1,180! -12,192 -26,196!
      -12,160 -11,146! -26,130! -13,126! -26,106! -13,104!
      """,
    [leaf(14.0, 90.0).at(0.0, 124.0)],
  )
}

fn clawed_foot() -> Cutout {
  Cutout(
    "-14,-12 14,-12 11,34 10,62 44,60 62,78! 38,74! 52,92! 20,84! 22,94! -30,90! -10,66 -14,30",
    [leaf(13.0, 90.0).at(0.0, 32.0)],
  )
}
