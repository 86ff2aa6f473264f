import ../leather/cutout { Cutout }
import ../leather/figure { Figure, belted_coat, body, cuffed_paw, curly_slipper }
import ../leather/punches { crescent, diamond, dot, eye, slit }

pub fn monkey() -> Figure {
  coat = belted_coat("14,190! -14,172! -28,198! -52,174! -76,198! -90,172! -118,190!")
  var figure = Figure(coat.patterned(diamond(9.0), 18.0))
  neck = figure.attach(:nodding, body, (-52, -32), (-15, -115), head())
  figure.attach(
    :nodding,
    neck,
    (-26, -56),
    (34, -44),
    Cutout("-36,-66! 0,-54 40,-56! 32,-30 -10,-28 -38,-42!"),
  )
  hat = figure.attach(:nodding, neck, (-52, -148), (-62, -204), fez())
  figure.attach(:loose, hat, (-84, -198), (-84, -140), tassel())
  root = figure.attach(:wagging, body, (-98, 152), (-196, 124), tail())
  figure.attach(:wagging, root, (-196, 124), (-222, 0), curl())
  figure.attach_legs(curly_slipper())
  figure.attach_arms(cuffed_paw())
  figure
}

fn head() -> Cutout {
  Cutout(
    """
      -68,-26! -74,-46 -94,-66! -126,-60 -138,-104 -114,-122 -98,-114! -88,-152 -30,-164 8,-136
      8,-120! -2,-106 30,-102 48,-84 42,-66! 0,-64 -22,-66! -30,-44 -36,-26!
      """,
    [
      eye(16.0, 0.0).at(-22.0, -116.0),
      slit("-14,-140! -62,-150 -66,-96 -38,-70! -56,-100 -54,-138"),
      crescent(16.0, 90.0).at(-114.0, -91.0),
      dot(3.5).at(26.0, -87.0),
    ],
  )
}

fn fez() -> Cutout {
  Cutout("-86,-140! -88,-202! -40,-210! -20,-152!").patterned(diamond(7.0), 15.0)
}

fn tassel() -> Cutout {
  Cutout("-82,-202! -104,-196 -108,-168! -120,-138! -94,-138! -103,-168! -100,-192 -82,-195!")
}

fn tail() -> Cutout {
  Cutout("-90,142! -140,166 -176,152 -190,112 -206,122 -188,170 -138,184 -90,162!")
}

fn curl() -> Cutout {
  Cutout("""
    -186,136 -190,90 -166,30 -196,-26 -262,-22 -278,36 -238,66 -208,40 -218,14 -238,20! -224,26
    -226,42 -242,48 -262,30 -252,-8 -204,-10 -184,32 -206,88 -204,136
    """)
}
