import ../leather/cutout { Cutout }
import ../leather/figure { Figure, belted_coat, body, cuffed_paw }
import ../leather/punches { crescent, dot, eye, flower, leaf, slit, star }

pub fn hare() -> Figure {
  coat = belted_coat("22,172! 6,196 -16,178! -34,202 -52,180! -70,202 -88,178! -110,196 -126,172!")
  var figure = Figure(coat.patterned(star(10.5), 25.0))
  neck = figure.attach(:nodding, body, (-52, -32), (-5, -105), head())
  figure.attach(:wagging, neck, (-66, -128), (-122, -250), back_ear())
  ear = figure.attach(:wagging, neck, (-40, -134), (-36, -212), front_ear())
  figure.attach(:wagging, ear, (-36, -212), (24, -252), ear_tip())
  figure.attach(:wagging, body, (-104, 150), (-165, 135), tail())
  figure.attach_legs(long_foot())
  figure.attach_arms(cuffed_paw())
  figure
}

fn head() -> Cutout {
  Cutout(
    """
      -68,-26! -74,-44 -104,-66 -96,-128 -44,-152 6,-128 30,-102 46,-98 44,-82 34,-66 24,-65!
      24,-48! 12,-48! 10,-64! -12,-70! 4,-54! -10,-42 -34,-42! -36,-26!
      """,
    [
      eye(19.0, 4.0).at(-20.0, -108.0),
      flower(17.0).at(-62.0, -80.0),
      dot(2.4).at(14.0, -86.0),
      dot(2.4).at(24.0, -80.0),
      dot(2.4).at(12.0, -76.0),
    ],
  )
}

fn back_ear() -> Cutout {
  Cutout("-72,-114 -116,-156 -140,-216 -132,-272! -88,-236 -62,-176 -52,-122", [
    slit("-78,-152! -108,-184 -121,-240! -90,-202"),
  ])
}

fn front_ear() -> Cutout {
  Cutout("-52,-122 -62,-180 -56,-230 -16,-230 -14,-180 -28,-122", [
    leaf(23.0, 92.0).at(-38.0, -174.0),
  ])
}

fn ear_tip() -> Cutout {
  Cutout("-56,-204 -48,-250 0,-270 50,-252! 14,-222 -26,-196", [leaf(24.0, -18.0).at(0.0, -244.0)])
}

fn tail() -> Cutout {
  Cutout(
    """
      -98,140! -120,132! -122,108 -140,114! -158,98 -168,120! -190,126 -176,146! -184,168 -158,166!
      -142,184 -128,162! -98,160!
      """,
    [flower(17.0).at(-150.0, 140.0)],
  )
}

fn long_foot() -> Cutout {
  Cutout("-11,-11 11,-11 9,35 6,66 44,60 76,70 74,90 30,90 -18,92 -10,56 -12,30", [
    leaf(12.0, 90.0).at(0.0, 30.0),
    crescent(7.0, -90.0).at(56.0, 77.0),
    crescent(7.0, -90.0).at(42.0, 77.0),
  ])
}
