import ../leather/cutout { Cutout }
import ../leather/figure { Figure, body }
import ../leather/punches { crescent, dot, eye, leaf, slit }

pub fn rooster() -> Figure {
  var figure = Figure(breast())
  neck = figure.attach(:nodding, body, (-44, -30), (-10, -150), head())
  figure.attach(:nodding, neck, (-28, -162), (-40, -220), comb())
  figure.attach(:nodding, neck, (6, -126), (56, -110), Cutout("0,-134! 58,-112! 24,-108 -2,-116!"))
  figure.attach(:loose, neck, (5, -116), (5, -62), wattle())
  figure.attach(:wagging, body, (-116, 124), (-220, -50), high_plume())
  figure.attach(:wagging, body, (-116, 130), (-275, 60), middle_plume())
  figure.attach(:wagging, body, (-116, 136), (-245, 170), low_plume())
  figure.attach_legs(spurred_foot(), hips: [-74, -20])
  figure.attach_arms(wing(), back_shoulder: -92)
  figure
}

fn breast() -> Cutout {
  Cutout("-70,-44! -18,-44! 20,-6 46,70 14,160 -50,196 -120,166 -140,108! -84,104 -76,50 -112,0")
    .patterned(crescent(9.0, 0.0), 22.0)
}

fn head() -> Cutout {
  Cutout(
    """
      -96,-22! -70,-80 -70,-150 -34,-182 4,-170 14,-152! 44,-152 66,-132! 12,-130! 6,-106 -8,-76
      10,-26! -14,-36! -24,-14! -42,-32! -58,-12! -68,-34!
      """,
    [
      eye(16.0, 0.0).at(-20.0, -144.0),
      leaf(17.0, 98.0).at(-52.0, -98.0),
      leaf(17.0, 90.0).at(-28.0, -100.0),
      leaf(13.0, 106.0).at(-62.0, -60.0),
      leaf(13.0, 92.0).at(-41.0, -62.0),
      leaf(13.0, 80.0).at(-20.0, -60.0),
    ],
  )
}

fn comb() -> Cutout {
  Cutout(
    """
      -60,-150! -96,-164 -94,-192 -68,-180! -84,-216 -58,-228 -46,-194! -46,-240 -16,-238 -22,-196!
      -2,-226 20,-204 -2,-162!
      """,
    [
      dot(4.0).at(-82.0, -175.0),
      dot(4.0).at(-64.0, -208.0),
      dot(4.0).at(-32.0, -220.0),
      dot(4.0).at(-1.0, -200.0),
    ],
  )
}

fn wattle() -> Cutout {
  Cutout("3,-124! 34,-80 16,-54 -4,-76", [leaf(10.0, 90.0).at(14.0, -80.0)])
}

fn high_plume() -> Cutout {
  Cutout("-106,132! -122,20 -166,-86 -250,-96 -292,-24! -240,-54 -188,-34 -156,40 -130,132!", [
    slit("-140,24! -170,-66 -246,-70! -182,-50"),
  ])
}

fn middle_plume() -> Cutout {
  Cutout("-108,128! -164,40 -250,-4 -316,44 -312,122! -284,60 -232,48 -174,92 -124,144!", [
    slit("-168,70! -236,12 -290,48! -236,32"),
  ])
}

fn low_plume() -> Cutout {
  Cutout("-110,128! -190,90 -262,108 -276,176 -246,226! -244,164 -206,134 -116,150!", [
    slit("-166,124! -240,108 -256,164! -230,126"),
  ])
}

fn wing() -> Cutout {
  Cutout(
    """
      -10,77 10,77 26,120 34,186! 18,168! 14,208! 1,178! -10,204! -16,170! -32,184! -24,120
      """,
    [leaf(20.0, 82.0).at(11.0, 142.0), leaf(20.0, 96.0).at(-9.0, 142.0), dot(4.0).at(0.0, 110.0)],
  )
}

fn spurred_foot() -> Cutout {
  Cutout("""
    -10,-10 10,-10 5,20 5,70! 44,62! 18,78! 52,90! 0,86! -30,92! -6,72! -6,54! -26,40! -6,42!
    -6,20
    """)
}
