// Paints the screen as the audience sees it. Each lamp's light is painted by itself, with its own
// shadows, and the two are added. So one lamp's shadow takes the color of the other lamp.
import browser
import math { tau }
import ../leather/figure { Figure }
import ../leather/scenery { Scenery }
import ../motion/grips { hand_radius }
import ../motion/pose { Pose }
import ../motion/theater { Theater }
import ../rules/lamps { Glass, Lamp, LampName, Lamps }
import ../rules/optics { screen_width }
import ../rules/shadows { Shadow }
import ../rules/vector { Vector }
import ./cloth { paint_cloth }
import ./pens { Pen, light_of, pen_of, spare_pen }
import ./stencils { Stencil, add_rods }

pub const width = 1280
pub const height = 720
const pixels_per_mm = F64(width) / screen_width

// Every browser can blur a shape's shadow, but not every one can blur a shape. So the puppet is
// drawn this far off the canvas, and only its shadow is brought back.
const offstage = 20000.0

pub type ScreenPainter {
  pen: Pen,
  light: Pen,
  cloth: Pen,
  scenery_on_cloth: Scenery? = none,
  glows: List<Glow>,
  stencils: List<Stencil>,
  wipes_seen: Int = 0,
}

// A lamp's light with nothing in its way. It's slow to paint, so it's kept until the lamp changes.
type Glow { pen: Pen, lamp: Lamp? = none }

pub fn ScreenPainter.new(canvas: HTMLCanvasElement, figures: [Figure]) -> ScreenPainter? {
  ScreenPainter {
    pen: try pen_of(canvas),
    light: try spare_pen(width, height),
    cloth: try spare_pen(width, height),
    glows: [Glow { pen: try spare_pen(width, height) }, Glow { pen: try spare_pen(width, height) }],
    stencils: figures.map(figure => Stencil(figure)),
  }
}

pub fn ScreenPainter.paint(edit self, theater: Theater, scenery: Scenery, brightness: F64 = 1.0) {
  // Each lit lamp's light is added once, and an unlit one's never.
  claim every lamp: LampName {
    ScreenPainter.add_light(name: lamp).calls.size
      == if theater.lamps.named(lamp).is_lit { 1 } else { 0 }
  }

  claim before ScreenPainter.add_light(_, _, shown) { identical(shown, theater) }

  if replace(edit @wipes_seen, pens.wipes) != pens.wipes {
    @scenery_on_cloth = none
    for edit glow in @glows { glow.lamp = none }
  }

  if replace(edit @scenery_on_cloth, scenery) != scenery { paint_cloth(@cloth, scenery) }
  @pen.fill_style = "rgb(20 13 16)"
  @pen.fill_rect(0, 0, width, height)
  for name in LampName.all {
    @pen.global_alpha = brightness * wick_of(theater.lamps, name)
    if theater.lamps.named(name).is_lit { @add_light(name, theater) }
  }

  @pen.global_alpha = 1.0
  @pen.draw_image(@cloth.canvas, 0, 0)
}

// How far a lamp is turned up, from 0 to 1.
fn wick_of(lamps: Lamps, name: LampName) -> F64 {
  other = if name == :brass { lamps.silver } else { lamps.brass }
  if other.is_lit { wick_beside(lamps.named(name).glass, other.glass) } else { 1.0 }
}

// Amber with amber or leaf gives more red and green than a canvas can show, which leaves lemon
// yellow. So both are turned down, and leaf the most, since gold has less green than red.
table wick_beside(own: Glass, other: Glass) -> F64 {
  :amber | :amber => 0.56
  :amber | :leaf  => 0.85
  :leaf  | :amber => 0.4
  _      | _      => 1.0
}

fn ScreenPainter.add_light(edit self, name: LampName, theater: Theater) {
  // Each of this lamp's shadows is painted once, and no others are.
  claim every cast: Shadow {
    ScreenPainter.paint_shadow(shadow: cast).calls.size
      == theater.shadows().count(shadow => shadow == cast and shadow.lamp == name)
  }

  claim before ScreenPainter.paint_shadow(_, shadow, pose) {
    theater.poses.get(Int(shadow.animal)) is some(own) and identical(pose, own)
  }

  edit glow = @glows[Int(name)]
  glow.update(theater.lamps.named(name))
  @light.draw_image(glow.pen.canvas, 0, 0)
  for shadow in theater.shadows() {
    if shadow.lamp == name { @paint_shadow(shadow, theater.pose(shadow.animal)) }
  }

  @pen.global_composite_operation = :lighter
  @pen.draw_image(@light.canvas, 0, 0)
  @pen.global_composite_operation = :source_over
}

// The light is brightest straight in front of the flame, and spreads wider from further back.
fn Glow.update(edit self, lamp: Lamp) {
  if @lamp == lamp { return }
  @lamp = lamp
  middle = pixel_of(Vector(F64(lamp.flame.x), 0.0))
  spread = F64(lamp.flame.depth) * 1.2 * pixels_per_mm
  fade = @pen.create_radial_gradient(middle.x, middle.y, 0, middle.x, middle.y, spread)
  for (distance, brightness) in [(0.0, 1.0), (0.25, 0.95), (0.6, 0.78), (1.0, 0.5)] {
    fade.add_color_stop(distance, light_of(lamp.glass, brightness: brightness))
  }

  @pen.fill_style = fade
  @pen.fill_rect(0, 0, width, height)
}

fn ScreenPainter.paint_shadow(self, shadow: Shadow, pose: Pose) {
  // Whichever lamp and puppet it's from, it has the size and the blur that the optics give.
  claim ScreenPainter.stamp.calls.size == 1
  claim before ScreenPainter.stamp(_, _, _, scale, blur) {
    scale == shadow.projection.scale() and blur == shadow.projection.blur()
  }

  shape = @stencils[Int(shadow.animal)].posed(pose)
  add_rods(shape, shadow.rods)
  @stamp(shape, shadow.spot_of(Vector {}), shadow.projection.scale(), shadow.projection.blur())
}

// Blocks the light with a shape whose origin falls on `spot`.
fn ScreenPainter.stamp(self, shape: Path2D, spot: Vector, scale: F64, blur: F64) {
  origin = pixel_of(spot)
  zoom = scale * pixels_per_mm

  @light.save()
  @light.set_transform(zoom, 0, 0, zoom, origin.x - offstage, origin.y)
  @light.fill_style = "black"
  @light.shadow_color = "black"
  @light.shadow_offset_x = offstage

  // A canvas measures a blur from the middle of the soft edge.
  @light.shadow_blur = blur * pixels_per_mm / 2.0
  @light.fill(shape)
  @light.restore()
}

// Draws a ring round each hand that's free to be led.
pub fn ScreenPainter.ring_hands(self, theater: Theater) {
  shadows = theater.shadows()
  for shadow in shadows {
    if shadow.lamp != shadows[0].lamp or theater.troupe.follows_recording(shadow.animal) {
      continue
    }

    hand = pixel_of(shadow.spot_of(shadow.rods.hand()))
    @pen.begin_path()
    @pen.arc(hand.x, hand.y, hand_radius * pixels_per_mm, 0, tau)

    // Pale dashes on a dark band show in any light, and in none.
    @trace([], 7.0, "rgb(110 24 14)")
    @trace([9.0, 6.0], 3.5, "rgb(255 244 214)")
  }
}

fn ScreenPainter.trace(self, dashes: [F64], thickness: F64, color: Str) {
  @pen.set_line_dash(dashes)
  @pen.line_width = thickness
  @pen.stroke_style = color
  @pen.stroke()
}

fn pixel_of(spot: Vector) -> Vector { spot * pixels_per_mm + Vector(F64(width), F64(height)) / 2.0 }
