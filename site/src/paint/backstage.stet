// Paints the floor behind the screen, where one can see why each shadow is the size that it is.
import browser
import math { tau }
import ../motion/floor_plan { Prop, flame_lift, height, on_plan, puppet_zoom, shoulder_lift, width }
import ../motion/pose { Pose }
import ../motion/theater { Theater }
import ../rules/animal { Animal }
import ../rules/lamps { Glass, LampName }
import ../rules/optics { screen_width }
import ../rules/shadows { Shadow }
import ../rules/vector { Vector }
import ./pens { Pen, dye_of, light_of }
import ./stencils { Stencil }

const lamp_shape =
  "M-24,-28H24Q22,-12 5,-10V-3L16,4H-16L-5,-3V-10Q-22,-12 -24,-28ZM-2,-35H2V-28H-2Z"

const flame_shape = "M0,14C-16,12 -11,-8 1,-24C5,-8 16,12 0,14Z"

pub fn paint_backstage(pen: Pen, stencils: [Stencil], theater: Theater, chosen: Animal?) {
  paint_floor(pen)
  for name in LampName.all {
    if theater.lamps.named(name).is_lit { paint_beam(pen, name, theater) }
  }

  paint_screen_edge(pen)
  for name in LampName.all { paint_lamp(pen, name, theater) }
  for animal in theater.troupe.on_stage().sorted_by(animal => -theater.pose(animal).rods.depth) {
    paint_puppet(pen, stencils[Int(animal)], animal, theater, chosen == animal)
  }
}

fn paint_floor(pen: Pen) {
  pen.fill_style = "#150e12"
  pen.fill_rect(0, 0, width, height)
  pen.fill_style = "#22171a"
  for x in 32..width by 64 { pen.fill_rect(x, 0, 2, height) }

  // The lamps have a shelf of their own, where no puppet can go.
  shelf_edge = on_plan(0.0, 850).y
  pen.fill_style = "#2a1a19"
  pen.fill_rect(0, 0, width, shelf_edge)
  pen.fill_style = "#43291f"
  pen.fill_rect(0, shelf_edge, width, 5)
}

fn paint_screen_edge(pen: Pen) {
  left = on_plan(-screen_width / 2.0, 0)
  right = on_plan(screen_width / 2.0, 0)
  pen.fill_style = "#ead9bb"
  pen.fill_rect(left.x, left.y, right.x - left.x, 6)
  pen.font = "italic 26px Georgia, serif"
  pen.text_align = :center
  pen.fill_text("the cotton screen", width / 2, left.y + 38.0)
}

fn paint_beam(pen: Pen, name: LampName, theater: Theater) {
  foot = Prop.lamp(name).foot(theater)
  glass = theater.lamps.named(name).glass
  fade = pen.create_linear_gradient(0, foot.y, 0, height)
  fade.add_color_stop(0, light_of(glass, opacity: 0.6))
  fade.add_color_stop(1, light_of(glass, opacity: 0.2))

  pen.save()
  for shadow in theater.shadows() {
    if shadow.lamp == name { mask_shadow(pen, shadow, theater.pose(shadow.animal)) }
  }

  pen.global_composite_operation = :lighter
  pen.fill_style = fade
  outline(pen, [foot, on_plan(-screen_width / 2.0, 0), on_plan(screen_width / 2.0, 0)])
  pen.fill()
  pen.restore()
}

// Keeps the pen out of the wedge between a puppet and its shadow.
fn mask_shadow(pen: Pen, shadow: Shadow, pose: Pose) {
  spots = pose.limbs.map(limb => shadow.spot_of(limb.tip())).sorted_by(spot => spot.x)
  (left, right) = (spots[0], spots[spots.size - 1])
  outline(pen, [
    on_plan(left.x, 0),
    on_plan(shadow.projection.trace_back(left).x, shadow.rods.depth),
    on_plan(shadow.projection.trace_back(right).x, shadow.rods.depth),
    on_plan(right.x, 0),
  ])
  pen.rect(0, 0, width, height)
  pen.clip(:evenodd)
}

fn paint_lamp(pen: Pen, name: LampName, theater: Theater) {
  foot = Prop.lamp(name).foot(theater)
  lamp = theater.lamps.named(name)
  pen.save()
  pen.translate(foot.x, foot.y)
  pen.fill_style = if name == :brass { "#c9933f" } else { "#aab2bf" }
  pen.fill(Path2D(lamp_shape))
  pen.translate(flame_lift.x, flame_lift.y)
  if lamp.is_lit { paint_flame(pen, lamp.glass) }
  pen.restore()
}

fn paint_flame(pen: Pen, glass: Glass) {
  halo = pen.create_radial_gradient(0, 0, 4, 0, 0, 56)
  halo.add_color_stop(0, light_of(glass, brightness: 1.4))
  halo.add_color_stop(1, light_of(glass, opacity: 0.0))
  pen.global_composite_operation = :lighter
  pen.fill_style = halo
  pen.fill_rect(-56, -56, 112, 112)
  pen.fill_style = "#fff2d0"
  pen.fill(Path2D(flame_shape))
}

fn paint_puppet(pen: Pen, stencil: Stencil, animal: Animal, theater: Theater, is_chosen: Bool) {
  foot = Prop.puppet(animal).foot(theater)
  lift = shoulder_lift(theater.pose(animal).rods)
  pen.save()
  pen.translate(foot.x, foot.y)
  pen.fill_style = if is_chosen { "#f0bd6c" } else { "#8a6a4c" }
  pen.begin_path()
  pen.ellipse(0, 0, 18, 7, 0, 0, tau)
  pen.fill()
  pen.fill_rect(-1.5, lift.y, 3, -lift.y)

  pen.transform(puppet_zoom, 0, 0, puppet_zoom, lift.x, lift.y)
  pen.fill_style = dye_of(animal)
  pen.fill(stencil.posed(theater.pose(animal)))
  pen.restore()
}

fn outline(pen: Pen, corners: [Vector]) {
  pen.begin_path()
  for corner in corners { pen.line_to(corner.x, corner.y) }
  pen.close_path()
}
