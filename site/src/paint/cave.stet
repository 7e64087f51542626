// The cave round the wheel: rings of rock that catch its glow, and the floor that it stands on.
import browser
import math { pi }
import random { Rng }
import vectors { vec2, vec3 }
import ../play/camera { Frame }
import ../wheel/shapes { origin, polar, rounded }
import ../wheel/tracery { rind_radius }
import ./brushes { Pen, fill, glow, linear, look_through, new_pen, path_of, radial, stroke }

pub const darkness = "#06070c"

// The cave is wholly dark at this distance from the wheel's middle.
const cave_reach = 3300.0
const cave_pixels = 1400

const floor_level: F64 = rind_radius - 70.0

pub fn draw_cave(pen: Pen, cave: HTMLCanvasElement) {
  pen.draw_image(cave, -cave_reach, -cave_reach, 2.0 * cave_reach, 2.0 * cave_reach)
}

pub fn new_cave() -> HTMLCanvasElement {
  pen = new_pen(cave_pixels, cave_pixels)
  look_through(pen, Frame { middle: origin, scale: 1.0, size: vec2(2.0, 2.0) * cave_reach })
  var rng = random.new(3)
  pen.fill_style = darkness
  cover(pen)
  for course in 0..8 { paint_course(pen, 1150.0 + 270.0 * F64(course), edit rng) }
  paint_floor(pen, edit rng)

  glow(pen, origin, 1900.0, ["#ffb050", "#ffb050", "#ffb05080", "#ff9a4020", "#ff9a4000"])
  pen.fill_style = radial(pen, origin, cave_reach, [
    "#06070c00",
    "#06070c00",
    "#06070c30",
    "#06070ca8",
    "#06070ce4",
    darkness,
  ])
  cover(pen)
  pen.canvas
}

fn cover(pen: Pen, from_level: F64 = -cave_reach) {
  pen.fill_rect(-cave_reach, from_level, 2.0 * cave_reach, cave_reach - from_level)
}

// One ring of rough stones in the vault.
fn paint_course(pen: Pen, radius: F64, edit rng: Rng) {
  var angle = 0.5 * pi
  while angle < 2.5 * pi {
    next = angle + (260.0 + 330.0 * rng.float()) / radius
    corners = [
      polar(radius, angle),
      polar(radius, next),
      polar(radius + 262.0, next),
      polar(radius + 262.0, angle),
    ]
    stone = path_of(rounded(corners.map(corner => corner + polar(42.0, 7.0 * rng.float())), 26.0))
    lit = vec3(66.0, 52.0, 44.0) * (0.6 + 0.5 * rng.float())
    pen.fill_style =
      linear(pen, corners[0], corners[3], ["rgb({lit.x} {lit.y} {lit.z})", "#191820"])
    pen.fill(stone)
    stroke(pen, stone, "#06070cc0", 14.0)
    angle = next
  }
}

fn paint_floor(pen: Pen, edit rng: Rng) {
  pen.fill_style = linear(pen, vec2(0.0, floor_level), vec2(0.0, floor_level + 700.0), [
    "#0c0a0c", "#2a211e", "#1a1618",
  ])
  cover(pen, from_level: floor_level)
  for _ in 0..500 {
    nearness = rng.float()
    slab = Path2D()
    width = 40.0 + 260.0 * nearness * rng.float()
    slab.ellipse(
      cave_reach * (2.0 * rng.float() - 1.0),
      floor_level + 1200.0 * nearness * nearness,
      width,
      width / 9.0,
      0,
      0,
      2.0 * pi,
    )
    fill(pen, slab, if rng.chance(0.5) { "#00000030" } else { "#c8a88010" })
  }
}
