// The parts of the window that never change. They come in two coats, so that the blue can go
// between them: the color of the glass beneath it, and the ripple and the lead above.
import browser
import math { tau }
import random { Rng }
import vectors { vec2 }
import ../play/camera { Frame }
import ../rules/grid { Point }
import ../wheel/curds { Tint }
import ../wheel/panes { outline_of_pane }
import ../wheel/shapes { distance, polar }
import ../wheel/tracery { Hollow, wall_width }
import ../wheel/wheel { Wheel }
import ./brushes { Pen, circle, erase, fill, linear, path_of, radial, stroke }
import ./rind { paint_rind }

// From further off than this, ripples and bubbles are too fine to see.
const least_scale_for_ripples = 0.5

pub type Coat = color | leadwork

data Pane { path: Path2D, middle: Point, radius: F64, tint: Tint }

pub data Glass { panes: List<Pane>, chambers: List<Path2D>, hollows: List<Hollow> }

// From the bright middle of a pane to its edge.
table shades(tint: Tint) -> [Str] {
  :ivory  => ["#fffdec", "#fdf0c6", "#f0d494"]
  :cream  => ["#fffbe0", "#fce9b0", "#eec778"]
  :butter => ["#fff4bc", "#fbd97c", "#e8ac48"]
  :honey  => ["#ffe592", "#f6bb4c", "#d68726"]
  :amber  => ["#ffcd68", "#e99730", "#b55d16"]
}

pub fn Glass.new(wheel: Wheel) -> Glass {
  var panes = List<Pane>()
  for number, chamber in wheel.chambers {
    for i, curd in chamber.curds {
      outline = outline_of_pane(chamber, i, wheel.open_seams[number])
      farthest = outline.max_by(corner => distance(corner, curd.middle)) else continue
      radius = distance(farthest, curd.middle)
      panes.push(Pane { path: path_of(outline), middle: curd.middle, radius, tint: curd.tint })
    }
  }

  Glass {
    panes,
    chambers: wheel.chambers.map(chamber => path_of(chamber.outline)),
    hollows: wheel.chambers.map(chamber => chamber.hollow),
  }
}

pub fn Glass.paint(self, pen: Pen, coat: Coat, frame: Frame) {
  pen.line_join = :round
  pen.line_cap = :round
  match coat {
    :color => @paint_color(pen, frame)
    :leadwork => @paint_leadwork(pen, frame)
  }
}

fn Glass.paint_color(self, pen: Pen, frame: Frame) {
  for chamber in @chambers { fill(pen, chamber, "#7a4a1c") }
  for pane in @panes {
    if not frame.shows(pane.middle, pane.radius) { continue }
    pen.fill_style = radial(pen, pane.middle, pane.radius, shades(pane.tint))
    pen.fill(pane.path)
  }

  for hollow in @hollows { fill(pen, circle(hollow.at, hollow.radius), "#d98a2b") }
}

fn Glass.paint_leadwork(self, pen: Pen, frame: Frame) {
  // The cracks are in shadow, through which the blue in them shows darkly.
  for chamber in @chambers { fill(pen, chamber, "#060812a0") }
  for i, pane in @panes {
    if not frame.shows(pane.middle, pane.radius + 5.0) { continue }

    // A pane has numbers of its own, so that it looks the same however it's framed.
    var rng = random.stream(0, i)
    paint_surface(pen, pane, frame.scale > least_scale_for_ripples, edit rng)
    paint_lead(pen, pane.path, 4.0)
  }

  for hollow in @hollows { paint_hollow(pen, hollow) }
  @paint_walls(pen)
  paint_rind(pen, frame)
}

fn paint_lead(pen: Pen, path: Path2D, width: F64) {
  stroke(pen, path, "#14131a", width)
  stroke(pen, path, "#4c4a52", width * 0.5)
  stroke(pen, path, "#a8a39a80", width * 0.14)
}

// Shades a hollow as a bowl that's lit from the upper left.
fn paint_hollow(pen: Pen, hollow: Hollow) {
  rim = circle(hollow.at, hollow.radius)
  erase(pen, rim)
  lit = hollow.at + vec2(0.2, 0.26) * hollow.radius
  pen.fill_style =
    radial(pen, lit, hollow.radius * 1.35, ["#0a060c20", "#0a060c48", "#0a060c90", "#0a060ce8"])
  pen.fill(rim)
  paint_lead(pen, rim, 5.0)
}

fn paint_surface(pen: Pen, pane: Pane, has_ripples: Bool, edit rng: Rng) {
  erase(pen, pane.path)
  pen.save()
  pen.clip(pane.path)

  grain = polar(pane.radius, tau * rng.float())
  pen.fill_style =
    linear(pen, pane.middle - grain, pane.middle + grain, ["#ffffff38", "#ffffff00", "#20100024"])
  pen.fill(pane.path)
  if has_ripples {
    paint_ripples(pen, pane.middle, grain, edit rng)
    for _ in 0..14 {
      at = pane.middle + polar(pane.radius * rng.float(), tau * rng.float())
      paint_bubble(pen, at, 0.5 + 1.8 * rng.float() * rng.float())
    }
  }

  for width in [30.0, 23.0, 17.0, 12.0, 8.0] { stroke(pen, pane.path, "#4a1e000d", width) }
  pen.restore()
}

// Wavy streaks that run along `grain`, as in glass that's rolled by hand.
fn paint_ripples(pen: Pen, middle: Point, grain: Point, edit rng: Rng) {
  phase = tau * rng.float()
  for _ in 0..26 {
    across = 2.0 * rng.float() - 1.0
    ripple = Path2D()
    for step in -14..=14 {
      along = F64(step) / 14.0
      wave = 0.08 * (along * 4.0 + across * 3.0 + phase).sin()
        + 0.02 * (along * 11.0 - across * 7.0).sin()
      point = middle + grain * along + grain.perpendicular() * (across + wave)
      ripple.line_to(point.x, point.y)
    }

    width = 0.6 + 9.0 * rng.float().powi(3)
    stroke(pen, ripple, if rng.chance(0.6) { "#ffffff1c" } else { "#5a2a000e" }, width)
  }
}

fn paint_bubble(pen: Pen, at: Point, radius: F64) {
  stroke(pen, circle(at, radius), "#40200030", 0.6)
  fill(pen, circle(at - vec2(0.25, 0.25) * radius, radius * 0.55), "#ffffff90")
}

// Narrower and lighter strokes, one over another, make a wall look rounded.
const molding: List<(Text, F64)> = [
  ("#120c09", 1.0), ("#5c4228", 0.84), ("#22160e", 0.76), ("#332113", 0.5), ("#4b321b", 0.36),
  ("#6b4a27", 0.2), ("#a07840", 0.06),
]

fn Glass.paint_walls(self, pen: Pen) {
  walls = Path2D()
  for chamber in @chambers { walls.add_path(chamber) }
  for share in [1.9, 1.6, 1.35, 1.15] { stroke(pen, walls, "#2a100016", wall_width * share) }
  for (color, share) in molding { stroke(pen, walls, color, wall_width * share) }
}
