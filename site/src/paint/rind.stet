// The crust round the glass.
import browser
import math { tau }
import random
import ../play/camera { Frame }
import ../wheel/shapes { origin, polar }
import ../wheel/tracery { glass_radius, rind_radius }
import ./brushes { Pen, circle, fill, line, stroke }

const width: F64 = rind_radius - glass_radius
const mark_count = 300

pub fn paint_rind(pen: Pen, frame: Frame) {
  crust = pen.create_radial_gradient(0, 0, glass_radius, 0, 0, rind_radius)
  for i, color in ["#3a2210", "#c08c45", "#a87236", "#7d4f25", "#503018", "#24150c"] {
    crust.add_color_stop(F64(i) / 5.0, color)
  }

  pen.stroke_style = crust
  pen.line_width = width
  pen.stroke(circle(origin, glass_radius + width / 2.0))
  for mark in 0..mark_count {
    angle = tau * F64(mark) / F64(mark_count)
    if frame.shows(polar(glass_radius, angle), 2.0 * width) { paint_cloth_mark(pen, angle, mark) }
  }
}

// A crease that the cheesecloth left, and a dusting of salt beside it.
fn paint_cloth_mark(pen: Pen, angle: F64, seed: Int) {
  var rng = random.new(seed)
  crease =
    line(polar(glass_radius + width * 0.6 * rng.float(), angle), polar(rind_radius - 6.0, angle))
  stroke(pen, crease, "#20100630", 2.0 + 5.0 * rng.float())
  for _ in 0..10 {
    at = polar(glass_radius + width * (0.1 + 0.8 * rng.float()), angle + 0.03 * rng.float())
    color = if rng.chance(0.6) { "#f6e8c828" } else { "#1c0e0630" }
    fill(pen, circle(at, 1.0 + 7.0 * rng.float().powi(2)), color)
  }
}
