// The breath: a soft light, with strands of mist that twist along behind it.
import browser
import math { tau }
import ../rules/grid { Point }
import ../wheel/shapes { polar }
import ./brushes { Pen, glow, line, stroke }

const strand_count = 3

pub fn paint_wisp(pen: Pen, at: Point, trail: [Point], seconds: F64) {
  swell = 1.0 + 0.12 * (seconds * 2.2).sin()
  for age, place in trail {
    pen.global_alpha = 1.0 - F64(age) / F64(trail.size)
    glow(pen, place, 11.0 + 0.6 * F64(age), ["#e6fbff48", "#e6fbff18", "#e6fbff00"])
  }

  for strand in 0..strand_count {
    phase = seconds * 2.6 + tau * F64(strand) / F64(strand_count)
    paint_strand(pen, [at] + trail, phase)
  }

  pen.global_alpha = 1
  glow(pen, at, 44.0 * swell, ["#bdf3ffb0", "#9fe6ff48", "#9fe6ff14", "#9fe6ff00"])
  glow(pen, at, 11.0 * swell, ["#ffffff", "#ffffffe0", "#d8f8ff00"])
}

// When the breath is still, its trail is all in one place, and so the strand curls round it.
fn paint_strand(pen: Pen, trail: [Point], phase: F64) {
  points = List.filled_by(
    trail.size,
    age => trail[age] + polar(4.0 + 0.9 * F64(age), phase - 0.22 * F64(age)),
  )
  for age in 1..points.size {
    left = 1.0 - F64(age) / F64(points.size)
    pen.global_alpha = left
    stroke(pen, line(points[age - 1], points[age]), "#f2fdff", 0.4 + 1.4 * left)
  }
}
