// The tufts that stand up round a hollow. Each is as tall as the blue at its foot is vigorous.
import browser
import math { tau }
import ../rules/grid { Point, cell_at }
import ../rules/mold { Mold }
import ../wheel/shapes { ease, polar }
import ../wheel/tracery { Hollow }
import ./brushes { Pen, fill, scatter, stroke }

const tuft_spacing = 8.5

// The vigor at which a tuft appears, and at which it's fully grown.
const sprouting_vigor = 300.0
const grown_vigor = 1900.0

pub fn paint_bloom(pen: Pen, hollow: Hollow, mold: Mold, seconds: F64) {
  (stalks, spores) = (Path2D(), Path2D())
  count = (tau * hollow.radius / tuft_spacing).to_int_clamped(1, 100)
  for tuft in 0..count {
    angle = tau * (F64(tuft) + 0.6 * scatter(tuft, 1)) / F64(count)
    foot = hollow.at + polar(hollow.radius - 2.5, angle)
    growth = ease(sprouting_vigor, grown_vigor, F64(mold.vigor[cell_at(foot)]))
    if growth == 0.0 { continue }

    height = growth * hollow.radius * (0.12 + 0.42 * scatter(tuft, 2))
    lean = angle + 0.2 * (seconds * 0.9 + 2.0 * angle).sin() + 0.5 * (scatter(tuft, 3) - 0.5)
    (knee, head) = (foot - polar(height / 2.0, angle), foot - polar(height, lean))
    stalks.move_to(foot.x, foot.y)
    stalks.quadratic_curve_to(knee.x, knee.y, head.x, head.y)
    add_fan_of_spores(spores, head, lean, growth * (0.4 + hollow.radius / 100.0))
  }

  stroke(pen, stalks, "#9fe8e0a0", 0.7)
  fill(pen, spores, "#d2fbf4d8")
}

fn add_fan_of_spores(path: Path2D, head: Point, lean: F64, size: F64) {
  for chain in -2..=2 {
    for bead in 1..=2 {
      at = head - polar(size * (1.2 + 2.2 * F64(bead)), lean + 0.5 * F64(chain))
      path.move_to(at.x, at.y)
      path.arc(at.x, at.y, 0.85 * size, 0, tau)
    }
  }
}
