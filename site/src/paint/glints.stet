// The glints of gold that show where to pierce.
import browser
import math { tau }
import ../play/camera { Frame }
import ../play/cues { Flare, has_glint }
import ../rules/grid { Point }
import ../rules/wander { Wander }
import ../wheel/shapes { ease, polar }
import ./brushes { Pen, circle, fill, glow, path_of, stroke }

const seconds_of_flare = 2.0

pub fn paint_glints(pen: Pen, wander: Wander, flare: Flare?, frame: Frame, seconds: F64) {
  for number, spot in wander.maze.spots {
    if not spot.is_dead_end() or not has_glint(wander, number) { continue }
    swell = if flare is some(it) and it.spot == number {
      swell_at(seconds - it.began_at)
    } else {
      1.0
    }

    if not frame.shows(spot.at, 40.0 * swell) { continue }

    size = swell * (12.0 + 3.0 * (seconds * 2.4 + F64(number)).sin()) * max(1.0, 0.4 / frame.scale)
    glow(pen, spot.at, 1.7 * size, ["#ffc93ce0", "#ffb02e50", "#ffb02e00"])
    star = List.filled_by(
      8,
      i => spot.at + polar(if i % 2 == 0 { size } else { size / 5.0 }, tau * F64(i) / 8.0),
    )
    stroke(pen, path_of(star), "#b8680c", 1.2)
    fill(pen, path_of(star), "#fff4c0")
  }
}

// A flaring glint leaps to several times its size, and sinks back slowly.
fn swell_at(age: F64) -> F64 {
  1.0 + 3.0 * ease(0.0, 0.2, age) * ease(seconds_of_flare, 0.5, age)
}

// A ring that keeps spreading from a place, to draw the eye there.
pub fn paint_ripple(pen: Pen, at: Point, radius: F64, color: Str, seconds: F64) {
  spread = (seconds * 0.7).floor_mod(1.0)
  pen.global_alpha = 1.0 - spread * spread
  ring = circle(at, radius * (0.4 + 0.6 * spread))
  stroke(pen, ring, "#20100060", radius / 9.0)
  stroke(pen, ring, color, radius / 18.0)
  pen.global_alpha = 1
}
