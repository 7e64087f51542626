// The dusty light that follows a needle in.
import browser
import math { tau }
import vectors { vec2, vec3 }
import ../play/camera { Frame }
import ../play/needle { Needle }
import ../wheel/shapes { ease }
import ./brushes { Pen, circle, fill, picture_of, scatter }
import ./piercing { face_along }

const mote_count = 90
const settled_strength = 0.07

// How far the light carries past the needle's tip, and how far it spreads to each side.
const overshoot = 260.0
const spread = 170.0

// A streaky beam that shines from right to left. The glass is so bright already that the beam
// needs a little shade on each side to be seen.
pub fn new_beam() -> HTMLCanvasElement {
  picture_of(96, 256, at => {
    across = (2.0 * at.y - 1.0) / (1.0 - 0.85 * at.x)
    streaks = 0.8 + 0.12 * (across * 41.0).sin() + 0.08 * (across * 97.0 + 1.0).sin()
    light = 0.72 * streaks * ease(0.46, 0.04, across.abs())
    shade = 0.3 * ease(1.0, 0.4, across.abs()) * (1.0 - light)
    share = light / (light + shade + 1e-6)
    color = vec3(112.0, 52.0, 0.0).mix(vec3(255.0, 238.0, 178.0), share)
    vectors.Vec4.of(color, 255.0 * (light + shade) * ease(0.0, 0.24, at.x))
  })
}

// A new shaft shines over everything. Once it has settled, only its dust is left in front.
pub fn paint_shaft(pen: Pen, beam: HTMLCanvasElement, needle: Needle, frame: Frame, seconds: F64) {
  (light, freshness) = (needle.light(seconds), freshness_of(needle, seconds))
  paint_beam(pen, beam, needle, frame, light * freshness)
  if frame.scale > 0.5 and frame.shows(needle.tip, overshoot) {
    paint_motes(pen, needle, (light * max(freshness, settled_strength)).sqrt(), seconds)
  }
}

// The faint light that stays for good. It goes behind the blue, since where several shafts cross
// they would wash that out.
pub fn paint_settled_shaft(
  pen: Pen,
  beam: HTMLCanvasElement,
  needle: Needle,
  frame: Frame,
  seconds: F64,
) {
  paint_beam(pen, beam, needle, frame, settled_strength * (1.0 - freshness_of(needle, seconds)))
}

fn freshness_of(needle: Needle, seconds: F64) -> F64 {
  ease(needle.lands_at + 14.0, needle.lands_at + 4.0, seconds)
}

fn paint_beam(pen: Pen, beam: HTMLCanvasElement, needle: Needle, frame: Frame, strength: F64) {
  length = needle.length()
  if strength == 0.0 { return }
  if not frame.shows(needle.tip.mix(needle.entry, 0.5), length / 2.0 + overshoot) { return }
  pen.save()
  face_along(pen, needle)
  pen.global_alpha = strength
  pen.draw_image(beam, -overshoot, -spread, length + overshoot, 2.0 * spread)
  pen.restore()
}

// Dust sinks slowly down the shaft, and glitters as it turns.
fn paint_motes(pen: Pen, needle: Needle, strength: F64, seconds: F64) {
  length = min(needle.length(), 480.0)
  pen.save()
  face_along(pen, needle)
  for mote in 0..mote_count {
    fallen = (scatter(mote, 1) + seconds * (0.01 + 0.025 * scatter(mote, 2))).floor_mod(1.0)
    sway = (seconds * 0.9 + tau * scatter(mote, 3)).sin()
    across = (2.0 * scatter(mote, 4) - 1.0 + 0.15 * sway) * (22.0 + 28.0 * fallen)
    pen.global_alpha = strength * 4.0 * fallen * (1.0 - fallen) * (0.7 + 0.3 * sway)
    at = vec2(length - fallen * (length + 140.0), across)
    fill(pen, circle(at, 0.5 + 1.3 * scatter(mote, 5).powi(2)), "#fffef6")
  }

  pen.restore()
}
