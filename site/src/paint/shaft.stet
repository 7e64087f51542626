// The dusty light that follows a needle in.
import browser
import math { tau }
import vectors { vec2, vec3 }
import ../play/camera { Frame }
import ../play/needle { Needle }
import ../wheel/shapes { ease }
import ./brushes { Pen, circle, fill, picture_of, scatter }
import ./piercing { face_along }

const mote_count = 90

// How far the light carries past the needle's tip, and how far it spreads to each side.
const overshoot = 260.0
const spread = 170.0

// A streaky beam that shines from right to left. The glass is so bright already that the beam
// needs a little shade on each side to be seen.
pub fn new_beam() -> HTMLCanvasElement {
  picture_of(96, 256, at => {
    across = (2.0 * at.y - 1.0) / (1.0 - 0.85 * at.x)
    streaks = 0.8 + 0.12 * (across * 41.0).sin() + 0.08 * (across * 97.0 + 1.0).sin()
    light = 0.72 * streaks * ease(0.46, 0.04, across.abs())
    shade = 0.3 * ease(1.0, 0.4, across.abs()) * (1.0 - light)
    share = light / (light + shade + 1e-6)
    color = vec3(112.0, 52.0, 0.0).mix(vec3(255.0, 238.0, 178.0), share)
    vectors.Vec4.of(color, 255.0 * (light + shade) * ease(0.0, 0.24, at.x))
  })
}

// A shaft is brightest when it's new, and then settles so that many of them don't hide the glass.
pub fn paint_shaft(pen: Pen, beam: HTMLCanvasElement, needle: Needle, frame: Frame, seconds: F64) {
  length = needle.length()
  if not frame.shows(needle.tip.mix(needle.entry, 0.5), length / 2.0 + overshoot) { return }
  freshness = ease(needle.lands_at + 14.0, needle.lands_at + 4.0, seconds)
  strength = needle.light(seconds) * (0.07 + 0.93 * freshness)
  pen.save()
  face_along(pen, needle)
  pen.global_alpha = strength
  pen.draw_image(beam, -overshoot, -spread, length + overshoot, 2.0 * spread)
  if frame.scale > 0.5 and frame.shows(needle.tip, overshoot) {
    paint_motes(pen, min(length, 480.0), strength.sqrt(), seconds)
  }

  pen.restore()
}

// Dust sinks slowly down the shaft, and glitters as it turns.
fn paint_motes(pen: Pen, length: F64, strength: F64, seconds: F64) {
  for mote in 0..mote_count {
    fallen = (scatter(mote, 1) + seconds * (0.01 + 0.025 * scatter(mote, 2))).floor_mod(1.0)
    sway = (seconds * 0.9 + tau * scatter(mote, 3)).sin()
    across = (2.0 * scatter(mote, 4) - 1.0 + 0.15 * sway) * (22.0 + 28.0 * fallen)
    pen.global_alpha = strength * 4.0 * fallen * (1.0 - fallen) * (0.7 + 0.3 * sway)
    at = vec2(length - fallen * (length + 140.0), across)
    fill(pen, circle(at, 0.5 + 1.3 * scatter(mote, 5).powi(2)), "#fffef6")
  }
}
