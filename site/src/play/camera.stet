// What part of the wheel is on the screen. The close view and the distant window differ only in
// the Frame that they're painted through.
import vectors { vec2 }
import ../rules/grid { Point }
import ../wheel/shapes { ease }

// The point `middle` is in the middle of a screen of `size` pixels, with `scale` pixels to a unit.
pub data Frame { middle: Point, scale: F64, size: Point }

pub fn Frame.to_screen(self, point: Point) -> Point { (point - @middle) * @scale + @size * 0.5 }

pub fn Frame.to_wheel(self, pixel: Point) -> Point {
  (pixel - @size * 0.5) * (1.0 / @scale) + @middle
}

// Whether anything within `radius` of a point might be on the screen.
pub fn Frame.shows(self, point: Point, radius: F64) -> Bool {
  off = (point - @middle).abs() - @size * (0.5 / @scale)
  off.x < radius and off.y < radius
}

// The breath can go this far from the middle of the close view before the view follows it.
const usual_slack = 70.0
const seconds_to_pull_back = 1.8
const pulled_back_distance = 0.75

// The close view shows as much of the wheel as a square of this side would.
const close_view_side = 700.0

// From far off, the screen shows at least this much, round this point. The wheel sits a little
// high, to leave room for its light on the floor. site/style.css keeps the words and the buttons
// off the window by measures that follow from these two, so change those with them.
const distant_view: Point = vec2(2740.0, 3200.0)
const distant_middle: Point = vec2(0.0, 150.0)

// A distance runs from 0, which is close, to 1, where the whole round shows.
pub data Camera { focus: Point = vec2(0.0, 0.0), distance: F64 = 1.0, wanted_distance: F64 = 1.0 }

pub fn Camera.is_pulled_back(self) -> Bool { @wanted_distance > pulled_back_distance }

pub fn Camera.is_close(self) -> Bool { max(@distance, @wanted_distance) <= pulled_back_distance }

// The distance that a zoom asks for. A factor above 1 goes closer.
pub fn Camera.distance_for_zoom(self, factor: F64) -> F64 {
  if factor > 0.0 {
    (@wanted_distance - 0.7 * factor.ln()).clamp(0.0, 1.0)
  } else {
    @wanted_distance
  }
}

pub fn Camera.follow(edit self, place: Point, seconds: F64, slack: F64 = usual_slack) {
  away = place - @focus
  excess = max(away.length() - slack, 0.0)
  @focus += away.normalize_or_zero() * (excess * (1.0 - (-4.0 * seconds).exp()))

  most = seconds / seconds_to_pull_back
  @distance += (@wanted_distance - @distance).clamp(-most, most)
}

pub fn Camera.frame(self, size: Point) -> Frame {
  near = (size.x * size.y).sqrt() / close_view_side
  far = min(size.x / distant_view.x, size.y / distant_view.y)
  share = ease(0.0, 1.0, @distance)
  scale = near * (far / near).pow(share)

  // The middle moves in step with the width of the view, which keeps the breath on the screen all
  // the way out.
  widening = (near / scale - 1.0) / (near / far - 1.0)
  Frame { middle: @focus.mix(distant_middle, widening), scale, size }
}
