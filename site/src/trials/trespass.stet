// A slow, plain look at a wheel's bores, for the tests and for slow/every_wheel.stet. It goes by
// the chambers that a bore might harm, where wheel/bores.stet goes by the two that it joins.
import ../wheel/shapes { distance, points_along }
import ../wheel/wheel { Wheel }

pub fn has_bore_on_third_glass(wheel: Wheel) -> Bool {
  for end in wheel.maze.spots {
    beyond = wheel.maze.spots[end.beyond else continue]
    for number, chamber in wheel.chambers {
      if number == end.chamber or number == beyond.chamber { continue }
      if chamber.depth_of(end.at) < -distance(end.at, beyond.at) { continue }

      // The glass begins 17 units inside an outline, and a bore reaches 8 to each side.
      points = points_along(end.at, beyond.at, 1.0)
      if points.any(point => chamber.depth_of(point) >= 9.0) { return true }
    }
  }

  false
}
