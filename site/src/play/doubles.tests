import vectors { vec2 }
import ../wheel/shapes { origin }

test "an echo comes within half a second, and within 16 pixels of a click or 40 of a tap" {
  (by_mouse, most) = each((true, 16.0), (false, 40.0))
  expect is_within_echo(499.0, vec2(most, 0.0), origin, by_mouse)
  expect not is_within_echo(500.0, origin, origin, by_mouse)
  expect not is_within_echo(0.0, vec2(most, 1.0), origin, by_mouse)
}

test "the view rushes in for between half a second and a second, by how far back it was" {
  (far, seconds) = each((0.76, 0.55), (1.0, 0.98))
  var camera = Camera { distance: far, wanted_distance: 0.0 }
  camera.follow(origin, seconds)
  expect is_busy_with_press(:staying, camera, seconds)
  camera.follow(origin, 0.02)
  expect not is_busy_with_press(:staying, camera, seconds + 0.02)
}

test "a place that's waiting can't be changed for a second" {
  expect is_busy_with_press(:chosen(origin, 5.0), Camera {}, 5.99)
  expect not is_busy_with_press(:chosen(origin, 5.0), Camera {}, 6.0)
}
