import ../wheel/shapes { distance, polar }

const screens: List<Point> = [vec2(1280.0, 800.0), vec2(390.0, 800.0), vec2(800.0, 360.0)]

test "the whole round fits any screen, and the breath stays in sight on the way out" {
  size = screens[each(0..3)]
  angle = F64(each(0..8)) * 0.785
  expect Camera {}.frame(size).shows(polar(1320.0, angle), 0.0)
  breath = polar(1170.0, angle)
  for tenth in 0..=10 {
    frame = Camera { focus: breath, distance: F64(tenth) / 10.0 }.frame(size)
    expect frame.shows(breath, 0.0)
    expect distance(frame.to_wheel(frame.to_screen(breath)), breath) < 1e-6
  }
}

test "the close view keeps still for a small move, and follows a large one" {
  var camera = Camera { distance: 0.0, wanted_distance: 0.0 }
  camera.follow(vec2(60.0, 0.0), 1.0)
  expect camera.focus == vec2(0.0, 0.0)
  expect not camera.frame(screens[0]).shows(vec2(570.0, 0.0), 10.0)
  camera.follow(vec2(570.0, 0.0), 10.0)
  expect camera.focus.x.is_near(500.0, 0.01)
}
