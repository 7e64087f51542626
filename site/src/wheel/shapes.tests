const square: List<Point> = [vec2(0.0, 0.0), vec2(100.0, 0.0), vec2(100.0, 100.0), vec2(0.0, 100.0)]

expect crossings(square, 30.0) == [0.0, 100.0]
expect is_inside(square, vec2(99.0, 1.0)) and not is_inside(square, vec2(101.0, 1.0))
expect distance_to_edge(square, vec2(90.0, 50.0)) == 10.0
expect distance_to_edge(square, vec2(-3.0, -4.0)) == 5.0
expect points_along(origin, vec2(10.0, 0.0), 6.0).map(point => point.x) == [0.0, 5.0, 10.0]
expect cut(square, vec2(25.0, 0.0), vec2(1.0, 0.0)).map(point => point.x) == [0.0, 25.0, 25.0, 0.0]

test "rounding wears the corners and leaves the sides" {
  worn = rounded(square, 5.0)
  expect not is_inside(worn, vec2(1.0, 1.0)) and is_inside(worn, vec2(50.0, 1.0))
}
