import ./shapes { distance_to_edge, is_inside }

test "the chambers cover the glass, and don't overlap" (seed: u32) {
  var rng = random.new(seed)
  rings = design_rings(edit rng)
  point = polar((glass_radius - 1.0) * rng.float(), 2.0 * pi * rng.float())
  expect rings.sum(
    ring => ring.turns.count(turn => is_inside(ring.outline, point.rotate(polar(1.0, -turn))))
  ) == 1
}

test "each hollow is clear of its chamber's walls" (seed: u32) {
  var rng = random.new(seed)
  for ring in design_rings(edit rng) {
    expect is_inside(ring.outline, ring.hollow.at + vec2(0.0, 0.1))
    expect distance_to_edge(ring.outline, ring.hollow.at) > ring.hollow.radius + wall_width
  }
}
